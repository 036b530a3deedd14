test "the format, worked by hand" {
  expect Instruction { op: :halt }.encode() == 0
  expect Instruction { op: :add, a: 1, b: 2, c: 3, constant: -2 }.encode() == 0xffff_fffe_0003_2102
  expect decode(25) is none
}

test "decoding undoes encoding" (instruction: Instruction) {
  expect decode(instruction.encode()) == instruction
}
