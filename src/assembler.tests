// Lets any module's tests write a program on one line, as in ".task 0; send 5; halt".
pub fn assemble_joined(joined_lines: Str) -> Program { assemble(joined_lines.replace(";", "\n")) }

test "labels, constants, comments and each form of operand" {
  program = assemble("""
    .task start  # A name may be used before it's defined.
    .task end
    .const base, 100

    start: add r1, r2, r3
      load r15, r4 + base
      beq r1, r0, end
      send -2147483648
    end:
      halt
    """)

  expect program.entries == [0, 4]
  var expected = List<u8>()
  for instruction in [
    Instruction { op: :add, a: 1, b: 2, c: 3 },
    Instruction { op: :load, a: 15, c: 4, constant: 100 },
    Instruction { op: :if_equal, a: 1, constant: 4 },
    Instruction { op: :send, constant: -2147483648 },
    Instruction { op: :halt },
  ] {
    expected.put_le64(instruction.encode())
  }

  expect program.code == expected
}

test "a constant means the same wherever it's written" (constant: i32, register: Register) {
  number = "{if constant < 0 { "" } else { each("", "+") }}{constant}"
  word = each(number, "name")
  (operand, c) =
    each((word, 0), ("r{register}+{word}", register), ("r{register} + {word}", register))
  program = assemble(".const name, {number}\n.task {word}\nsend {operand}")
  expect program.entries == [Int(constant)]
  expect bytecode.decode(program.code.load_le64(0)) == Instruction { op: :send, c, constant }
}

fn complaint(source: Str) -> Text {
  _ = assemble(source) catch mistake { return "{mistake.line}: {mistake.problem.message()}" }
  "accepted"
}

test complaint {
  ""                     => "1: the program needs a .task line"
  "halt\nfly r1"         => "2: 'fly' isn't an instruction"
  "add r1, r2"           => "1: expected 3 operands"
  "halt r1"              => "1: expected 0 operands"
  ".task"                => "1: expected 1 operand"
  ".const a"             => "1: expected 2 operands"
  "clock r16"            => "1: 'r16' isn't a register from r0 to r15"
  "jump nowhere"         => "1: 'nowhere' isn't a defined name or a signed 32-bit number"
  "send 2147483648"      => "1: '2147483648' isn't a defined name or a signed 32-bit number"
  ".task 0\nsend +5"     => "accepted"
  "r1: halt"             => "1: 'r1' can't be a name"
  ".const 5, 6"          => "1: '5' can't be a name"
  "a:\na:"               => "2: 'a' is already defined"
  ".task 0\n".repeat(16) => "accepted"
  ".task 0\n".repeat(17) => "17: a kernel runs at most 16 tasks"
}
