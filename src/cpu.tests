import ./assembler { assemble_joined }
import ./bytecode { Instruction, Op }

fn first_trap(lines: Str) -> Trap? {
  program = assemble_joined(".task 0; {lines}")
  var context = Context { pc: 0 }, memory = Memory()
  run(program.code, edit context, edit memory, 100).1
}

test first_trap {
  "set r1, -7; div r1, r1, 2; send r1"        => :send(-3)
  "set r1, -7; rem r1, r1, 2; send r1"        => :send(-1)
  "set r1, -7; shr r1, r1, 1; send r1"        => :send(-4)
  "set r1, 1; shl r1, r1, 63; send r1+-1"     => :send(Int.max_value())
  "set r1, 1; shl r1, r1, 63; rem r1, r1, -1; send r1" => :send(0)
  "set r1, 1; shl r1, r1, 63; div r1, r1, -1" => :fault(:bad_division)
  "set r0, 5; send r0"                        => :send(0)
  "set r1, 9; swap r1, 65535; load r2, r1+65535; send r2" => :send(9)
  "call r15, 2; send r1; set r1, 4; jump r15" => :send(4)
  "store r1, 65536"                           => :fault(:bad_address)
  "load r1, -1"                               => :fault(:bad_address)
  "rem r1, r1, 0"                             => :fault(:bad_division)
  "shl r1, r1, 64"                            => :fault(:bad_shift)
  "set r1, 1"                                 => :fault(:outside_code)
  "jump 0"                                    => none
}

test "an unknown opcode is a fault" {
  var context = Context { pc: 0 }, memory = Memory()
  expect run([u8(0xff); 8], edit context, edit memory, 9).1 == :fault(:unknown_opcode)
}

// A plain interpreter, written from README.md's table. It computes in 128 bits and then cuts the
// answer down, and has no byte code.
data Plain { pc: Int, registers: List<Int>, words: Map<Int, Int> = Map() }

fn low_64_bits(exact: i128) -> Int {
  low = exact & 0xffff_ffff_ffff_ffff
  Int(if low > Int.max_value() { low - (i128(1) << 64) } else { low })
}

fn Plain.step(edit self, instruction: Instruction) -> Trap? {
  op = instruction.op
  a = @registers[instruction.a]
  b = i128(@registers[instruction.b])
  x = low_64_bits(i128(@registers[instruction.c]) + instruction.constant)

  if op is :divide | :remainder and x == 0 { return :fault(:bad_division) }
  if op is :divide and b / x > Int.max_value() { return :fault(:bad_division) }
  if op is :shift_left | :shift_right and (x < 0 or x > 63) { return :fault(:bad_shift) }
  if op is :load | :store | :swap and (x < 0 or x > 65_535) { return :fault(:bad_address) }
  if op is :receive { return :receive(instruction.a) }

  value: i128 = match op {
    :set => x
    :add => b + x
    :subtract => b - x
    :multiply => b * x
    :divide => b / x
    :remainder => b % x
    :bit_and => b & x
    :bit_or => b | x
    :bit_xor => b ^ x
    :shift_left => b * (i128(1) << x)
    :shift_right => b >> x
    :load | :swap => @words.get(x) else 0
    :call => @pc + 1
    else => a
  }

  if instruction.a != 0 { @registers[instruction.a] = low_64_bits(value) }
  if op is :store | :swap { @words[x] = a }
  jumps = match op {
    :jump | :call => true
    :if_equal => a == b
    :if_unequal => a != b
    :if_less => a < b
    :if_not_less => a >= b
    else => false
  }

  @pc = if jumps { x } else { @pc + 1 }
  match op {
    :halt => :halt
    :yield => :yield
    :clock => :clock(instruction.a)
    :send => :send(x)
    else => none
  }
}

test "each instruction does what the plain interpreter does" (
  instructions: List<Instruction>,
  registers: [Int; register_count],
) {
  var context = Context { pc: 0, registers }, memory = Memory()
  context.registers[0] = 0
  var plain = Plain { pc: 0, registers: copy context.registers[..] }
  for generated in instructions {
    for op in Op.all {
      // Most of these would overwrite the generated registers, so each op starts from them afresh.
      for register in 1..register_count {
        context.registers[register] = registers[register]
        plain.registers[register] = registers[register]
      }

      (context.pc, plain.pc) = (0, 0)
      instruction = Instruction { ..generated, op }
      (count, trap) = run(instruction.encode().le_bytes(), edit context, edit memory, 1)
      expect count == 1 and trap == plain.step(instruction)
      expect context.pc == plain.pc and context.registers[..] == plain.registers[..]
    }
  }

  expect Map.of(memory.take_writes(), write => (Int(write.address), write.value)) == plain.words
}
