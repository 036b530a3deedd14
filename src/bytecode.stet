// The byte code that tasks are written in. Each instruction is one little-endian 64-bit word:
//
//   bits 0-7    the opcode, which is a position in Op
//   bits 8-19   the registers a, b and c, four bits each
//   bits 32-63  a signed constant
//
// The last operand, x, is register c plus the constant. Register 0 always reads as zero, so that
// one form serves as a number, a register or an indexed address.

pub const instruction_size = 8
pub const register_count = 16
pub const max_tasks = 16  // A log record names a task in four bits.

pub type Register = Int where 0 <= it < register_count
pub type TaskId = Int where 0 <= it < max_tasks

// An instruction is written as its mnemonic, that many registers, and then x if it has one.
pub table Op  | mnemonic: Str | registers: Size | has_x: Bool {
  halt        | "halt"        | 0               | false
  set         | "set"         | 1               | true
  add         | "add"         | 2               | true
  subtract    | "sub"         | 2               | true
  multiply    | "mul"         | 2               | true
  divide      | "div"         | 2               | true
  remainder   | "rem"         | 2               | true
  bit_and     | "and"         | 2               | true
  bit_or      | "or"          | 2               | true
  bit_xor     | "xor"         | 2               | true
  shift_left  | "shl"         | 2               | true
  shift_right | "shr"         | 2               | true
  load        | "load"        | 1               | true
  store       | "store"       | 1               | true
  swap        | "swap"        | 1               | true
  jump        | "jump"        | 0               | true
  call        | "call"        | 1               | true
  if_equal    | "beq"         | 2               | true
  if_unequal  | "bne"         | 2               | true
  if_less     | "blt"         | 2               | true
  if_not_less | "bge"         | 2               | true
  yield       | "yield"       | 0               | false
  clock       | "clock"       | 1               | false
  receive     | "recv"        | 1               | false
  send        | "send"        | 0               | true
}

pub data Instruction {
  op: Op,
  a: Register = 0,
  b: Register = 0,
  c: Register = 0,
  constant: i32 = 0,
}

// Tasks share the code. Each starts at its entry, which counts instructions and not bytes.
pub data Program { code: List<u8>, entries: List<Int> } where 1 <= entries.size <= max_tasks

pub fn Instruction.encode(self) -> u64 {
  registers = u64(@a) | (u64(@b) << 4) | (u64(@c) << 8)
  u64(Int(@op)) | (registers << 8) | (u64(u32.wrap(@constant)) << 32)
}

// Returns none if the opcode is unknown.
pub inline fn decode(word: u64) -> Instruction? {
  Instruction {
    op: try Op.all.get(Int(word & 0xff)),
    a: Int((word >> 8) & 15),
    b: Int((word >> 12) & 15),
    c: Int((word >> 16) & 15),
    constant: i32.wrap(word >> 32),
  }
}
