// The interpreter. All that it does follows from the code, the task and the memory. At anything
// else, such as reading the clock, it stops with a trap and leaves the rest to the kernel.
must not panic

import ./bytecode { Register, instruction_size, register_count }
import ./memory { Address, Memory }

pub data Context { pc: Int, registers: [Int; register_count] = [0; register_count] }

pub table Fault  | message: Str {
  outside_code   | "ran outside the code"
  unknown_opcode | "met an unknown opcode"
  bad_address    | "used an address outside memory"
  bad_division   | "divided by zero or overflowed a quotient"
  bad_shift      | "shifted by less than 0 or more than 63"
}

pub type Trap = halt | yield | clock(Register) | receive(Register) | send(Int) | fault(Fault)

// Register 0 ignores writes. Clearing it afterward saves a branch.
pub inline fn Context.set(edit self, register: Register, value: Int) {
  @registers[register] = value
  @registers[0] = 0
}

// Runs `budget` instructions, or up to and including one that traps, and returns how many ran.
pub fn run(code: [u8], edit context: Context, edit memory: Memory, budget: Size) -> (Size, Trap?) {
  claim if result.1 is none { result.0 == budget } else { 1 <= result.0 <= budget }
  claim memory.accounts_for_changes_since(old memory)

  // It makes no difference that the instructions are run together.
  claim after(code, old context, old memory, result.0) is some(state)
    and identical(state, State { context, memory, trap: result.1 })

  for done in 0..budget {
    invariant after(code, old context, old memory, done) is some(state)
      and identical(state, State { context, memory, trap: none })

    if step(code, edit context, edit memory) is some(trap) { return (done + 1, trap) }
  }

  (budget, none)
}

pub data State { context: Context, memory: Memory, trap: Trap? }

// `step` in a form that claims can call. To a proof, this is none if the step doesn't return.
pub fn stepped(code: [u8], take context: Context, take memory: Memory) -> State? {
  trap = step(code, edit context, edit memory)
  State { context, memory, trap }
}

// The state after `count` single steps, or none if a trap comes before the last.
pub spec fn after(code: [u8], context: Context, memory: Memory, count: Int) -> State? {
  if count <= 0 { return State { context, memory, trap: none } }
  before = try after(code, context, memory, count - 1)
  if before.trap is not none { return none }
  stepped(code, before.context, before.memory)
}

// A fault leaves pc at its instruction, and so does `receive`, which may have to be tried again.
inline fn step(code: [u8], edit context: Context, edit memory: Memory) -> Trap? {
  pc = context.pc
  if not 0 <= pc < code.size / instruction_size { return :fault(:outside_code) }
  instruction =
    bytecode.decode(code.load_le64(pc * instruction_size)) else return :fault(:unknown_opcode)

  target = instruction.a
  a = context.registers[target]
  b = context.registers[instruction.b]
  x = context.registers[instruction.c] +% Int(instruction.constant)
  var next = pc + 1, trap: Trap? = none
  match instruction.op {
    :set => context.set(target, x)
    :add => context.set(target, b +% x)
    :subtract => context.set(target, b -% x)
    :multiply => context.set(target, b *% x)
    :divide => context.set(target, b.checked_div(x) else return :fault(:bad_division))
    :remainder => {
      if x == 0 { return :fault(:bad_division) }
      context.set(target, if x == -1 { 0 } else { b % x })
    }
    :bit_and => context.set(target, b & x)
    :bit_or => context.set(target, b | x)
    :bit_xor => context.set(target, b ^ x)
    :shift_left => context.set(target, b <<% (Shift.of(x) else return :fault(:bad_shift)))
    :shift_right => context.set(target, b >> (Shift.of(x) else return :fault(:bad_shift)))
    :load => context.set(target, memory.words[Address.of(x) else return :fault(:bad_address)])
    :store => memory.store(Address.of(x) else return :fault(:bad_address), a)
    :swap => {
      address = Address.of(x) else return :fault(:bad_address)
      context.set(target, memory.words[address])
      memory.store(address, a)
    }
    :jump => next = x
    :call => {
      context.set(target, next)
      next = x
    }
    :if_equal => if a == b { next = x }
    :if_unequal => if a != b { next = x }
    :if_less => if a < b { next = x }
    :if_not_less => if a >= b { next = x }
    :halt => trap = :halt
    :yield => trap = :yield
    :clock => trap = :clock(target)
    :send => trap = :send(x)
    :receive => return :receive(target)
  }

  context.pc = next
  trap
}

type Shift = Int where 0 <= it < 64
