// Turns assembly text into byte code. README.md describes the language.
import ./bytecode { Instruction, Op, Program, Register, max_tasks }
import ./lines

pub data Mistake { line: Int, problem: Problem }

pub type Problem =
  | unknown_instruction(Text)
  | operand_count(Int)
  | not_a_register(Text)
  | not_a_constant(Text)
  | bad_name(Text)
  | defined_twice(Text)
  | too_many_tasks
  | no_tasks

pub fn Problem.message(self) -> Text {
  match self {
    :unknown_instruction(word) => "'{word}' isn't an instruction"
    :operand_count(count) => "expected {count.with_noun("operand", "operands")}"
    :not_a_register(word) => "'{word}' isn't a register from r0 to r15"
    :not_a_constant(word) => "'{word}' isn't a defined name or a signed 32-bit number"
    :bad_name(word) => "'{word}' can't be a name"
    :defined_twice(name) => "'{name}' is already defined"
    :too_many_tasks => "a kernel runs at most {max_tasks} tasks"
    :no_tasks => "the program needs a .task line"
  }
}

type Names = Map<Text, i32>
data Statement { line: Int, mnemonic: Text, operands: List<Text> }

// What the first pass finds. Operands wait for the second, since they may use later names.
data Outline {
  names: Names = Map(),
  tasks: List<Statement> = [],
  instructions: List<Statement> = [],
}

pub fn assemble(source: Str) -> Program fails Mistake {
  var outline = Outline {}
  for index, text in lines.split(source) {
    outline.add_line(index + 1, text) catch problem { fail Mistake { line: index + 1, problem } }
  }

  var code = List<u8>(), entries = List<Int>()
  for statement in outline.instructions {
    instruction = parse_instruction(statement, outline.names) catch problem {
      fail Mistake { line: statement.line, problem }
    }

    code.put_le64(instruction.encode())
  }

  for task in outline.tasks {
    if entries.size == max_tasks { fail Mistake { line: task.line, problem: :too_many_tasks } }
    entry = parse_entry(task, outline.names) catch problem {
      fail Mistake { line: task.line, problem }
    }

    entries.push(entry)
  }

  if entries.is_empty() { fail Mistake { line: 1, problem: :no_tasks } }
  Program { code, entries }
}

fn Outline.add_line(edit self, line: Int, text: Str) {
  (before_colon, after_colon) = text.cut('#').0.cut(':')
  if after_colon is not none { @define(before_colon.trim(), i32(@instructions.size)) }

  body = (after_colon else before_colon).trim()
  mnemonic = body.words().first() else return
  rest = body.trim_prefix(mnemonic)
  var operands = List<Text>()
  if not rest.is_empty() {
    for operand in rest.split(',') { operands.push(operand.trim()) }
  }

  match mnemonic {
    ".const" => {
      [name, value] = operands else fail Problem.operand_count(2)
      @define(name, parse_constant(value, @names))
    }
    ".task" => @tasks.push(Statement { line, mnemonic, operands })
    else => @instructions.push(Statement { line, mnemonic, operands })
  }
}

fn Outline.define(edit self, name: Str, value: i32) {
  if not is_name(name) { fail Problem.bad_name(name) }
  if @names.has(name) { fail Problem.defined_twice(name) }
  @names[name] = value
}

fn is_name(word: Str) -> Bool {
  if word.is_empty() or word[0].is_digit() or to_register(word) is not none { return false }
  word.bytes.all(byte => byte.is_letter() or byte.is_digit() or byte == '_')
}

fn parse_entry(task: Statement, names: Names) -> Int {
  [label] = task.operands else fail Problem.operand_count(1)
  parse_constant(label, names)
}

fn parse_instruction(statement: Statement, names: Names) -> Instruction {
  op = Op.all.first_where(known => known.mnemonic == statement.mnemonic)
    else fail Problem.unknown_instruction(statement.mnemonic)

  operands = statement.operands
  expected = op.registers + Int(op.has_x)
  if operands.size != expected { fail Problem.operand_count(expected) }

  var instruction = Instruction { op }
  if op.registers >= 1 { instruction.a = parse_register(operands[0]) }
  if op.registers >= 2 { instruction.b = parse_register(operands[1]) }
  if op.has_x {
    (instruction.c, instruction.constant) = parse_x(operands[op.registers], names)
  }

  instruction
}

// Reads "r2", "limit" or "r2+limit". A plus at the start is a number's sign.
fn parse_x(operand: Str, names: Names) -> (Register, i32) {
  if operand.cut('+') is (base, some(offset)) and not base.is_empty() {
    return (parse_register(base.trim()), parse_constant(offset.trim(), names))
  }

  if to_register(operand) is some(register) { return (register, 0) }
  (0, parse_constant(operand, names))
}

fn to_register(word: Str) -> Register? {
  digits = try word.strip_prefix("r")
  Register.of(try digits.parse_digits(10))
}

fn parse_register(word: Str) -> Register {
  to_register(word) else fail Problem.not_a_register(word)
}

fn parse_constant(word: Str, names: Names) -> i32 {
  if names.get(word) is some(value) { return value }
  number = word.to_int() else fail Problem.not_a_constant(word)
  i32.of(number) else fail Problem.not_a_constant(word)
}
