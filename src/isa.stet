// The instruction set. An instruction is one word, whose bytes are, from the most significant:
//
//   1 byte   the opcode, plus 0x80 if the operand is register b + the number
//   1 byte   register a in the high four bits, and register b in the low four
//   2 bytes  the number
//
// Fields that an instruction doesn't use are ignored. No opcode is 0, so a program that runs into
// empty memory stops.
import ./manual
import ./storage { Register, register }

const adds_b_flag = 0x80

// What follows an instruction's mnemonic. An operand is a number, a register or their sum.
pub table Form | has_operand: Bool | example: Str {
  bare         | false             | ""
  a            | false             | " r1"
  a_b          | false             | " r1, r2"
  a_number     | false             | " r1, 7"
  a_operand    | true              | " r1, r2+7"
  a_memory     | true              | " r1, [r2+7]"
  operand      | true              | " r2+7"
}

pub table Op       | code: u8 | mnemonic: Str | form: Form {
  halt             | 0x01     | "halt"        | :bare
  set              | 0x02     | "set"         | :a_number
  move             | 0x03     | "move"        | :a_b
  load             | 0x04     | "load"        | :a_memory
  store            | 0x05     | "store"       | :a_memory
  out              | 0x06     | "out"         | :a
  add              | 0x10     | "add"         | :a_operand
  subtract         | 0x11     | "sub"         | :a_operand
  multiply         | 0x12     | "mul"         | :a_operand
  bit_and          | 0x13     | "and"         | :a_operand
  bit_or           | 0x14     | "or"          | :a_operand
  bit_xor          | 0x15     | "xor"         | :a_operand
  shift_left       | 0x16     | "shl"         | :a_operand
  shift_right      | 0x17     | "shr"         | :a_operand
  less             | 0x18     | "less"        | :a_operand
  jump             | 0x20     | "jump"        | :operand
  jump_if_zero     | 0x21     | "jz"          | :a_number
  jump_unless_zero | 0x22     | "jnz"         | :a_number
  call             | 0x23     | "call"        | :a_operand
  handler          | 0x30     | "handler"     | :operand
  retry            | 0x31     | "retry"       | :bare
  skip             | 0x32     | "skip"        | :bare
  severity         | 0x33     | "severity"    | :a_operand
  cause            | 0x34     | "cause"       | :a_operand
  site             | 0x35     | "site"        | :a_operand
  place            | 0x36     | "place"       | :a_operand
  clear            | 0x37     | "clear"       | :operand
  lost             | 0x38     | "lost"        | :a
}

pub data Instruction {
  op: Op,
  a: Register = 0,
  b: Register = 0,
  number: u16 = 0,
  adds_b: Bool = false,
}

const ops_by_first_byte: [Op?; 256] = list_ops_by_first_byte()

fn list_ops_by_first_byte() -> [Op?; 256] {
  var ops: [Op?; 256] = [none; 256]
  for op in Op.all {
    ops[op.code] = op
    if op.form.has_operand { ops[op.code | adds_b_flag] = op }
  }

  ops
}

// Returns none if the word isn't an instruction.
pub inline fn decode(word: u32) -> Instruction? {
  spec fields = manual.fields_of(word)
  claim (result is not none) == fields.is_valid()
  claim if result is some(instruction) {
    instruction.op.code == fields.opcode
      and register(instruction.a) == fields.a
      and register(instruction.b) == fields.b
      and instruction.number == fields.number
      and instruction.adds_b == fields.has_base
  }

  first_byte = u8(word >> 24)
  Instruction {
    op: try ops_by_first_byte[first_byte],
    a: u8((word >> 20) & 15),
    b: u8((word >> 16) & 15),
    number: u16.wrap(word),
    adds_b: first_byte & adds_b_flag != 0,
  }
}

pub fn Instruction.encode(self) -> u32 {
  first_byte = if @adds_b { @op.code | adds_b_flag } else { @op.code }
  (u32(first_byte) << 24) | (u32(@a) << 20) | (u32(@b) << 16) | u32(@number)
}

// Returns the instruction as the assembler reads it.
pub fn Instruction.text(self) -> Text {
  operand = if not @adds_b {
    "{@number}"
  } else if @number == 0 {
    "r{@b}"
  } else {
    "r{@b}+{@number}"
  }

  match @op.form {
    :bare => "{@op.mnemonic}"
    :a => "{@op.mnemonic} r{@a}"
    :a_b => "{@op.mnemonic} r{@a}, r{@b}"
    :a_number | :a_operand => "{@op.mnemonic} r{@a}, {operand}"
    :a_memory => "{@op.mnemonic} r{@a}, [{operand}]"
    :operand => "{@op.mnemonic} {operand}"
  }
}
