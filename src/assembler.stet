// Turns assembly text into a program's words. A line is `label: statement ; comment`, and each of
// the three parts may be left out.
import ./isa { Instruction, Op }
import ./machine { Program }
import ./storage { Register, memory_words }

pub data Assembly { program: Program, labels: Labels = Map() }
pub type Labels = Map<Text, Size>
pub data SourceError { line: Int, message: Text }

type Problem { message: Text }
type Statement { line: Int, name: Str, arguments: List<Str> }
type Operand { base: Register?, number: u16 }

pub fn assemble(source: Str) -> Assembly fails SourceError {
  refuse_lone_returns(source.bytes)

  // The first pass gives each label its address, so that the second can use one before its line.
  var labels: Labels = Map(), statements = List<Statement>(), size: Size = 0
  for index, line in source.lines() {
    {
      (label, text) = split_label(line.cut(';').0)
      if label is some(name) { define(edit labels, name, size) }
      if not text.is_empty() {
        statement = parse_statement(index + 1, text)
        count = word_count(statement, labels)
        if count > memory_words - size { reject("the program doesn't fit in memory") }
        size += count
        statements.push(statement)
      }
    } catch problem {
      fail SourceError { line: index + 1, message: problem.message }
    }
  }

  var words = List<u32>()
  for statement in statements {
    emit(statement, labels, edit words) catch problem {
      fail SourceError { line: statement.line, message: problem.message }
    }
  }

  Assembly { program: words, labels }
}

// Works out a sum of numbers and labels, such as `table+2`, outside a program.
pub fn evaluate(text: Str, labels: Labels) -> u32? {
  sum(text.split('+').list(), labels) catch _ { return none }
}

// An editor may show a lone CR as the end of a line, or not, so there's no telling what was meant.
fn refuse_lone_returns(source: [u8]) {
  var line = 1
  for at, byte in source {
    if byte == '\n' { line += 1 }
    if byte == '\r' and source.get(at + 1) != '\n' {
      fail SourceError { line, message: "a carriage return isn't followed by a line feed" }
    }
  }
}

fn reject(message: Str) -> never { fail Problem { message } }

fn split_label(line: Str) -> (Str?, Str) {
  (before, after) = line.cut(':')
  if after is some(rest) { (before.trim(), rest.trim()) } else { (none, before.trim()) }
}

fn define(edit labels: Labels, name: Str, address: Size) {
  if not is_name(name) or is_register_name(name) { reject("'{name}' can't be a label") }
  if labels.has(name) { reject("the label '{name}' is already defined") }
  labels[name] = address
}

fn is_name(text: Str) -> Bool {
  first = text.get(0) else return false
  not first.is_digit() and text.bytes.all(c => c.is_letter() or c.is_digit() or c == '_')
}

fn is_register_name(text: Str) -> Bool {
  text.strip_prefix("r") is some(digits)
    and not digits.is_empty()
    and digits.bytes.all(c => c.is_digit())
}

fn parse_statement(line: Int, text: Str) -> Statement {
  name_end = text.bytes.find_where(c => c.is_space()) else text.size
  rest = text[name_end..]
  arguments: List<Str> = if rest.is_empty() { [] } else { rest.split(',').map(part => part.trim()) }
  Statement { line, name: text[..name_end], arguments }
}

fn word_count(statement: Statement, labels: Labels) -> Size {
  match (statement.name, statement.arguments[..]) {
    ("word", []) => reject("expected a line like 'word 1, 2'")
    ("word", values) => values.size
    ("space", [count]) => space_size(count, labels)
    ("space", _) => reject("expected a line like 'space 8'")
    else => 1
  }
}

// A later label's address would depend on the answer, so the first pass doesn't have it.
fn space_size(text: Str, labels: Labels) -> Size {
  terms = text.split('+').map(term => term.trim())
  if terms.first_where(term => is_name(term) and not labels.has(term)) is some(name) {
    reject("there's no label '{name}' before this space")
  }

  sum(terms, labels)
}

fn emit(statement: Statement, labels: Labels, edit words: List<u32>) {
  match statement.name {
    "word" => for value in statement.arguments { words.push(sum(value.split('+').list(), labels)) }
    "space" => words.grow_by(word_count(statement, labels), 0)
    else => words.push(parse_instruction(statement, labels).encode())
  }
}

fn parse_instruction(statement: Statement, labels: Labels) -> Instruction {
  op = Op.all.first_where(each_op => each_op.mnemonic == statement.name)
    else reject("'{statement.name}' isn't an instruction")

  var a: Register = 0, operand = Operand { base: none, number: 0 }
  match (op.form, statement.arguments[..]) {
    (:bare, []) => {}
    (:a, [first]) => a = parse_register(first)
    (:a_b, [first, second]) => return Instruction {
      op,
      a: parse_register(first),
      b: parse_register(second),
    }
    (:operand, [first]) => operand = parse_operand(first, labels)
    (:a_number | :a_operand, [first, second]) => {
      a = parse_register(first)
      operand = parse_operand(second, labels)
    }
    (:a_memory, [first, second]) => {
      a = parse_register(first)
      inside = second.strip_prefix("[")?.strip_suffix("]") else reject_form(op)
      operand = parse_operand(inside, labels)
    }
    else => reject_form(op)
  }

  adds_b = operand.base is not none
  if adds_b and not op.form.has_operand { reject_form(op) }
  Instruction { op, a, b: operand.base else 0, number: operand.number, adds_b }
}

fn reject_form(op: Op) -> never {
  reject("expected a line like '{op.mnemonic}{op.form.example}'")
}

fn parse_register(text: Str) -> Register {
  if is_register_name(text)
      and text[1..].parse_digits(10) is some(n)
      and Register.of(n) is some(number) {
    return number
  }

  reject("'{text}' isn't one of the registers r0 to r15")
}

fn parse_operand(text: Str, labels: Labels) -> Operand {
  terms = text.split('+').map(term => term.trim())
  registers = terms.filter(term => is_register_name(term))
  if registers.size > 1 { reject("an operand can have only one register") }
  total = sum(terms.filter(term => not is_register_name(term)), labels)
  number = u16.of(total) else reject("{total} is above 65535, so load it from a word")
  base = registers.first() else return Operand { base: none, number }
  Operand { base: parse_register(base), number }
}

fn sum(terms: [Str], labels: Labels) -> u32 {
  var total: u32 = 0
  for term in terms {
    total = total.checked_add(term_value(term.trim(), labels))
      else reject("the sum doesn't fit in 32 bits")
  }

  total
}

fn term_value(term: Str, labels: Labels) -> u32 {
  if not is_name(term) { return parse_number(term) }
  address = labels.get(term) else reject("there's no label '{term}'")
  u32(address)
}

fn parse_number(text: Str) -> u32 {
  number = if text.strip_prefix("0x") is some(digits) {
    digits.parse_digits(16)
  } else {
    text.parse_digits(10)
  }

  if number is some(n) and u32.of(n) is some(word) { return word }
  reject("'{text}' isn't a number from 0 to 4294967295")
}
