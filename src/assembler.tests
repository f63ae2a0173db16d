test "labels, data, comments and each kind of number" {
  source = """
    start:\tload r1, [ table + r2 + 1 ]  ; a comment: with a colon

            jnz r15, start
    table:
            word 0xffffffff, end+1
            space 2
    end:    halt
    """
  assembly = assemble(source)
  expect assembly.program == [0x84_12_0003, 0x22_f0_0000, 0xffff_ffff, 7, 0, 0, 0x01_00_0000]
  expect evaluate("table+0x10", assembly.labels) == 18 and evaluate("r1", assembly.labels) is none
}

test "each mnemonic has the opcode that the README gives it" {
  (first_opcode, lines) = each(
    (0x01, "halt|set r1, 2|move r1, r2|load r1, [2]|store r1, [2]|out r1"),
    (0x10, "add r1, 2|sub r1, 2|mul r1, 2|and r1, 2|or r1, 2|xor r1, 2"),
    (0x16, "shl r1, 2|shr r1, 2|less r1, 2"),
    (0x20, "jump 2|jz r1, 2|jnz r1, 2|call r1, 2"),
    (0x30, "handler 2|retry|skip|severity r1, 2|cause r1, 2|site r1, 2|place r1, 2"),
    (0x37, "clear 2|lost r1"),
  )
  for offset, line in lines.split('|').list() {
    expect assemble(line).program.map(word => Int(word >> 24)) == [first_opcode + offset]
  }
}

test "an instruction's text assembles to one that reads the same" (instruction: Instruction) {
  valid = Instruction {
    ..instruction,
    adds_b: instruction.adds_b and instruction.op.form.has_operand,
  }

  [word] = assemble(valid.text()).program[..] else panic("one line makes one word")
  expect isa.decode(word)?.text() == valid.text()
}

test "each mistake is named, with its line" {
  (line, message) = each(
    ("frob r1", "'frob' isn't an instruction"),
    ("halt r1", "expected a line like 'halt'"),
    ("load r1, 5", "expected a line like 'load r1, [r2+7]'"),
    ("set r1, r2", "expected a line like 'set r1, 7'"),
    ("word", "expected a line like 'word 1, 2'"),
    ("space 1, 2", "expected a line like 'space 8'"),
    ("space b\nb: halt", "there's no label 'b' before this space"),
    ("out r16", "'r16' isn't one of the registers r0 to r15"),
    ("jump r1+r2", "an operand can have only one register"),
    ("jump nowhere", "there's no label 'nowhere'"),
    ("set r1, 65536", "65536 is above 65535, so load it from a word"),
    ("set r1, -1", "'-1' isn't a number from 0 to 4294967295"),
    ("add r1,", "'' isn't a number from 0 to 4294967295"),
    ("word 4294967296", "'4294967296' isn't a number from 0 to 4294967295"),
    ("word 4294967295+1", "the sum doesn't fit in 32 bits"),
    ("r1: halt", "'r1' can't be a label"),
    ("a: halt", "the label 'a' is already defined"),
    ("space 65536", "the program doesn't fit in memory"),
  )
  expect assemble("a: halt\n{line}") fails error and error == SourceError { line: 2, message }
}

test "space takes a sum" { expect assemble("space 4+4").program.size == 8 }

test "a number means the same however it's spelled, wherever one is taken" {
  (before, after) = each(
    ("word ", ""),
    ("word 1, ", ""),
    ("space ", ""),
    ("set r1, ", ""),
    ("add r1, ", ""),
    ("add r1, r2+", ""),
    ("load r1, [", "]"),
    ("jump ", ""),
  )
  spelling = each("0x2", "02", "1+1", "1 + 0x1", "two", "one+1", "one+one")
  start = "halt\none: halt\ntwo: {before}"
  expect assemble("{start}{spelling}{after}\nend: word end")
    == assemble("{start}2{after}\nend: word end")
}

test "a program can fill memory" {
  expect assemble("space 65535\nhalt\nend:").program.size == 65536
}

test "a damaged source is assembled or refused" (position: u8, inserted: Char) {
  var source = "a: load r1, [r2+b]\nb: word 0x10, a ; c\nspace 3"
  source.insert(Int(position) % source.size, "{inserted}")
  _ = assemble(source) catch error {
    expect 1 <= error.line <= 4
    return
  }
}

// The harm: a line that the user sees is left out of the program.
test "however its lines end, a source is assembled whole, or refused at its first lone CR" {
  // Each has the words that it makes. Nothing that's drawn starts with an LF.
  lines = List.filled_by(3, _ => {
    each(("out r1", 1), ("word 1, 2 ; é", 2), ("; note", 0), (" ", 0))
  })

  endings = [each("\n", "\r\n", "\r", "\r\r\n"), each("\n", "\r\n", "\r"), each("", "\r\n", "\r")]
  source = List.filled_by(3, at => "{lines[at].0}{endings[at]}").join("")
  if endings.find_where(ending => ending is "\r" | "\r\r\n") is some(at) {
    expect assemble(source) fails error
      and error.line == at + 1
      and error.message.contains("carriage return")
  } else {
    expect assemble(source).program.size == lines.sum(line => line.1)
  }
}

test "a lone CR is refused wherever it is, ahead of any other mistake" {
  var source = "frob\r\na: load r1, [ r2 + a ] ; c\n\r\nword 1, 2"
  at = each(0..=source.size)
  source.insert(at, "\rx")
  expect assemble(source) fails error
    and error.line == source[..at].count("\n") + 1
    and error.message.contains("carriage return")
}
