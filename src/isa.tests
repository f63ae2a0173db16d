test "the encoding, worked by hand" {
  load = Instruction { op: :load, a: 1, b: 2, number: 0x304, adds_b: true }
  expect load.encode() == 0x84_12_0304 and load.text() == "load r1, [r2+772]"
  expect decode(0x02_f0_ffff) == Instruction { op: :set, a: 15, number: 65535 }
}

test "a word with no opcode isn't an instruction" {
  expect decode(each(0, 0x07_00_0000, 0x80_00_0000, 0xff_ff_ffff)) is none
}

test "decoding undoes encoding, unless the flag is on an instruction with no operand" (
  instruction: Instruction,
) {
  if instruction.adds_b and not instruction.op.form.has_operand {
    expect decode(instruction.encode()) is none
  } else {
    expect decode(instruction.encode()) == instruction
  }
}

test "no two instructions share an opcode or a mnemonic" {
  expect Set.of(Op.all.map(op => op.code)).size == Op.all.size
  expect Set.of(Op.all.map(op => "{op.mnemonic}")).size == Op.all.size
}
