import ./isa { Op }

// Decides an instruction on r1 and r2 + 1.
fn decide_op(op: Op, r1: Word, r2: Word) -> Action {
  var words = Storage.new()
  instruction = Instruction { op, a: 1, b: 2, number: 1, adds_b: op.form.has_operand }
  words.set(0, :clean(instruction.encode()))
  words.set(register(1), r1)
  words.set(register(2), r2)
  decide(words, 0)
}

const damaged: Word = :poison(Tag(5))

fn alarm(cause: Cause, number: Register) -> Action {
  :fault(:poison(cause, register(number), Tag(5)))
}

test "arithmetic wraps at 32 bits, and a shift takes the low five bits of its count" {
  expect decide_op(:add, :clean(0xffff_ffff), :clean(2)) == :write(1, 2)
  expect decide_op(:subtract, :clean(2), :clean(2)) == :write(1, 0xffff_ffff)
  expect decide_op(:multiply, :clean(0x8000_0003), :clean(1)) == :write(1, 6)
  expect decide_op(:bit_and, :clean(12), :clean(9)) == :write(1, 8)
  expect decide_op(:bit_or, :clean(12), :clean(9)) == :write(1, 14)
  expect decide_op(:bit_xor, :clean(12), :clean(9)) == :write(1, 6)
  expect decide_op(:shift_left, :clean(0x8000_0001), :clean(32)) == :write(1, 2)
  expect decide_op(:shift_right, :clean(0x8000_0000), :clean(30)) == :write(1, 1)
  expect decide_op(:less, :clean(2), :clean(2)) == :write(1, 1)
  expect decide_op(:less, :clean(3), :clean(2)) == :write(1, 0)
}

test "each use of poison is a fault that names its cause and its register" {
  expect decide_op(:add, damaged, damaged) == alarm(:arithmetic, 1)
  expect decide_op(:add, :clean(0), damaged) == alarm(:arithmetic, 2)
  expect decide_op(:out, damaged, :clean(0)) == alarm(:output, 1)
  expect decide_op(each(Op.jump_if_zero, Op.jump_unless_zero), damaged, damaged)
    == alarm(:branch, 1)
  expect decide_op(each(Op.jump, Op.call), damaged, damaged) == alarm(:branch, 2)
  expect decide_op(each(Op.load, Op.store, Op.handler, Op.site, Op.clear), damaged, damaged)
    == alarm(:addressing, 2)
}

test "poison that's only copied or overwritten is no fault" {
  expect decide_op(:move, damaged, damaged) == :transfer(register(2), register(1))
  expect decide_op(:store, damaged, :clean(9)) == :transfer(register(1), 10)
  expect decide_op(:load, damaged, :clean(9)) == :transfer(10, register(1))
  expect decide_op(:set, damaged, damaged) == :write(1, 1)
}

test "a poisoned instruction isn't run, whatever its bits are" {
  var words = Storage.new()
  halt = Tag(Instruction { op: :halt }.encode())
  words.set(0, :poison(halt))
  expect decide(words, 0) == :fault(:poison(:fetch, 0, halt))
}

test "a program's own mistakes" {
  expect decide(Storage.new(), 0) == :fault(:mistake(:not_an_instruction(0)))
  expect decide(Storage.new(), 65536) == :fault(:mistake(:bad_address(65536)))
  expect decide_op(:clear, :clean(0), :clean(3)) == :fault(:mistake(:bad_slot(4)))

  // The registers follow memory, but no address reaches them.
  expect decide_op(each(Op.load, Op.store, Op.jump), :clean(0), :clean(65535))
    == :fault(:mistake(:bad_address(65536)))
}
