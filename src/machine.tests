import ./isa { Instruction, Op }

const tag = Tag(1)
const data_word = 100

fn op(op: Op, a: u8 = 0, number: u16 = 0) -> Instruction { Instruction { op, a, number } }

// Returns a machine whose word 100 is damaged.
fn damaged_machine(code: [Instruction]) -> Machine {
  var machine = Machine.new(Setup { program: code.map(instruction => instruction.encode()) })
  _ = machine.damage(data_word, tag)
  machine
}

fn Machine.step_times(edit self, cycles: Int) {
  for _ in 0..cycles { _ = @step() }
}

test "copies carry the poison, and only a load is logged" {
  var machine = damaged_machine([op(:load, 0, data_word), op(:move, 1), op(:store, 1, 101)])
  expect machine.step() is :copied(PoisonCopy { from: 100, logged: some(:stored(0)), .. })
  expect machine.step() is :copied(PoisonCopy { logged: none, .. })
  expect machine.step() is :copied(PoisonCopy { to: 101, logged: none, .. })
  expect [100, 101, register(0), register(1)].all(place => machine.words.get(place) == :poison(tag))
  expect machine.errors.slots[0]
    == Record { severity: :deferred, cause: :load, site: 0, place: 100, tag }
}

test "an overwrite clears the poison, and nothing is logged" {
  var machine = damaged_machine([op(:store, 0, data_word), op(:load, 1, data_word), op(:out, 1)])
  expect machine.step() == :erased(data_word, tag)
  expect machine.step() == :quiet
  expect machine.step() == :printed(0)
  expect machine.errors == Bank.new()
}

test "with no handler, a use of poison is fatal" {
  var machine = damaged_machine([op(:load, 1, data_word), op(:out, 1)])
  machine.step_times(1)
  record = Record { severity: :fatal, cause: :output, site: 1, place: register(1), tag }
  expect machine.step() == :checked(record, :stored(1))
}

// The fault is in cycle 2, at address 2.
fn machine_in_handler(handler: [Instruction]) -> Machine {
  var code: List<Instruction> = [
    op(:handler, 0, 4),
    op(:load, 1, data_word),
    op(:out, 1),
    op(:halt),
  ]
  code.extend(handler)
  var machine = damaged_machine(code)
  machine.step_times(2)
  expect machine.step() is :checked(Record { severity: :recoverable, .. }, _)
  machine
}

test "a handler can mend the register and retry" {
  var machine = machine_in_handler([op(:set, 1, 42), op(:retry)])
  machine.step_times(2)
  expect machine.step() == :printed(42) and machine.interrupted is none
}

test "a handler can skip the instruction" {
  var machine = machine_in_handler([op(:skip)])
  machine.step_times(1)
  expect machine.step() == :halted
}

test "a use of poison inside the handler is fatal" {
  var machine = machine_in_handler([op(:add, 1, 1)])
  expect machine.step() is :checked(Record { severity: :fatal, cause: :arithmetic, site: 4, .. }, _)
}

test "a handler reads each field of a record, and zeros from an empty slot" {
  (reader, slot, value) = each(
    (Op.severity, 0, 1),
    (Op.severity, 1, 2),
    (Op.cause, 1, 5),
    (Op.site, 1, 2),
    (Op.place, 0, 100),
    (Op.place, 1, 65537),
    (Op.place, 2, 0),
  )
  var machine = machine_in_handler([op(reader, 2, u16(slot)), op(:out, 2)])
  machine.step_times(1)
  expect machine.step() == :printed(u32(value))
}

test "returning from a handler that isn't running is a mistake" {
  var machine = damaged_machine([op(each(Op.retry, Op.skip))])
  expect machine.step() == :crashed(:not_in_handler)
}

test "a program can run off the end of memory" {
  var program = List.filled(memory_words, op(:call, 1, 65535).encode())
  program[65535] = op(:set).encode()
  var machine = Machine.new(Setup { program })
  machine.step_times(2)
  expect machine.words.get(register(1)) == :clean(1)
  expect machine.step() == :crashed(:bad_address(65536))
}
