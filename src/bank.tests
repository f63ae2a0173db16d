fn error_at(site: Address, severity: Severity) -> Record {
  Record { severity, cause: :load, site, place: 0, tag: Tag(0) }
}

// Each record's site is the number of its slot.
fn bank_of(severities: [Severity]) -> Bank {
  var bank = Bank.new()
  for slot, severity in severities {
    expect bank.log(error_at(u16(slot), severity)) == :stored(slot)
  }

  expect not bank.has_lost
  bank
}

test "a graver error replaces the first of the mildest" {
  var bank = bank_of([:recoverable, :deferred, :deferred, :recoverable])
  expect bank.log(error_at(9, :fatal)) == :replaced(1, error_at(1, :deferred))
  expect bank.has_lost and bank.slots[1] == error_at(9, :fatal)
}

test "an error that's milder, or only as grave, is dropped" {
  var bank = bank_of([:recoverable, :recoverable, :recoverable, :recoverable])
  before = bank.slots
  expect bank.log(error_at(9, each(Severity.deferred, Severity.recoverable))) == :dropped
  expect bank.has_lost and bank.slots == before
}

test "the flag outlasts a cleared slot, and is lowered when it's read" {
  var bank = bank_of([:deferred, :deferred, :deferred, :deferred])
  _ = bank.log(error_at(8, :deferred))
  bank.clear(2)
  expect bank.log(error_at(9, :deferred)) == :stored(2)
  expect bank.take_lost_flag()
  expect not bank.take_lost_flag()
}

test "the bank keeps the gravest errors, in whatever order they come" (severities: List<Severity>) {
  var bank = Bank.new()
  for severity in severities { _ = bank.log(error_at(0, severity)) }
  kept = bank.slots.filter_map(slot => slot?.severity.level).sorted()
  expect kept == severities.map(severity => severity.level).sorted().last_items(4)
  expect bank.has_lost == (severities.size > 4)
}
