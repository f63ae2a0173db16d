fn error_at(site: Address, severity: Severity) -> Record {
  Record { severity, cause: :load, site, place: 0, tag: Tag(0) }
}

// Each record's site is the number of its slot.
fn bank_of(severities: [Severity], policy: Policy = :keep_gravest) -> Bank {
  var bank = Bank.new(policy)
  for slot, severity in severities {
    expect bank.log(error_at(u16(slot), severity)) == :stored(slot)
  }

  expect not bank.has_lost
  bank
}

test "a graver error replaces the first of the mildest" {
  var bank = bank_of([:recoverable, :deferred, :deferred, :recoverable])
  expect bank.log(error_at(9, :fatal)) == :replaced(1, error_at(1, :deferred), :graver)
  expect bank.has_lost and bank.slots[1] == error_at(9, :fatal)
}

test "an error that's milder, or only as grave, is dropped" {
  var bank = bank_of([:recoverable, :recoverable, :recoverable, :recoverable])
  before = bank.slots
  expect bank.log(error_at(9, each(Severity.deferred, Severity.recoverable))) == :dropped
  expect bank.has_lost and bank.slots == before
}

test "the flag outlasts a cleared slot, and is lowered when it's read" {
  var bank = bank_of([:deferred, :deferred, :deferred, :deferred])
  _ = bank.log(error_at(8, :deferred))
  bank.clear(2)
  expect bank.log(error_at(9, :deferred)) == :stored(2)
  expect bank.take_lost_flag()
  expect not bank.take_lost_flag()
}

test "the bank keeps the gravest errors, in whatever order they come" (severities: List<Severity>) {
  var bank = Bank.new()
  for severity in severities { _ = bank.log(error_at(0, severity)) }
  kept = bank.slots.filter_map(slot => slot?.severity.level).sorted()
  expect kept == severities.map(severity => severity.level).sorted().last_items(4)
  expect bank.has_lost == (severities.size > 4)
}

test "keeping the newest, records make way in the order that they were logged" {
  var bank = bank_of([:deferred, :deferred, :deferred, :deferred], :keep_newest)
  for site in 4..13 {
    expect bank.log(error_at(u16(site), :deferred))
      == :replaced(site % 4, error_at(u16(site - 4), :deferred), :newer)
    expect bank.take_lost_flag()
  }
}

test "keeping the newest, a cleared slot is used first, and its record is the newest" {
  var bank = bank_of([:deferred, :deferred, :deferred, :deferred], :keep_newest)
  bank.clear(1)
  expect bank.log(error_at(9, :deferred)) == :stored(1) and not bank.has_lost
  for slot in [0, 2, 3, 1] {
    expect bank.log(error_at(9, :deferred)) is :replaced(taken, _, _) and taken == slot
  }
}

test "keeping the newest, the oldest record goes even if a later one is milder" {
  var bank = bank_of([:recoverable, :deferred, :deferred, :deferred], :keep_newest)
  (severity, advantage) =
    each((Severity.recoverable, Advantage.newer), (Severity.fatal, Advantage.graver))
  expect bank.log(error_at(9, severity)) == :replaced(0, error_at(0, :recoverable), advantage)
}

test "keeping the newest, a graver record is passed over, and stays the oldest" {
  var bank = bank_of([:recoverable, :deferred, :recoverable, :deferred], :keep_newest)
  expect bank.log(error_at(7, :deferred)) == :replaced(1, error_at(1, :deferred), :newer)
  expect bank.log(error_at(8, :deferred)) == :replaced(3, error_at(3, :deferred), :newer)
  expect bank.log(error_at(9, :recoverable)) == :replaced(0, error_at(0, :recoverable), :newer)
}

test "keeping the newest, an error that's milder than all four is dropped" {
  var bank = bank_of([:recoverable, :recoverable, :recoverable, :recoverable], :keep_newest)
  before = copy bank
  expect bank.log(error_at(9, :deferred)) == :dropped
  expect bank == Bank { ..before, has_lost: true }
}
