// The error registers: a few slots for records, and a flag that says whether a record was lost.
import ./storage { Address, Place, Tag }

pub const slot_count = 4

pub type Slot = Int where 0 <= it < slot_count

// A program reads the level. A higher one is graver, and 0 stands for an empty slot.
pub table Severity | level: u32 {
  deferred         | 1  // Poison was loaded from memory, and the program went on.
  recoverable      | 2  // Poison was about to be used, and the handler was called.
  fatal            | 3  // Poison was about to be used, and no handler could be called.
}

// What the program was doing with the poison. A program reads the code.
pub table Cause | code: u32 {
  load          | 1
  arithmetic    | 2
  addressing    | 3
  branch        | 4
  output        | 5
  fetch         | 6
}

pub data Record {
  severity: Severity,
  cause: Cause,
  site: Address,  // where the instruction is
  place: Place,   // where the poison is
  tag: Tag,       // This is only for the report. No instruction reads it.
}

// What became of a new record.
pub type Logged = stored(Slot) | replaced(Slot, Record) | dropped

pub type Bank {
  pub readonly slots: [Record?; slot_count] = [none; slot_count],
  pub readonly has_lost: Bool = false,
}

pub fn Bank.new() -> Bank { Bank {} }

// Puts the record in the first empty slot. If there's none, it replaces the first of the mildest
// records, provided that it's graver.
pub fn Bank.log(edit self, record: Record) -> Logged {
  // A record is only ever replaced by a graver one, and only if none is milder and no slot is
  // empty.
  claim every slot in 0..slot_count {
    if @slots[slot] != (old @slots)[slot] {
      @slots[slot] == record
        and level((old @slots)[slot]) < level(record)
        and every other in 0..slot_count { level((old @slots)[slot]) <= level((old @slots)[other]) }
    }
  }

  // The flag is raised exactly when there was no room, and logging never lowers it.
  claim @has_lost
    == (old @has_lost or every slot in 0..slot_count { (old @slots)[slot] is not none })

  // The answer tells the whole change. The new record is dropped only if none is milder.
  claim match result {
    :stored(slot) => (old @slots)[slot] is none and @is_same_but(old self, slot, record)
    :replaced(slot, lost) => (old @slots)[slot] == lost and @is_same_but(old self, slot, record)
    :dropped => @slots == old @slots
      and every slot in 0..slot_count { level(@slots[slot]) >= level(record) }
  }

  // The harm: an error vanishes, and the handler has no way to know.
  claim @has_lost or @slots.has(record)
  claim @has_lost or every slot in 0..slot_count {
    (old @slots)[slot] is none or @slots[slot] == (old @slots)[slot]
  }

  // It takes the first empty slot, or else the first of the mildest.
  claim @has_logged(old self, record, result)

  var mildest: Slot = 0
  for slot in 1..slot_count {
    if rank(@slots[slot]) < rank(@slots[mildest]) { mildest = slot }
  }

  held = @slots[mildest] else {
    @slots[mildest] = record
    return :stored(mildest)
  }

  @has_lost = true
  if record.severity.level <= held.severity.level { return :dropped }
  @slots[mildest] = record
  :replaced(mildest, held)
}

pub fn Bank.clear(edit self, slot: Slot) {
  claim @is_cleared(old self, slot)

  @slots[slot] = none
}

// Returns the flag and lowers it in one step, so that no loss can slip in between the two.
pub fn Bank.take_lost_flag(edit self) -> Bool {
  claim result == old @has_lost and not @has_lost and @slots == old @slots

  replace(edit @has_lost, false)
}

fn rank(slot: Record?) -> u32 { slot?.severity.level else 0 }

// The claims' own order of gravity, which doesn't share the code's.
pub spec fn level(slot: Record?) -> Int {
  record = slot else return 0
  match record.severity {
    :deferred => 1
    :recoverable => 2
    :fatal => 3
  }
}

spec fn Bank.is_same_but(self, before: Bank, changed: Slot, record: Record) -> Bool {
  every slot in 0..slot_count {
    if slot == changed { @slots[slot] == record } else { @slots[slot] == before.slots[slot] }
  }
}

// Whether this is exactly what `before` becomes when the record is logged.
pub spec fn Bank.has_logged(self, before: Bank, record: Record, logged: Logged) -> Bool {
  match logged {
    :stored(slot) => before.slots[slot] is none
      and before.is_first_of_mildest(slot)
      and @is_same_but(before, slot, record)
      and @has_lost == before.has_lost
    :replaced(slot, lost) => before.slots[slot] == lost
      and level(lost) < level(record)
      and before.is_first_of_mildest(slot)
      and @is_same_but(before, slot, record)
      and @has_lost
    :dropped => @slots == before.slots
      and @has_lost
      and every slot in 0..slot_count { level(before.slots[slot]) >= level(record) }
  }
}

spec fn Bank.is_first_of_mildest(self, slot: Slot) -> Bool {
  every other in 0..slot_count {
    if other < slot {
      level(@slots[slot]) < level(@slots[other])
    } else {
      level(@slots[slot]) <= level(@slots[other])
    }
  }
}

// Whether this is `before` with one slot emptied. The flag stays as it was.
pub spec fn Bank.is_cleared(self, before: Bank, cleared: Int) -> Bool {
  @has_lost == before.has_lost and every slot in 0..slot_count {
    if slot == cleared { @slots[slot] is none } else { @slots[slot] == before.slots[slot] }
  }
}

// What a program may read of a slot: its severity, cause, site and place.
pub spec fn visible(slot: Record?) -> [Int; 4] {
  record = slot else return [0; 4]
  cause = match record.cause {
    :load => 1
    :arithmetic => 2
    :addressing => 3
    :branch => 4
    :output => 5
    :fetch => 6
  }

  [level(record), cause, Int(record.site), record.place]
}
