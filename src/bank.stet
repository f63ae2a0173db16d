// The error registers: a few slots for records, and a flag that says whether a record was lost.
part twin_banks

import ./storage { Address, Place, Tag }

pub const slot_count = 4

pub type Slot = Int where 0 <= it < slot_count

// A program reads the level. A higher one is graver, and 0 stands for an empty slot.
pub table Severity | level: u32 {
  deferred         | 1  // Poison was loaded from memory, and the program went on.
  recoverable      | 2  // Poison was about to be used, and the handler was called.
  fatal            | 3  // Poison was about to be used, and no handler could be called.
}

// What the program was doing with the poison. A program reads the code.
pub table Cause | code: u32 {
  load          | 1
  arithmetic    | 2
  addressing    | 3
  branch        | 4
  output        | 5
  fetch         | 6
}

pub data Record {
  severity: Severity,
  cause: Cause,
  site: Address,  // where the instruction is
  place: Place,   // where the poison is
  tag: Tag,       // This is only for the report. No instruction reads it.
}

// Which record makes way for a new one when the slots are full. It's never a graver one.
pub type Policy =
  | keep_gravest  // the first of the mildest, if the new one is graver
  | keep_newest   // the oldest of those that are no graver than the new one

// What a new record has over the one that it replaces. It's only called newer if it isn't graver.
pub type Advantage = graver | newer

// What became of a new record.
pub type Logged = stored(Slot) | replaced(Slot, Record, Advantage) | dropped

pub type Bank {
  pub readonly slots: [Record?; slot_count] = [none; slot_count],
  pub readonly has_lost: Bool = false,
  pub readonly policy: Policy,

  // The slots in the order that they were last filled, which only `keep_newest` keeps track of.
  // With a timestamp for each, a machine that logs in an endless loop would never repeat.
  pub readonly oldest_first: [Slot; slot_count] = [0, 1, 2, 3],
}
  claim every slot in 0..slot_count {
    any at in 0..slot_count { @oldest_first[at] == slot }
  }

pub fn Bank.new(policy: Policy = :keep_gravest) -> Bank { Bank { policy } }

// Puts the record in the first empty slot. If there's none, the policy says which it replaces.
// It's too long to be inlined unasked, and a call would slow every run that logs much.
pub inline fn Bank.log(edit self, record: Record) -> Logged {
  // This is the whole rule: which slot the record takes, and all else that changes.
  claim @has_logged(old self, record, result)

  // The other claims follow from that one. They stay since they state the spec's promise without
  // it, and so would catch a mistake that `has_logged` shared with the code.

  // The harm: a milder error pushes out a graver one.
  claim every slot in 0..slot_count { level(@slots[slot]) >= level((old @slots)[slot]) }

  // The harm: an error vanishes, new or old, and the handler has no way to know.
  claim @has_lost or @slots.has(record)
  claim @has_lost or every slot in 0..slot_count {
    (old @slots)[slot] is none or @slots[slot] == (old @slots)[slot]
  }

  for slot in 0..slot_count {
    if @slots[slot] is none {
      @put(slot, record)
      return :stored(slot)
    }
  }

  @has_lost = true
  chosen = match @policy {
    :keep_gravest => @mildest_below(record.severity)
    :keep_newest => @oldest_up_to(record.severity)
  }

  slot = chosen else return :dropped
  held = @slots[slot] else panic("the slots are full")
  @put(slot, record)
  :replaced(slot, held, if held.severity == record.severity { :newer } else { :graver })
}

// Returns the slot of the first of the mildest records, if that's milder than `severity`.
inline fn Bank.mildest_below(self, severity: Severity) -> Slot? {
  var mildest: Slot? = none, lowest = severity.level
  for slot in 0..slot_count {
    if @slots[slot] is some(held) and held.severity.level < lowest {
      (mildest, lowest) = (slot, held.severity.level)
    }
  }

  mildest
}

// Returns the slot of the oldest record that's no graver than `severity`.
inline fn Bank.oldest_up_to(self, severity: Severity) -> Slot? {
  for slot in @oldest_first {
    if @slots[slot] is some(held) and held.severity.level <= severity.level { return slot }
  }

  none
}

// With `keep_newest`, the slot moves to the end of the order, and the others keep theirs.
inline fn Bank.put(edit self, slot: Slot, record: Record) {
  @slots[slot] = record
  if @policy is :keep_gravest { return }
  for at in 1..slot_count {
    if @oldest_first[at - 1] == slot { @oldest_first.swap(at - 1, at) }
  }
}

pub fn Bank.clear(edit self, slot: Slot) {
  claim @is_cleared(old self, slot)

  @slots[slot] = none
}

// Returns the flag and lowers it in one step, so that no loss can slip in between the two.
pub fn Bank.take_lost_flag(edit self) -> Bool {
  claim result == old @has_lost and not @has_lost and @slots == old @slots
  claim @ages_alike(old self)

  replace(edit @has_lost, false)
}

// The claims' own order of gravity, which doesn't share the code's.
pub spec fn level(slot: Record?) -> Int {
  record = slot else return 0
  match record.severity {
    :deferred => 1
    :recoverable => 2
    :fatal => 3
  }
}

spec fn Bank.is_same_but(self, before: Bank, changed: Slot, record: Record) -> Bool {
  every slot in 0..slot_count {
    if slot == changed { @slots[slot] == record } else { @slots[slot] == before.slots[slot] }
  }
}

// Whether this is exactly what `before` becomes when the record is logged.
pub spec fn Bank.has_logged(self, before: Bank, record: Record, logged: Logged) -> Bool {
  match logged {
    :stored(slot) => before.slots[slot] is none
      and before.is_first_of_mildest(slot)
      and @is_same_but(before, slot, record)
      and @has_as_newest(before, slot)
      and @has_lost == before.has_lost
    :replaced(slot, lost, advantage) => before.slots[slot] == lost
      and before.makes_way(slot, record)
      and (advantage is :graver) == (level(lost) < level(record))
      and @is_same_but(before, slot, record)
      and @has_as_newest(before, slot)
      and @has_lost
    :dropped => @slots == before.slots
      and @ages_alike(before)
      and @has_lost
      and every slot in 0..slot_count { not before.may_replace(slot, record) }
  }
}

spec fn Bank.may_replace(self, slot: Slot, record: Record) -> Bool {
  match @policy {
    :keep_gravest => level(@slots[slot]) < level(record)
    :keep_newest => level(@slots[slot]) <= level(record)
  }
}

// Whether the slots are full, and this is the one that the record has to take.
spec fn Bank.makes_way(self, slot: Slot, record: Record) -> Bool {
  @is_full() and @may_replace(slot, record) and match @policy {
    :keep_gravest => @is_first_of_mildest(slot)
    :keep_newest => every other in 0..slot_count {
      other == slot or not @may_replace(other, record) or @is_older(slot, other)
    }
  }
}

pub spec fn Bank.is_full(self) -> Bool {
  every slot in 0..slot_count { @slots[slot] is not none }
}

// Whether the slot's record is now the newest, and the others are in the order that they were.
spec fn Bank.has_as_newest(self, before: Bank, filled: Slot) -> Bool {
  if before.policy is :keep_gravest { return @ages_alike(before) }
  @policy == before.policy and every slot in 0..slot_count {
    @older_count(slot)
      == if slot == filled {
        slot_count - 1
      } else {
        before.older_count(slot) - Int(before.is_older(filled, slot))
      }
  }
}

pub spec fn Bank.ages_alike(self, other: Bank) -> Bool {
  @policy == other.policy and @oldest_first == other.oldest_first
}

spec fn Bank.is_older(self, slot: Slot, other: Slot) -> Bool {
  @older_count(slot) < @older_count(other)
}

// How many slots were filled before this one.
spec fn Bank.older_count(self, slot: Slot) -> Int {
  [first, second, third, _] = @oldest_first
  if slot == first { 0 } else if slot == second { 1 } else if slot == third { 2 } else { 3 }
}

spec fn Bank.is_first_of_mildest(self, slot: Slot) -> Bool {
  every other in 0..slot_count {
    if other < slot {
      level(@slots[slot]) < level(@slots[other])
    } else {
      level(@slots[slot]) <= level(@slots[other])
    }
  }
}

// Whether this is `before` with one slot emptied. The flag and the ages stay as they were.
pub spec fn Bank.is_cleared(self, before: Bank, cleared: Int) -> Bool {
  @has_lost == before.has_lost and @ages_alike(before) and every slot in 0..slot_count {
    if slot == cleared { @slots[slot] is none } else { @slots[slot] == before.slots[slot] }
  }
}

// What a program may read of a slot: its severity, cause, site and place.
pub spec fn visible(slot: Record?) -> [Int; 4] {
  record = slot else return [0; 4]
  cause = match record.cause {
    :load => 1
    :arithmetic => 2
    :addressing => 3
    :branch => 4
    :output => 5
    :fetch => 6
  }

  [level(record), cause, Int(record.site), record.place]
}
