// Rules that compare two banks, for the proofs about two machines in src/twins.
part of bank

pub spec fn reads_alike(first: Bank, second: Bank) -> Bool {
  first.has_lost == second.has_lost
    and every slot in 0..slot_count { visible(first.slots[slot]) == visible(second.slots[slot]) }
}

// Whether the two read alike now, and would give a new record the same slot.
pub spec fn logs_alike(first: Bank, second: Bank) -> Bool {
  reads_alike(first, second) and first.ages_alike(second)
}

pub spec data Logging { record: Record, logged: Logged }

// Banks that log alike still do after each has logged a record, if the two records read alike.
pub proof fn choose_alike(
  first: Bank,
  second: Bank,
  first_after: Bank,
  second_after: Bank,
  one: Logging,
  other: Logging,
) {
  require logs_alike(first, second), visible(one.record) == visible(other.record)
  require first_after.has_logged(first, one.record, one.logged)
  require second_after.has_logged(second, other.record, other.logged)
  claim logs_alike(first_after, second_after)

  prove every slot in 0..slot_count { level(first.slots[slot]) == level(second.slots[slot]) }
  prove level(one.record) == level(other.record)
  prove match one.logged {
    :stored(slot) => other.logged == :stored(slot)
    :replaced(slot, _, _) => other.logged is :replaced(same, _, _) and same == slot
    :dropped => other.logged is :dropped
  }

  prove reads_alike(first_after, second_after)
  prove every slot in 0..slot_count {
    first_after.older_count(slot) == second_after.older_count(slot)
  }
}
