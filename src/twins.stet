// Rules that compare a cycle on two machines.
part of machine

// The harm: a damaged machine strays from an undamaged one with no alarm. Each starts and ends the
// cycle alike, unless there's a machine check, or the program reads error registers that differ.
pub proof fn keeps_step(damaged: Machine, healthy: Machine) {
  require is_twin(damaged, healthy)

  spec seen = stepped(damaged)
  spec expected = stepped(healthy)
  claim seen.event is :checked(_, _)
    or learns_of_damage(damaged, healthy)
    or (is_twin(seen.machine, expected.machine) and outward(seen.event) == outward(expected.event))

  decide.poison_decides_nothing(damaged.words, healthy.words, damaged.pc)
}

// The harm: a program gets at a poisoned word's own bits, which hold its damage's number. Two
// machines that differ only in those numbers still do after any cycle, even a machine check or a
// read of the error registers.
pub proof fn hides_numbers(first: Machine, second: Machine) {
  require differs_only_in_tags(first, second)

  claim differs_only_in_tags(stepped(first).machine, stepped(second).machine)
  claim looks_alike(stepped(first).event, stepped(second).event)

  unread_poison_decides_nothing(first, second)
}

// Poison that the instruction doesn't read makes no difference to the cycle, and is gone if the
// instruction overwrites it.
pub proof fn unread_poison_decides_nothing(damaged: Machine, spared: Machine) {
  require has_same_control(damaged, spared), logs_alike(damaged.errors, spared.errors)
  require every place: Place {
    holds_alike(damaged.words, spared.words, place)
      or (damaged.words.get(place) is :poison(_)
        and not manual.reads(damaged.words, damaged.pc, place))
  }

  spec first = stepped(damaged)
  spec second = stepped(spared)
  claim looks_alike(first.event, second.event)
  claim has_same_control(first.machine, second.machine)
  claim logs_alike(first.machine.errors, second.machine.errors)
  claim every place: Place {
    if holds_alike(damaged.words, spared.words, place)
        or manual.target(damaged.words, damaged.pc) == place {
      holds_alike(first.machine.words, second.machine.words, place)
    } else {
      first.machine.words.get(place) is :poison(_)
    }
  }

  decide.tags_decide_nothing(damaged.words, spared.words, damaged.pc)
  prove manual.running(damaged.words, damaged.pc) == manual.running(spared.words, spared.pc)
  prove if manual.source(damaged.words, damaged.pc) is some(from) {
    holds_alike(damaged.words, spared.words, from)
  }

  // Both machines choose the same slot for a record.
  if logging(first.event, damaged.pc) is some(one)
      and logging(second.event, spared.pc) is some(other) {
    bank.choose_alike(
      damaged.errors, spared.errors, first.machine.errors, second.machine.errors, one, other,
    )
  }
}

// The policy makes no difference to a cycle, unless a record arrives while the slots are full.
pub proof fn policy_waits_for_overflow(first: Machine, second: Machine) {
  require differs_only_in_policy(first, second), not overflows(first)
  claim stepped(first).event == stepped(second).event
  claim differs_only_in_policy(stepped(first).machine, stepped(second).machine)

  decide.tags_decide_nothing(first.words, second.words, first.pc)
  prove decide.decide(first.words, first.pc) == decide.decide(second.words, second.pc)
}

// Whether a record arrives in the next cycle, while the slots are full.
pub spec fn overflows(machine: Machine) -> Bool {
  machine.errors.is_full() and logging(stepped(machine).event, machine.pc) is not none
}

pub spec fn differs_only_in_policy(first: Machine, second: Machine) -> Bool {
  (every place: Place { first.words.get(place) == second.words.get(place) })
    and has_same_control(first, second)
    and first.errors.slots == second.errors.slots
    and first.errors.has_lost == second.errors.has_lost
}

// The record that arrives in a cycle, and what becomes of it.
spec fn logging(event: Event, pc: Counter) -> bank.Logging? {
  if event is :checked(record, logged) { return bank.Logging { record, logged } }
  :copied(told) = event else return none
  record = Record {
    severity: :deferred,
    cause: :load,
    site: try u16.of(pc),
    place: told.from,
    tag: told.tag,
  }

  bank.Logging { record, logged: try told.logged }
}

pub spec fn learns_of_damage(damaged: Machine, healthy: Machine) -> Bool {
  manual.opcode(damaged.words, damaged.pc) is 0x33..=0x36 | 0x38
    and not reads_alike(damaged.errors, healthy.errors)
}

pub spec fn is_twin(damaged: Machine, healthy: Machine) -> Bool {
  agrees_where_clean(damaged.words, healthy.words) and has_same_control(damaged, healthy)
}

pub spec fn differs_only_in_tags(first: Machine, second: Machine) -> Bool {
  agrees_where_clean(first.words, second.words)
    and agrees_where_clean(second.words, first.words)
    and has_same_control(first, second)
    and logs_alike(first.errors, second.errors)
}

pub spec fn has_same_control(first: Machine, second: Machine) -> Bool {
  first.pc == second.pc
    and first.handler == second.handler
    and first.interrupted == second.interrupted
}

pub spec fn looks_alike(first: Event, second: Event) -> Bool {
  if first is :checked(record, _) {
    second is :checked(other, _) and visible(record) == visible(other)
  } else {
    outward(first) == outward(second)
  }
}

// An event, as it looks to someone who can't see poison move.
spec fn outward(event: Event) -> Event {
  if event is :erased(_, _) | :copied(_) { :quiet } else { event }
}
