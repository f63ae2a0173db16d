// Rules that compare two whole runs of one program. Nothing calls these functions.
part of session

// The harm: damage that the program never reads stops it, or changes it. If each damage that
// `fewer` lacks is overwritten before it's read, or else is never read, the two runs go alike,
// cycle for cycle.
pub fn unread_damage_changes_nothing(
  setup: Setup,
  plan: Plan,
  fewer: List<Damage>,
) -> ProofOnly<Bool> {
  proved require every damage in fewer { plan.damages.has(damage) }
  claim result

  damaged = run(setup, plan, _ => {})
  spared = run(setup, Plan { ..plan, damages: fewer }, _ => {})
  spec is_harmless = only_adds_unread(setup, plan.damages, fewer, damaged.cycles)
  prove if is_harmless {
    every cycle in 0..damaged.cycles { goes_alike(setup, plan.damages, fewer, cycle) }
  } by {
    stays_alike(setup, plan.damages, fewer, damaged.cycles, damaged.cycles)
  }

  proof_only(
    not is_harmless
      or (damaged.cycles == spared.cycles
        and ends_alike(damaged.ending, spared.ending)
        and every cycle in 0..damaged.cycles { goes_alike(setup, plan.damages, fewer, cycle) })
  )
}

// The harm: a machine check stops a program although nothing read any damage.
pub fn unread_damage_raises_no_check(setup: Setup, plan: Plan) -> ProofOnly<Bool> {
  claim result

  finish = run(setup, plan, _ => {})
  spec is_harmless = only_adds_unread(setup, plan.damages, [], finish.cycles)
  prove if is_harmless {
    every cycle in 0..finish.cycles {
      plain_run.event(setup, plan.damages, cycle) is not :checked(_, _)
    }
  } by {
    stays_alike(setup, plan.damages, [], finish.cycles, finish.cycles)
    stays_clean(setup, finish.cycles)
  }

  proof_only(
    not is_harmless
      or (finish.ending is not :machine_check(_, _) and every cycle in 0..finish.cycles {
        plain_run.event(setup, plan.damages, cycle) is not :checked(_, _)
      })
  )
}

// The harm: damage silently changes what a program prints, or where it goes. For as long as the
// program is told of no damage, each cycle goes as it does in the undamaged run.
pub proof fn silent_damage_changes_nothing(setup: Setup, damages: [Damage], cycles: Int) {
  require cycles >= 0
  require every cycle in 0..cycles { not is_told(setup, damages, cycle) }
  claim every cycle in 0..cycles { goes_alike(setup, damages, [], cycle) }
  claim machine.is_twin(plain_run.after(setup, damages, cycles), plain_run.after(setup, [], cycles))
  decreases cycles

  if cycles > 0 {
    last = cycles - 1
    silent_damage_changes_nothing(setup, damages, last)
    plain_run.landing_poisons(plain_run.after(setup, damages, last), damages, last, damages.size)
    machine.keeps_step(plain_run.during(setup, damages, last), plain_run.during(setup, [], last))
  }
}

// The harm: `keep_newest` changes a run before a record has arrived while the slots are full.
pub proof fn policy_changes_nothing_until_overflow(
  program: Program,
  damages: [Damage],
  cycles: Int,
) {
  spec usual = Setup { program, policy: :keep_gravest }
  spec newest = Setup { program, policy: :keep_newest }

  require cycles >= 0
  require every cycle in 0..cycles {
    not machine.overflows(plain_run.during(usual, damages, cycle))
  }

  claim every cycle in 0..cycles {
    plain_run.event(usual, damages, cycle) == plain_run.event(newest, damages, cycle)
  }

  claim machine.differs_only_in_policy(
    plain_run.after(usual, damages, cycles),
    plain_run.after(newest, damages, cycles),
  )

  decreases cycles

  if cycles > 0 {
    last = cycles - 1
    policy_changes_nothing_until_overflow(program, damages, last)
    lands_alike(
      plain_run.after(usual, damages, last),
      plain_run.after(newest, damages, last),
      damages,
      last,
      damages.size,
    )
    machine.policy_waits_for_overflow(
      plain_run.during(usual, damages, last),
      plain_run.during(newest, damages, last),
    )
  }
}

proof fn lands_alike(first: Machine, second: Machine, damages: [Damage], cycle: Int, count: Int) {
  require machine.differs_only_in_policy(first, second)
  claim machine.differs_only_in_policy(
    plain_run.landed(first, damages, cycle, count),
    plain_run.landed(second, damages, cycle, count),
  )
  decreases count

  if count > 0 { lands_alike(first, second, damages, cycle, count - 1) }
}

// A program is told of damage by a machine check, or by reading error registers that differ from
// the undamaged run's.
spec fn is_told(setup: Setup, damages: [Damage], cycle: Int) -> Bool {
  plain_run.event(setup, damages, cycle) is :checked(_, _)
    or machine.learns_of_damage(
      plain_run.during(setup, damages, cycle),
      plain_run.during(setup, [], cycle),
    )
}

// Poison comes from nowhere but damage.
proof fn stays_clean(setup: Setup, cycles: Int) {
  require cycles >= 0
  claim every place: Place {
    plain_run.after(setup, [], cycles).words.get(place) is :clean(_)
  }

  claim every cycle in 0..cycles { plain_run.event(setup, [], cycle) is not :checked(_, _) }
  decreases cycles

  if cycles > 0 { stays_clean(setup, cycles - 1) }
}

spec fn only_adds_unread(setup: Setup, damages: [Damage], fewer: [Damage], end: Int) -> Bool {
  every damage in damages {
    fewer.has(damage) or goes_unread(setup, damages, damage.address, damage.cycle, end)
  }
}

// Whether the word is overwritten, or the run reaches `end`, before any instruction reads the word.
spec fn goes_unread(setup: Setup, damages: [Damage], place: Place, cycle: Int, end: Int) -> Bool {
  decreases end - cycle

  if cycle >= end { return true }
  now = plain_run.during(setup, damages, cycle)
  if manual.reads(now.words, now.pc, place) { return false }
  manual.target(now.words, now.pc) == place or goes_unread(setup, damages, place, cycle + 1, end)
}

spec fn goes_alike(setup: Setup, damages: [Damage], others: [Damage], cycle: Int) -> Bool {
  machine.looks_alike(plain_run.event(setup, damages, cycle), plain_run.event(setup, others, cycle))
}

// The two lists number their damages differently.
spec fn ends_alike(first: Ending, second: Ending) -> Bool {
  if first is :machine_check(cause, _) {
    second is :machine_check(other, _) and cause == other
  } else {
    first == second
  }
}

spec fn differs_in_unread(
  setup: Setup,
  damages: [Damage],
  damaged: Machine,
  spared: Machine,
  cycle: Int,
  end: Int,
) -> Bool {
  machine.has_same_control(damaged, spared)
    and bank.logs_alike(damaged.errors, spared.errors)
    and every place: Place {
      decide.holds_alike(damaged.words, spared.words, place)
        or (damaged.words.get(place) is :poison(_)
          and goes_unread(setup, damages, place, cycle, end))
    }
}

proof fn stays_alike(setup: Setup, damages: [Damage], fewer: [Damage], cycles: Int, end: Int) {
  require 0 <= cycles <= end
  require every damage in fewer { damages.has(damage) }
  require only_adds_unread(setup, damages, fewer, end)
  claim differs_in_unread(
    setup,
    damages,
    plain_run.after(setup, damages, cycles),
    plain_run.after(setup, fewer, cycles),
    cycles,
    end,
  )
  claim every cycle in 0..cycles { goes_alike(setup, damages, fewer, cycle) }
  decreases cycles

  if cycles > 0 {
    last = cycles - 1
    stays_alike(setup, damages, fewer, last, end)
    damaged = plain_run.during(setup, damages, last)
    spared = plain_run.during(setup, fewer, last)
    plain_run.landing_poisons(plain_run.after(setup, damages, last), damages, last, damages.size)
    plain_run.landing_poisons(plain_run.after(setup, fewer, last), fewer, last, fewer.size)
    prove differs_in_unread(setup, damages, damaged, spared, last, end)
    machine.unread_poison_decides_nothing(damaged, spared)
  }
}
