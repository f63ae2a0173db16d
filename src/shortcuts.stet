// Why a survey needn't make a run for every word and cycle.
import ./machine { Setup, differs_only_in_tags, looks_alike }
import ./manual
import ./plain_run { after, during, event }
import ./plain_verdicts { summary, verdict }
import ./session { Cycle, Damage }
import ./storage { Address }
import ./verdicts { Standard, Verdict }

// The verdict of a whole run, with one more damage added last.
pub spec fn verdict_with(
  standard: Standard,
  damages: [Damage],
  address: Address,
  cycle: Cycle,
) -> Verdict {
  verdict(standard.setup, damages + [Damage { address, cycle }], standard.limit)
}

// Damage to a word that its cycle's instruction doesn't read might as well land a cycle later, or
// not at all if the instruction overwrites the word.
pub proof fn unread_damage_can_wait(
  standard: Standard,
  damages: [Damage],
  address: Address,
  cycle: Cycle,
) {
  spec setup = standard.setup
  spec now = during(setup, damages, cycle)
  spec is_overwritten = manual.target(now.words, now.pc) == Int(address)

  require cycle < standard.limit and not manual.reads(now.words, now.pc, address)

  claim verdict_with(standard, damages, address, cycle)
    == if is_overwritten {
      verdict(setup, damages, standard.limit)
    } else {
      verdict_with(standard, damages, address, cycle + 1)
    }

  next = cycle + 1
  extra = Damage { address, cycle }
  later = Damage { address, cycle: next }
  first = damages + [extra]
  second = if is_overwritten { damages } else { damages + [later] }
  plain_run.one_more_damage(setup, damages, extra, cycle)
  plain_run.one_more_damage(setup, damages, later, cycle)
  damaged = during(setup, first, cycle)
  prove during(setup, second, cycle) == now
  prove manual.running(damaged.words, damaged.pc) == manual.running(now.words, now.pc)
  machine.unread_poison_decides_nothing(damaged, now)
  plain_run.landing_poisons(after(setup, first, next), first, next, first.size)
  plain_run.landing_poisons(after(setup, second, next), second, next, second.size)
  prove is_overwritten or second[damages.size] == later

  prove differs_only_in_tags(during(setup, first, next), during(setup, second, next))
  stay_alike(setup, first, second, next, standard.limit)
  plain_verdicts.sum_up_alike(setup, first, second, standard.limit)
}

// Damage that's due when the run is over changes nothing.
pub proof fn late_damage_misses(
  standard: Standard,
  damages: [Damage],
  address: Address,
  cycle: Cycle,
) {
  spec setup = standard.setup

  require cycle <= standard.limit
  require cycle == standard.limit or summary(setup, damages, cycle).state is not :running

  claim verdict_with(standard, damages, address, cycle) == verdict(setup, damages, standard.limit)

  extra = Damage { address, cycle }
  plain_run.one_more_damage(setup, damages, extra, cycle)
  plain_verdicts.stays_ended(setup, damages, cycle, standard.limit)
  plain_verdicts.stays_ended(setup, damages + [extra], cycle, standard.limit)
}

// Two runs that differ only in their damages' numbers, and have the same damage to come, go alike.
proof fn stay_alike(setup: Setup, first: [Damage], second: [Damage], from: Int, to: Int) {
  require 0 <= from <= to
  require differs_only_in_tags(during(setup, first, from), during(setup, second, from))
  require every damage in first { damage.cycle <= from or second.has(damage) }
  require every damage in second { damage.cycle <= from or first.has(damage) }
  claim differs_only_in_tags(during(setup, first, to), during(setup, second, to))
  claim every cycle in from..to {
    looks_alike(event(setup, first, cycle), event(setup, second, cycle))
  }

  decreases to

  if to > from {
    stay_alike(setup, first, second, from, to - 1)
    machine.hides_numbers(during(setup, first, to - 1), during(setup, second, to - 1))
    plain_run.landing_poisons(after(setup, first, to), first, to, first.size)
    plain_run.landing_poisons(after(setup, second, to), second, to, second.size)
  }
}
