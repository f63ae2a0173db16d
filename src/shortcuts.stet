// Why a survey needn't make a run for every word and cycle.
import ./machine { Program, differs_only_in_tags, looks_alike }
import ./manual
import ./plain_run { after, during, event }
import ./plain_verdicts { summary, verdict }
import ./session { Cycle, Damage }
import ./storage { Address }
import ./verdicts { Standard, Verdict }

// The verdict of a whole run, with one more damage added last.
pub spec fn verdict_with(
  standard: Standard,
  damages: [Damage],
  address: Address,
  cycle: Cycle,
) -> Verdict {
  verdict(standard.program, damages + [Damage { address, cycle }], standard.limit)
}

// Damage to a word that its cycle's instruction doesn't read might as well land a cycle later, or
// not at all if the instruction overwrites the word.
pub proof fn unread_damage_can_wait(
  standard: Standard,
  damages: [Damage],
  address: Address,
  cycle: Cycle,
) {
  spec program = standard.program
  spec now = during(program, damages, cycle)
  spec is_overwritten = manual.target(now.words, now.pc) == Int(address)

  require cycle < standard.limit and not manual.reads(now.words, now.pc, address)

  claim verdict_with(standard, damages, address, cycle)
    == if is_overwritten {
      verdict(program, damages, standard.limit)
    } else {
      verdict_with(standard, damages, address, cycle + 1)
    }

  next = cycle + 1
  extra = Damage { address, cycle }
  later = Damage { address, cycle: next }
  first = damages + [extra]
  second = if is_overwritten { damages } else { damages + [later] }
  plain_run.one_more_damage(program, damages, extra, cycle)
  plain_run.one_more_damage(program, damages, later, cycle)
  damaged = during(program, first, cycle)
  prove during(program, second, cycle) == now
  prove manual.running(damaged.words, damaged.pc) == manual.running(now.words, now.pc)
  machine.unread_poison_decides_nothing(damaged, now)
  plain_run.landing_poisons(after(program, first, next), first, next, first.size)
  plain_run.landing_poisons(after(program, second, next), second, next, second.size)
  prove is_overwritten or second[damages.size] == later
  prove every index in 0..damages.size {
    first[index] == damages[index] and second[index] == damages[index]
  }

  prove differs_only_in_tags(during(program, first, next), during(program, second, next))
  stay_alike(program, first, second, next, standard.limit)
  plain_verdicts.sum_up_alike(program, first, second, standard.limit)
}

// Damage that's due when the run is over changes nothing.
pub proof fn late_damage_misses(
  standard: Standard,
  damages: [Damage],
  address: Address,
  cycle: Cycle,
) {
  spec program = standard.program

  require cycle <= standard.limit
  require cycle == standard.limit or summary(program, damages, cycle).state is not :running

  claim verdict_with(standard, damages, address, cycle) == verdict(program, damages, standard.limit)

  extra = Damage { address, cycle }
  plain_run.one_more_damage(program, damages, extra, cycle)
  plain_verdicts.stays_ended(program, damages, cycle, standard.limit)
  plain_verdicts.stays_ended(program, damages + [extra], cycle, standard.limit)
}

// Two runs that differ only in their damages' numbers, and have the same damage to come, go alike.
proof fn stay_alike(program: Program, first: [Damage], second: [Damage], from: Int, to: Int) {
  require 0 <= from <= to
  require differs_only_in_tags(during(program, first, from), during(program, second, from))
  require every damage in first { damage.cycle <= from or second.has(damage) }
  require every damage in second { damage.cycle <= from or first.has(damage) }
  claim differs_only_in_tags(during(program, first, to), during(program, second, to))
  claim every cycle in from..to {
    looks_alike(event(program, first, cycle), event(program, second, cycle))
  }

  decreases to

  if to > from {
    stay_alike(program, first, second, from, to - 1)
    machine.hides_numbers(during(program, first, to - 1), during(program, second, to - 1))
    plain_run.landing_poisons(after(program, first, to), first, to, first.size)
    plain_run.landing_poisons(after(program, second, to), second, to, second.size)
  }
}
