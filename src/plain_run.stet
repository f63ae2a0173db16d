// A run as the claims see it: one cycle at a time, with no sorting, no hot loop and no end.
import ./machine { Event, Machine, Setup }
import ./session { Damage }
import ./storage { Place, Tag }

// The machine after that many cycles.
pub spec fn after(setup: Setup, damages: [Damage], cycles: Int) -> Machine {
  decreases cycles

  if cycles <= 0 { return Machine.new(setup) }
  machine.stepped(
    landed(after(setup, damages, cycles - 1), damages, cycles - 1, damages.size)
  ).machine
}

// The machine that a cycle's instruction meets, once that cycle's damage has landed.
pub spec fn during(setup: Setup, damages: [Damage], cycle: Int) -> Machine {
  landed(after(setup, damages, cycle), damages, cycle, damages.size)
}

pub spec fn event(setup: Setup, damages: [Damage], cycle: Int) -> Event {
  machine.stepped(during(setup, damages, cycle)).event
}

// Lands those of the first `count` damages that are due in the cycle, in order.
pub spec fn landed(before: Machine, damages: [Damage], cycle: Int, count: Int) -> Machine {
  decreases count

  if count <= 0 or count > damages.size { return before }
  earlier = landed(before, damages, cycle, count - 1)
  damage = damages[count - 1]
  if damage.cycle != cycle { return earlier }
  machine.with_damage(earlier, damage.address, Tag(u32((count - 1) % 0x1_0000_0000)))
}

pub proof fn nothing_lands(before: Machine, damages: [Damage], cycle: Int, from: Int, to: Int) {
  require 0 <= from <= to <= damages.size
  require every index in from..to { damages[index].cycle != cycle }
  claim landed(before, damages, cycle, to) == landed(before, damages, cycle, from)
}

// A cycle's damage poisons the words that it names, and changes nothing else.
pub proof fn landing_poisons(before: Machine, damages: [Damage], cycle: Int, count: Int) {
  require 0 <= count <= damages.size

  spec now = landed(before, damages, cycle, count)
  claim machine.has_same_control(now, before) and now.errors == before.errors
  claim every place: Place {
    if any index in 0..count {
      damages[index].address == place and damages[index].cycle == cycle
    } {
      now.words.get(place) is :poison(_)
    } else {
      now.words.get(place) == before.words.get(place)
    }
  }

  decreases count

  if count > 0 { landing_poisons(before, damages, cycle, count - 1) }
}

// One more damage at the end of the list changes nothing before its cycle, and lands last in it.
pub proof fn one_more_damage(setup: Setup, damages: [Damage], extra: Damage, cycle: Int) {
  require 0 <= cycle <= extra.cycle

  spec more = damages + [extra]
  spec usual = during(setup, damages, cycle)
  claim every earlier in 0..cycle {
    event(setup, more, earlier) == event(setup, damages, earlier)
  }

  claim during(setup, more, cycle)
    == if cycle < extra.cycle {
      usual
    } else {
      machine.with_damage(usual, extra.address, Tag(u32(damages.size % 0x1_0000_0000)))
    }

  decreases cycle

  if cycle > 0 { one_more_damage(setup, damages, extra, cycle - 1) }
}
