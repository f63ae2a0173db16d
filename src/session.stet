// One run of a program, with words damaged at chosen cycles.
import ./bank { Cause }
import ./decide { Counter, Mistake }
import ./machine { Event, Machine, Program }
import ./storage { Address, Tag, Word, memory_words }

// Cycles count from 0, and damage lands just before its cycle's instruction.
pub type Cycle = Int where it >= 0

pub data Damage { address: Address, cycle: Cycle }

pub data Plan {
  damages: List<Damage> = [],  // Each one's tag is its position here.
  max_cycles: Cycle? = none,
  shows_quiet_cycles: Bool = false,
}

pub data Step { cycle: Cycle, pc: Counter, fetched: Word?, event: Event }

pub type Happening = damaged(Tag, Damage, erased: Tag?) | ran(Step)

pub type Ending = halted | machine_check(Cause, Tag) | crashed(Mistake) | out_of_cycles

pub data Finish { ending: Ending, cycles: Cycle, machine: Machine }

pub fn run(program: Program, plan: Plan, observe: fn(Happening)) -> Finish {
  var machine = Machine.new(program), cycle: Cycle = 0
  limit = plan.max_cycles else Int.max_value()
  by_cycle =
    List.filled_by(plan.damages.size, index => index).sorted_by(index => plan.damages[index].cycle)
  var landed = 0
  while cycle < limit {
    var pause = limit
    while by_cycle.get(landed) is some(index) {
      damage = plan.damages[index]
      if damage.cycle > cycle {
        pause = min(damage.cycle, limit)
        break
      }

      tag = Tag(u32(index))
      observe(:damaged(tag, damage, machine.damage(damage.address, tag)))
      landed += 1
    }

    step =
      run_until_event(edit machine, cycle, if plan.shows_quiet_cycles { cycle + 1 } else { pause })
    cycle = step.cycle + 1
    if plan.shows_quiet_cycles or step.event is not :quiet { observe(:ran(step)) }
    if ending_of(step.event) is some(ending) { return Finish { ending, cycles: cycle, machine } }
  }

  Finish { ending: :out_of_cycles, cycles: cycle, machine }
}

// This is the hot loop. It returns the first step that isn't quiet, or else the last before
// `pause`.
fn run_until_event(edit machine: Machine, start: Cycle, pause: Cycle) -> Step {
  require start < pause

  var cycle = start
  loop {
    // The instruction is noted first, since it may overwrite itself.
    pc = machine.pc
    fetched = if pc < memory_words { some(machine.words.get(pc)) } else { none }
    event = machine.step()
    if event is not :quiet or cycle + 1 == pause { return Step { cycle, pc, fetched, event } }
    cycle += 1
  }
}

fn ending_of(event: Event) -> Ending? {
  match event {
    :halted => :halted
    :crashed(mistake) => :crashed(mistake)
    :checked(record, _) if record.severity == :fatal => :machine_check(record.cause, record.tag)
    :checked(_, _) | :quiet | :printed(_) | :erased(_, _) | :copied(_) => none
  }
}
