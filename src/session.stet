// One run of a program, with words damaged at chosen cycles.
part whole_runs

import ./bank { Cause }
import ./decide { Counter, Mistake }
import ./machine { Event, Machine, Program, Setup }
import ./manual
import ./plain_run
import ./storage { Address, Place, Tag, Word, memory_words }

// Cycles count from 0, and damage lands just before its cycle's instruction.
pub type Cycle = Int where it >= 0

pub type Stride = Int where it >= 1

// An observer is shown at least one cycle in this many, so that it gets a turn in a quiet loop.
const max_unseen_cycles = 1 << 16

pub data Damage { address: Address, cycle: Cycle }

pub data Plan {
  damages: List<Damage> = [],  // Each one's tag is its position here.
  max_cycles: Cycle? = none,
  is_traced: Bool = false,  // whether the observer is shown each quiet cycle, as well as the others
}

pub data Step { cycle: Cycle, pc: Counter, fetched: Word?, event: Event }

pub data Landing {
  tag: Tag,
  damage: Damage,
  erased: Tag?,  // the poison that was there before
}

pub type Happening = damaged(Landing) | ran(Step)

pub type Ending = halted | machine_check(Cause, Tag) | crashed(Mistake) | out_of_cycles

pub data Finish { ending: Ending, cycles: Cycle, machine: Machine }

// `observe` may fail, which is the only way to abandon a run.
pub fn run<E>(setup: Setup, plan: Plan, observe: fn(Happening) fails E) -> Finish fails E {
  // It leaves the machine as the plain run does.
  claim if succeeds {
    result.machine == plain_run.after(setup, plan.damages, result.cycles)
  }

  // It ends at the first cycle that ends a program, or else at the limit.
  claim if succeeds {
    every cycle in 0..result.cycles - 1 {
      ending_of(plain_run.event(setup, plan.damages, cycle)) is none
    }
  }

  claim if succeeds {
    result.ending == (last_ending(setup, plan.damages, result.cycles) else :out_of_cycles)
  }

  claim if succeeds { result.cycles <= (plan.max_cycles else Int.max_value()) }
  claim if succeeds and result.ending is :out_of_cycles {
    result.cycles == (plan.max_cycles else Int.max_value())
  }

  stride = if plan.is_traced { 1 } else { max_unseen_cycles }

  // A Run can't be left with only some of a cycle's damage landed, so the observer, which may fail,
  // is told of the landings afterward.
  var landings = List<Landing>()
  var ongoing = Run.start(setup, plan, landing => landings.push(landing))
  loop {
    for landing in landings { observe(:damaged(landing)) }
    landings.clear()
    if ongoing.ending is some(ending) {
      return Finish { ending, cycles: ongoing.cycle, machine: ongoing.machine }
    }

    step = ongoing.advance(stride, landing => landings.push(landing))
    observe(:ran(step))
  }
}

// A run that its caller moves along. Until it ends, the damage of `cycle` has landed, and that
// cycle's instruction is next. A copy can be given more damage, and go its own way.
pub type Run {
  pub readonly machine: Machine,
  pub readonly cycle: Cycle = 0,
  pub readonly limit: Cycle,
  pub readonly pause: Cycle,  // the next damage's cycle, or else the limit
  pub readonly ending: Ending? = none,
  schedule: Schedule,
  pub readonly setup: ProofOnly<Setup>,
}
  // It's where the plain run is, and it ends at the first cycle that ends a program.
  claim @cycle <= @limit
  claim every cycle in 0..@cycle - 1 {
    ending_of(plain_run.event(@setup, @schedule.damages, cycle)) is none
  }

  claim if @ending is some(ending) {
    @machine == plain_run.after(@setup, @schedule.damages, @cycle)
      and ending == (last_ending(@setup, @schedule.damages, @cycle) else :out_of_cycles)
      and (ending is not :out_of_cycles or @cycle == @limit)
  } else {
    @machine == plain_run.during(@setup, @schedule.damages, @cycle)
      and last_ending(@setup, @schedule.damages, @cycle) is none
      and @cycle < @pause <= @limit
      and @schedule.has_landed_before(@cycle + 1)
      and every damage in @schedule.damages { not @cycle < damage.cycle < @pause }
  }

pub spec fn Run.damages(self) -> [Damage] { @schedule.damages }

pub spec fn Run.is_of(self, setup: Setup, damages: [Damage], limit: Int) -> Bool {
  @setup == setup and @damages() == damages and @limit == limit
}

pub fn Run.start(setup: Setup, plan: Plan, on_landing: fn(Landing)) -> Run {
  claim result.is_of(setup, plan.damages, plan.max_cycles else Int.max_value())
  claim result.cycle == 0

  var machine = Machine.new(setup), schedule = Schedule.new(plan.damages)
  limit = plan.max_cycles else Int.max_value()
  pause = if limit == 0 { 0 } else { schedule.land(edit machine, 0, limit, on_landing) }
  ending: Ending? = if limit == 0 { :out_of_cycles } else { none }
  Run { machine, limit, pause, ending, schedule, setup: proof_only(setup) }
}

// Runs up to `stride` cycles, and returns the last. Those before it were quiet, and didn't leave a
// machine that it `stops_at`.
pub inline fn Run.advance(
  edit self,
  stride: Stride,
  on_landing: fn(Landing),
  stops_at: fn(Machine) -> Bool = no_machine,
) -> Step {
  require @ending is none
  claim @is_of(old @setup, (old self).damages(), old @limit)
  claim old @cycle < @cycle <= old @cycle + stride
  claim result.event == plain_run.event(@setup, @damages(), @cycle - 1)
  claim every cycle in (old @cycle)..@cycle - 1 {
    plain_run.event(@setup, @damages(), cycle) is :quiet
  }

  step = run_until_event(
    edit @machine,
    @cycle,
    @cycle + min(stride, @pause - @cycle),
    stops_at,
    @setup,
    proof_only(@schedule.damages),
  )
  @cycle = step.cycle + 1
  if ending_of(step.event) is some(ending) {
    @ending = ending
  } else if @cycle == @limit {
    @ending = :out_of_cycles
  } else if @cycle == @pause {
    @pause = @schedule.land(edit @machine, @cycle, @limit, on_landing)
  } else {
    proof plain_run.nothing_lands(@machine, @schedule.damages, @cycle, 0, @schedule.damages.size)
  }

  step
}

pub fn no_machine(_machine: Machine) -> Bool { false }

// Damages a word now, as if the plan had ended with that damage.
pub fn Run.add_damage(edit self, address: Address) {
  require @ending is none
  claim @is_of(old @setup, (old self).damages() + [Damage { address, cycle: @cycle }], old @limit)
  claim @cycle == old @cycle and @ending is none

  damage = Damage { address, cycle: @cycle }
  proof plain_run.one_more_damage(@setup, @schedule.damages, damage, @cycle)
  _ = @machine.damage(address, Tag(u32(@schedule.damages.size)))
  @schedule.damages.push(damage)
}

type Schedule {
  damages: List<Damage>,
  by_cycle: List<Int>,  // the positions of the planned damages, in the order that they land
  landed: Size = 0,
}
  claim @landed <= @by_cycle.size
  claim every i in 0..@by_cycle.size { 0 <= @by_cycle[i] < @damages.size }
  claim every i in 0..@by_cycle.size {
    every j in i + 1..@by_cycle.size {
      @damages[@by_cycle[i]].cycle < @damages[@by_cycle[j]].cycle
        or (@damages[@by_cycle[i]].cycle == @damages[@by_cycle[j]].cycle
          and @by_cycle[i] < @by_cycle[j])
    }
  }

// Whether just the damages of earlier cycles have landed, and the rest are waiting.
spec fn Schedule.has_landed_before(self, cycle: Int) -> Bool {
  (every i in 0..@by_cycle.size { (i < @landed) == (@damages[@by_cycle[i]].cycle < cycle) })
    and every index in 0..@damages.size { @damages[index].cycle < cycle or @by_cycle.has(index) }
}

fn Schedule.new(damages: [Damage]) -> Schedule {
  claim result.damages == damages and result.has_landed_before(0)

  // The sort is stable, so the damages of one cycle stay in the plan's order.
  by_cycle = List.filled_by(damages.size, index => index).sorted_by(index => damages[index].cycle)
  Schedule { damages, by_cycle }
}

// Lands the cycle's damages. Returns the cycle of the next one, or the limit if that's sooner.
fn Schedule.land(
  edit self,
  edit machine: Machine,
  cycle: Cycle,
  limit: Cycle,
  on_landing: fn(Landing),
) -> Cycle {
  proved require @has_landed_before(cycle) and cycle < limit
  claim @damages == old @damages and @has_landed_before(cycle + 1)
  claim machine == plain_run.landed(old machine, @damages, cycle, @damages.size)
  claim cycle < result <= limit and every damage in @damages { not cycle < damage.cycle < result }

  // The plain run has gone through `passed` of the damages, looking for this cycle's.
  spec var passed = 0
  var pause = limit
  while @by_cycle.get(@landed) is some(index) {
    invariant machine == plain_run.landed(old machine, @damages, cycle, passed)

    // Just the damages of earlier cycles have landed, and those of this one that it has passed.
    invariant every i in 0..@by_cycle.size {
      (i < @landed)
        == (@damages[@by_cycle[i]].cycle < cycle
          or (@damages[@by_cycle[i]].cycle == cycle and @by_cycle[i] < passed))
    }

    damage = @damages[index]
    if damage.cycle > cycle {
      pause = min(damage.cycle, limit)
      break
    }

    proof plain_run.nothing_lands(old machine, @damages, cycle, passed, index)
    spec passed = index + 1
    tag = Tag(u32(index))
    on_landing(Landing { tag, damage, erased: machine.damage(damage.address, tag) })
    @landed += 1
  }

  proof plain_run.nothing_lands(old machine, @damages, cycle, passed, @damages.size)
  pause
}

// This is the hot loop. It returns the first step that isn't quiet or that it's told to stop at,
// or else the last before `pause`. The setup and the damages are only there for the claims, and
// cost nothing.
fn run_until_event(
  edit machine: Machine,
  start: Cycle,
  pause: Cycle,
  stops_at: fn(Machine) -> Bool,
  setup: ProofOnly<Setup>,
  damages: ProofOnly<List<Damage>>,
) -> Step {
  require start < pause
  proved require machine == plain_run.during(setup, damages, start)
  proved require every damage in damages { not start < damage.cycle < pause }
  claim start <= result.cycle < pause
  claim machine == plain_run.after(setup, damages, result.cycle + 1)
  claim result.event == plain_run.event(setup, damages, result.cycle)
  claim every cycle in start..result.cycle { plain_run.event(setup, damages, cycle) is :quiet }

  var cycle = start
  loop {
    invariant start <= cycle < pause and machine == plain_run.during(setup, damages, cycle)

    // The instruction is noted first, since it may overwrite itself.
    pc = machine.pc
    fetched = if pc < memory_words { some(machine.words.get(pc)) } else { none }
    event = machine.step()
    if event is not :quiet or cycle + 1 == pause or stops_at(machine) {
      return Step { cycle, pc, fetched, event }
    }

    cycle += 1
    proof plain_run.nothing_lands(machine, damages, cycle, 0, damages.size)
  }
}

fn ending_of(event: Event) -> Ending? {
  // Only a fatal machine check, a halt or a crash ends a run, and each is told as what it is.
  claim (result is some(:machine_check(_, _)))
    == (event is :checked(record, _) and record.severity == :fatal)
  claim (result == :halted) == (event is :halted)
  claim (result is some(:crashed(_))) == (event is :crashed(_))
  claim result != :out_of_cycles

  match event {
    :halted => :halted
    :crashed(mistake) => :crashed(mistake)
    :checked(record, _) if record.severity == :fatal => :machine_check(record.cause, record.tag)
    :checked(_, _) | :quiet | :printed(_) | :erased(_, _) | :copied(_) => none
  }
}

spec fn last_ending(setup: Setup, damages: [Damage], cycles: Int) -> Ending? {
  if cycles <= 0 { none } else { ending_of(plain_run.event(setup, damages, cycles - 1)) }
}
