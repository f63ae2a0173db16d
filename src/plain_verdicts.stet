// Verdicts as the claims see them: from a whole plain run, with all of its output and no shortcuts.
import ./machine { Event, Program }
import ./plain_run
import ./session { Damage }
import ./verdicts { Verdict }

pub type State = running | halted | fatal | crashed

pub spec data Summary { state: State, cycles: Int, output: [u32], had_check: Bool }

// What a run has come to, if it's allowed that many cycles.
pub spec fn summary(program: Program, damages: [Damage], limit: Int) -> Summary {
  claim if result.state is :running and limit >= 0 { result.cycles == limit }
  decreases limit

  if limit <= 0 {
    return Summary { state: :running, cycles: 0, output: [], had_check: false }
  }

  earlier = summary(program, damages, limit - 1)
  if earlier.state is not :running { return earlier }
  event = plain_run.event(program, damages, limit - 1)
  Summary {
    state: state_after(event),
    cycles: limit,
    output: if event is :printed(value) { earlier.output + [value] } else { earlier.output },
    had_check: earlier.had_check or event is :checked(_, _),
  }
}

spec fn state_after(event: Event) -> State {
  match event {
    :halted => :halted
    :crashed(_) => :crashed
    :checked(record, _) if record.severity == :fatal => :fatal
    else => :running
  }
}

// The README's table of verdicts.
pub spec fn verdict(program: Program, damages: [Damage], limit: Int) -> Verdict {
  run = summary(program, damages, limit)
  match run.state {
    :halted if run.output != summary(program, [], limit).output => :wrong
    :halted => if run.had_check { :recovered } else { :unnoticed }
    :fatal => :fatal
    :crashed => :crashed
    :running => :hung
  }
}

pub proof fn stays_ended(program: Program, damages: [Damage], from: Int, to: Int) {
  require 0 <= from <= to
  claim summary(program, damages, from).state is :running
    or summary(program, damages, to) == summary(program, damages, from)
  decreases to

  if to > from { stays_ended(program, damages, from, to - 1) }
}

pub proof fn quiet_cycles(program: Program, damages: [Damage], from: Int, to: Int) {
  require 0 <= from <= to and summary(program, damages, from).state is :running
  require every cycle in from..to { plain_run.event(program, damages, cycle) is :quiet }
  claim summary(program, damages, to) == Summary { ..summary(program, damages, from), cycles: to }
  decreases to

  if to > from { quiet_cycles(program, damages, from, to - 1) }
}

// A machine that's just as it was, with no damage in between or to come, goes around for ever.
pub proof fn repeats(program: Program, damages: [Damage], first: Int, again: Int, limit: Int) {
  require 0 <= first < again <= limit and summary(program, damages, again).state is :running
  require plain_run.during(program, damages, first) == plain_run.during(program, damages, again)
  require every damage in damages { not first < damage.cycle < limit }

  spec period = again - first
  claim summary(program, damages, limit).state is :running
  claim limit == again
    or plain_run.after(program, damages, limit) == plain_run.after(program, damages, limit - period)

  decreases limit

  if limit > again {
    last = limit - 1
    repeats(program, damages, first, again, last)
    stays_ended(program, damages, limit - period, last)
    if last > again {
      before = plain_run.after(program, damages, last)
      plain_run.nothing_lands(before, damages, last, 0, damages.size)
      plain_run.nothing_lands(before, damages, last - period, 0, damages.size)
    }
  }
}

pub proof fn sum_up_alike(program: Program, damages: [Damage], others: [Damage], limit: Int) {
  require every cycle in 0..limit {
    machine.looks_alike(
      plain_run.event(program, damages, cycle),
      plain_run.event(program, others, cycle),
    )
  }

  claim summary(program, damages, limit) == summary(program, others, limit)
  decreases limit

  if limit > 0 { sum_up_alike(program, damages, others, limit - 1) }
}
