// Verdicts as the claims see them: from a whole plain run, with all of its output and no shortcuts.
import ./machine { Event, Setup }
import ./plain_run
import ./session { Damage }
import ./verdicts { Verdict }

pub type State = running | halted | fatal | crashed

pub spec data Summary { state: State, cycles: Int, output: [u32], had_check: Bool }

// What a run has come to, if it's allowed that many cycles.
pub spec fn summary(setup: Setup, damages: [Damage], limit: Int) -> Summary {
  claim if result.state is :running and limit >= 0 { result.cycles == limit }
  decreases limit

  if limit <= 0 {
    return Summary { state: :running, cycles: 0, output: [], had_check: false }
  }

  earlier = summary(setup, damages, limit - 1)
  if earlier.state is not :running { return earlier }
  event = plain_run.event(setup, damages, limit - 1)
  Summary {
    state: state_after(event),
    cycles: limit,
    output: if event is :printed(value) { earlier.output + [value] } else { earlier.output },
    had_check: earlier.had_check or event is :checked(_, _),
  }
}

spec fn state_after(event: Event) -> State {
  match event {
    :halted => :halted
    :crashed(_) => :crashed
    :checked(record, _) if record.severity == :fatal => :fatal
    else => :running
  }
}

// The README's table of verdicts.
pub spec fn verdict(setup: Setup, damages: [Damage], limit: Int) -> Verdict {
  run = summary(setup, damages, limit)
  match run.state {
    :halted if run.output != summary(setup, [], limit).output => :wrong
    :halted => if run.had_check { :recovered } else { :unnoticed }
    :fatal => :fatal
    :crashed => :crashed
    :running => :hung
  }
}

pub proof fn stays_ended(setup: Setup, damages: [Damage], from: Int, to: Int) {
  require 0 <= from <= to
  claim summary(setup, damages, from).state is :running
    or summary(setup, damages, to) == summary(setup, damages, from)
  decreases to

  if to > from { stays_ended(setup, damages, from, to - 1) }
}

pub proof fn quiet_cycles(setup: Setup, damages: [Damage], from: Int, to: Int) {
  require 0 <= from <= to and summary(setup, damages, from).state is :running
  require every cycle in from..to { plain_run.event(setup, damages, cycle) is :quiet }
  claim summary(setup, damages, to) == Summary { ..summary(setup, damages, from), cycles: to }
  decreases to

  if to > from { quiet_cycles(setup, damages, from, to - 1) }
}

// A machine that's just as it was, with no damage in between or to come, goes around for ever.
pub proof fn repeats(setup: Setup, damages: [Damage], first: Int, again: Int, limit: Int) {
  require 0 <= first < again <= limit and summary(setup, damages, again).state is :running
  require plain_run.during(setup, damages, first) == plain_run.during(setup, damages, again)
  require every damage in damages { not first < damage.cycle < limit }

  spec period = again - first
  claim summary(setup, damages, limit).state is :running
  claim limit == again
    or plain_run.after(setup, damages, limit) == plain_run.after(setup, damages, limit - period)

  decreases limit

  if limit > again {
    last = limit - 1
    repeats(setup, damages, first, again, last)
    stays_ended(setup, damages, limit - period, last)
    if last > again {
      before = plain_run.after(setup, damages, last)
      plain_run.nothing_lands(before, damages, last, 0, damages.size)
      plain_run.nothing_lands(before, damages, last - period, 0, damages.size)
    }
  }
}

pub proof fn sum_up_alike(setup: Setup, damages: [Damage], others: [Damage], limit: Int) {
  require every cycle in 0..limit {
    machine.looks_alike(
      plain_run.event(setup, damages, cycle),
      plain_run.event(setup, others, cycle),
    )
  }

  claim summary(setup, damages, limit) == summary(setup, others, limit)
  decreases limit

  if limit > 0 { sum_up_alike(setup, damages, others, limit - 1) }
}
