// Judges a run against the undamaged run of the same program.
import ./machine { Machine, Setup }
import ./plain_run
import ./plain_verdicts { State, Summary, summary }
import ./session { Cycle, Damage, Finish, Plan, Run, Stride }
import ./snapshot { Snapshot }
import ./storage { Address }

// These give the limits when the user doesn't.
const undamaged_limit = 1_000_000
const slowdown_allowed = 10
const extra_cycles_allowed = 1000

// A trial looks for a repeat in rounds. `Trial.run_until_repeat` says how, and why that's enough.
const first_round_cycles = 1024
const round_growth = 4

pub type Verdict =
  | unnoticed  // It halted with the same output, and had no machine check.
  | recovered  // It halted with the same output, after a machine check.
  | wrong      // It halted with other output.
  | fatal      // It ended in a fatal machine check.
  | crashed
  | hung  // It reached the cycle limit.

// The first place where two outputs differ, counting from 0. One of them may have ended there.
pub data Difference { position: Size, printed: u32?, expected: u32? }

// Only a wrong run has a difference.
pub data Judgement { verdict: Verdict, difference: Difference? = none }

// What a program's runs are judged against.
pub type Standard {
  pub readonly setup: Setup,
  pub readonly output: List<u32>,  // what the undamaged run prints
  pub readonly limit: Cycle,       // for each judged run
}
  claim summary(@setup, [], @limit).state is :halted
  claim summary(@setup, [], @limit).output == @output

// There's no standard, since this is how the undamaged run ended.
pub data DidNotHalt { finish: Finish }

pub fn Standard.new(setup: Setup, max_cycles: Cycle?) -> Standard fails DidNotHalt {
  spec undamaged = summary(setup, [], max_cycles else 1_000_000)
  claim succeeds == (undamaged.state is :halted)
  claim if succeeds {
    result.setup == setup and result.limit == (max_cycles else (10 * undamaged.cycles + 1000))
  }

  var run = Run.start(setup, Plan { max_cycles: max_cycles else undamaged_limit }, _ => {})
  var output = List<u32>()
  while run.ending is none {
    invariant run.is_of(setup, [], max_cycles else undamaged_limit)
    invariant is_summed_up(run) and summary_of(run).output == output

    spec start = run.cycle
    if run.advance(Int.max_value(), _ => {}).event is :printed(value) { output.push(value) }
    proof plain_verdicts.quiet_cycles(setup, [], start, run.cycle - 1)
  }

  proof plain_verdicts.stays_ended(setup, [], run.cycle, run.limit)
  if run.ending is some(ending) and ending is not :halted {
    fail DidNotHalt { finish: Finish { ending, cycles: run.cycle, machine: run.machine } }
  }

  limit = max_cycles else (slowdown_allowed * run.cycle + extra_cycles_allowed)
  proof plain_verdicts.stays_ended(setup, [], run.cycle, limit)
  Standard { setup, output, limit }
}

pub fn Standard.judge(self, damages: [Damage]) -> Judgement {
  spec run = summary(@setup, damages, @limit)
  claim result.verdict == plain_verdicts.verdict(@setup, damages, @limit)

  // The harm: a run is said to have survived, though it stopped short or printed something else.
  claim if result.verdict is :unnoticed | :recovered {
    run.state is :halted and run.output == summary(@setup, [], @limit).output
  }

  claim (result.difference is not none) == (result.verdict is :wrong)
  claim if result.difference is some(first) { is_first_difference(first, run.output, @output) }

  Trial.start(self, damages).finish(self)
}

// A run that's being judged. It checks its output as it goes, so that a copy needn't carry any.
pub type Trial {
  pub readonly run: Run,
  printed: Size = 0,
  difference: Difference? = none,
  had_check: Bool = false,
}
  claim is_summed_up(@run)
  claim @printed == summary_of(@run).output.size and @had_check == summary_of(@run).had_check

// Whether it's that run of the standard's setup, and has checked all of its output so far.
pub spec fn Trial.is_of(self, standard: Standard, damages: [Damage]) -> Bool {
  output = summary_of(@run).output
  @run.is_of(standard.setup, damages, standard.limit)
    and if @difference is some(first) {
      first.position < output.size and is_first_difference(first, output, standard.output)
    } else {
      agree_before(output.size, output, standard.output)
    }
}

pub fn Trial.start(standard: Standard, damages: [Damage]) -> Trial {
  claim result.is_of(standard, damages) and result.run.cycle == 0

  Trial { run: Run.start(standard.setup, Plan { damages, max_cycles: standard.limit }, _ => {}) }
}

pub fn Trial.advance(
  edit self,
  standard: Standard,
  stride: Stride,
  stops_at: fn(Machine) -> Bool = session.no_machine,
) {
  proved require @is_of(standard, @run.damages()) and @run.ending is none
  claim @is_of(standard, (old @run).damages())
  claim old @run.cycle < @run.cycle <= old @run.cycle + stride

  event = @run.advance(stride, _ => {}, stops_at).event
  proof plain_verdicts.quiet_cycles(standard.setup, @run.damages(), old @run.cycle, @run.cycle - 1)
  if event is :checked(_, _) { @had_check = true }
  if event is :printed(value) {
    expected = standard.output.get(@printed)
    if @difference is none and expected != value {
      @difference = Difference { position: @printed, printed: value, expected }
    }

    @printed += 1
  }
}

pub fn Trial.add_damage(edit self, address: Address) {
  spec extra = Damage { address, cycle: old @run.cycle }
  proved require @run.ending is none
  claim @run.is_of(old @run.setup, (old @run).damages() + [extra], old @run.limit)
  claim summary_of(@run) == summary_of(old @run) and @difference == old @difference

  proof plain_run.one_more_damage(@run.setup, @run.damages(), extra, @run.cycle)
  @run.add_damage(address)
}

pub fn Trial.finish(take self, standard: Standard) -> Judgement {
  spec damages = (old self).run.damages()
  proved require @is_of(standard, @run.damages())
  claim result.verdict == plain_verdicts.verdict(standard.setup, damages, standard.limit)
  claim (result.difference is not none) == (result.verdict is :wrong)
  claim if result.difference is some(first) {
    is_first_difference(
      first,
      summary(standard.setup, damages, standard.limit).output,
      standard.output,
    )
  }

  var trial = self
  if trial.run_until_repeat(standard) { return Judgement { verdict: :hung } }

  proof plain_verdicts.stays_ended(standard.setup, damages, trial.run.cycle, standard.limit)
  match trial.run.ending else panic("a run that isn't seen to repeat is run to its end") {
    :halted => trial.judge_output(standard)
    :machine_check(_, _) => Judgement { verdict: :fatal }
    :crashed(_) => Judgement { verdict: :crashed }
    :out_of_cycles => Judgement { verdict: :hung }
  }
}

// Runs to the end, or else returns true as soon as the whole machine is seen to repeat.
//
// Each round is four times as long as the last, and spends its first quarter on a look for a
// repeat. A look takes a snapshot, which costs thousands of cycles' time, and slows the cycles that
// it watches. So the first round has none, and most trials end within it.
//
// Every repeat is found, unless the limit comes first. With no damage to come, a machine that has
// repeated once goes around the same lap for ever. The looks begin ever later and last ever longer,
// so one of them begins on that lap and lasts for the whole of it, and then meets its own snapshot.
fn Trial.run_until_repeat(edit self, standard: Standard) -> Bool {
  spec damages = (old @run).damages()
  proved require @is_of(standard, @run.damages())
  claim @is_of(standard, damages)
  claim if result {
    summary(standard.setup, damages, standard.limit).state is :running
  } else {
    @run.ending is not none
  }

  var round_cycles = first_round_cycles, round_end = @run.cycle + first_round_cycles
  loop {
    @run_to(standard, round_end)
    if @run.ending is not none { return false }

    round_cycles *= round_growth
    round_end += round_cycles
    if @look_for_repeat(standard, @run.cycle + round_cycles / round_growth) { return true }
  }
}

// Runs until that cycle is next, or the run ends.
fn Trial.run_to(edit self, standard: Standard, end: Int) {
  spec damages = (old @run).damages()
  proved require @is_of(standard, @run.damages())
  claim @is_of(standard, damages)

  while @run.ending is none and @run.cycle < end { @advance(standard, end - @run.cycle) }
}

// Runs as `run_to` does, but stops and returns true if the machine comes back to how it is now.
fn Trial.look_for_repeat(edit self, standard: Standard, end: Int) -> Bool {
  spec damages = (old @run).damages()
  proved require @is_of(standard, @run.damages()) and @run.ending is none
  claim @is_of(standard, damages)
  claim if result {
    summary(standard.setup, damages, standard.limit).state is :running
  }

  // Damage that's still to come could end any loop, so a repeat would show nothing.
  if @run.pause < @run.limit { return false }

  spec start = @run.cycle
  var earlier = Snapshot.new(@run.machine)
  while @run.cycle < end {
    invariant @is_of(standard, damages) and @run.ending is none and @run.cycle >= start

    @advance(standard, end - @run.cycle, now => earlier.may_match(now))
    if @run.ending is not none { return false }
    if earlier.matches(@run.machine) {
      proof plain_verdicts.repeats(standard.setup, damages, start, @run.cycle, @run.limit)
      return true
    }
  }

  false
}

fn Trial.judge_output(self, standard: Standard) -> Judgement {
  missing = standard.output.get(@printed)
    .map(expected => Difference { position: @printed, printed: none, expected })
  if (@difference else missing) is some(difference) {
    return Judgement { verdict: :wrong, difference }
  }

  Judgement { verdict: if @had_check { :recovered } else { :unnoticed } }
}

spec fn summary_of(run: Run) -> Summary { summary(run.setup, run.damages(), run.cycle) }

// Whether the run's summary ends when and as the run does.
pub spec fn is_summed_up(run: Run) -> Bool {
  state: State = match run.ending {
    none | some(:out_of_cycles) => :running
    some(:halted) => :halted
    some(:machine_check(_, _)) => :fatal
    some(:crashed(_)) => :crashed
  }

  summary_of(run).state == state and summary_of(run).cycles == run.cycle
}

spec fn is_first_difference(first: Difference, output: [u32], expected: [u32]) -> Bool {
  agree_before(first.position, output, expected)
    and first.printed == output.get(first.position)
    and first.expected == expected.get(first.position)
    and first.printed != first.expected
}

spec fn agree_before(end: Int, output: [u32], expected: [u32]) -> Bool {
  end <= output.size and end <= expected.size and every at in 0..end { output[at] == expected[at] }
}
