// Judges a run against the undamaged run of the same program.
import ./machine { Program }
import ./session { Cycle, Damage, Finish, Plan, Run, Stride }
import ./storage { Address }

// These give the limits when the user doesn't.
const undamaged_limit = 1_000_000
const slowdown_allowed = 10
const extra_cycles_allowed = 1000

// Looking for an endless loop takes a copy of the machine, which costs thousands of cycles' time.
// So a trial runs this long before its first look, and four times as long before each later one.
const first_look_after = 1024

pub type Verdict =
  | unnoticed  // It halted with the same output, and had no machine check.
  | recovered  // It halted with the same output, after a machine check.
  | wrong      // It halted with other output.
  | fatal      // It ended in a fatal machine check.
  | crashed
  | hung  // It reached the cycle limit.

// The first place where two outputs differ, counting from 0. One of them may have ended there.
pub data Difference { position: Size, printed: u32?, expected: u32? }

// Only a wrong run has a difference.
pub data Judgement { verdict: Verdict, difference: Difference? = none }

// What a program's runs are judged against.
pub type Standard {
  pub readonly program: Program,
  pub readonly output: List<u32>,  // what the undamaged run prints
  pub readonly limit: Cycle,       // for each judged run
}

// There's no standard, since this is how the undamaged run ended.
pub data DidNotHalt { finish: Finish }

pub fn Standard.new(program: Program, max_cycles: Cycle?) -> Standard fails DidNotHalt {
  var run = Run.start(program, Plan { max_cycles: max_cycles else undamaged_limit }, _ => {})
  var output = List<u32>()
  while run.ending is none {
    if run.advance(Int.max_value(), _ => {}).event is :printed(value) { output.push(value) }
  }

  if run.ending is some(ending) and ending is not :halted {
    fail DidNotHalt { finish: Finish { ending, cycles: run.cycle, machine: run.machine } }
  }

  limit = max_cycles else (slowdown_allowed * run.cycle + extra_cycles_allowed)
  Standard { program, output, limit }
}

pub fn Standard.judge(self, damages: [Damage]) -> Judgement {
  Trial.start(self, damages).finish(self)
}

// A run that's being judged. It checks its output as it goes, so that a copy needn't carry any.
pub type Trial {
  pub readonly run: Run,
  printed: Size = 0,
  difference: Difference? = none,
  had_check: Bool = false,
}

pub fn Trial.start(standard: Standard, damages: [Damage]) -> Trial {
  Trial { run: Run.start(standard.program, Plan { damages, max_cycles: standard.limit }, _ => {}) }
}

pub fn Trial.advance(edit self, standard: Standard, stride: Stride) {
  event = @run.advance(stride, _ => {}).event
  if event is :checked(_, _) { @had_check = true }
  if event is :printed(value) {
    expected = standard.output.get(@printed)
    if @difference is none and expected != value {
      @difference = Difference { position: @printed, printed: value, expected }
    }

    @printed += 1
  }
}

pub fn Trial.add_damage(edit self, address: Address) { @run.add_damage(address) }

pub fn Trial.finish(take self, standard: Standard) -> Judgement {
  var trial = self, waited: Cycle = 0, wait: Stride = first_look_after
  loop {
    match trial.run.ending {
      none if waited < wait => {
        start = trial.run.cycle
        trial.advance(standard, wait - waited)
        waited += trial.run.cycle - start
      }
      none => {
        if trial.finds_endless_loop(standard, wait) { return Judgement { verdict: :hung } }
        waited = 0
        wait *= 4
      }
      some(:halted) => return trial.judge_output(standard)
      some(:machine_check(_, _)) => return Judgement { verdict: :fatal }
      some(:crashed(_)) => return Judgement { verdict: :crashed }
      some(:out_of_cycles) => return Judgement { verdict: :hung }
    }
  }
}

// Runs until the same instruction is next again, for at most that many cycles. If the whole machine
// is then as it was, and no damage is to come, it can only go around until the limit.
fn Trial.finds_endless_loop(edit self, standard: Standard, cycles: Int) -> Bool {
  if @run.pause < @run.limit { return false }
  earlier = copy @run.machine
  for _ in 0..cycles {
    @advance(standard, 1)
    if @run.ending is not none { return false }
    if @run.machine.pc == earlier.pc { return @run.machine == earlier }
  }

  false
}

fn Trial.judge_output(self, standard: Standard) -> Judgement {
  missing = standard.output.get(@printed)
    .map(expected => Difference { position: @printed, printed: none, expected })
  if (@difference else missing) is some(difference) {
    return Judgement { verdict: :wrong, difference }
  }

  Judgement { verdict: if @had_check { :recovered } else { :unnoticed } }
}
