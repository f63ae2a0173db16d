// Whole runs of random programs, against the model and against the same program left undamaged.
import random
import ./isa { Instruction, Op }
import ./machine { Program }
import ./model
import ./session { Damage, Finish, Plan }
import ./stories { Outcome, Stories, Story }

const code_size = 24
const data_size = 6
const max_cycles = 80

// These are drawn more often, so that poison gets around and the error registers fill up.
const copies: List<Op> = [:load, :load, :load, :store, :store, :move, :set]

data Trial { program: Program, damages: List<Damage> }

data Observed {
  output: List<Int>,
  output_before_check: Size?,
  finish: Finish,
  stories: List<Story>,
}

// There are few registers and words, so that instructions and damages often meet.
fn draw_trial(edit rng: random.Rng, ops: [Op]) -> Trial {
  var program = List<u32>()
  if rng.below(4) > 0 {
    program.push(Instruction { op: :handler, number: code_size - 4 }.encode())
  }

  while program.size < code_size - 1 { program.push(draw_instruction(edit rng, ops).encode()) }
  program.push(Instruction { op: if rng.below(2) == 0 { :skip } else { :retry } }.encode())
  for _ in 0..data_size {
    program.push(u32(rng.below(if rng.below(2) == 0 { 4 } else { 1 << 32 })))
  }

  damages = List.filled_by(rng.below(7), _ => {
    address = if rng.below(8) == 0 {
      rng.below(code_size)
    } else {
      code_size + rng.below(data_size)
    }

    Damage { address: u16(address), cycle: rng.below(12) }
  })

  Trial { program, damages }
}

fn draw_instruction(edit rng: random.Rng, ops: [Op]) -> Instruction {
  op = rng.choice(if rng.below(2) == 0 { copies[..] } else { ops }) else panic("there are ops")
  number = match op {
    :load | :store => code_size + rng.below(data_size)
    :severity | :cause | :site | :place | :clear => rng.below(4)
    else => rng.below(code_size)
  }

  adds_b = rng.below(if op.form.has_operand { 4 } else { 100 }) == 0
  Instruction { op, a: u8(rng.below(4)), b: u8(rng.below(4)), number: u16(number), adds_b }
}

fn observe(program: Program, damages: [Damage]) -> Observed {
  var stories = Stories.new(damages), output = List<Int>(), output_before_check: Size? = none
  finish = session.run(program, Plan { damages, max_cycles }, happening => {
    stories.observe(happening)
    :ran(step) = happening else return
    if step.event is :printed(value) { output.push(value) }
    if step.event is :checked(_, _) and output_before_check is none {
      output_before_check = output.size
    }
  })

  Observed { output, output_before_check, stories: stories.finish(finish.machine.words), finish }
}

table ending_name(ending: session.Ending) -> Str {
  :halted              => "halted"
  :machine_check(_, _) => "machine check"
  :crashed(_)          => "crashed"
  :out_of_cycles       => "running"
}

fn expect_same_as_model(trial: Trial) -> Observed {
  real = observe(trial.program, trial.damages)
  hits = trial.damages.map(damage => (Int(damage.address), Int(damage.cycle)))
  plain = model.run(trial.program, hits, max_cycles)
  machine = real.finish.machine
  expect real.output == plain.output
  expect ending_name(real.finish.ending) == plain.ending
  expect real.finish.cycles == plain.cycles and machine.pc == plain.pc
  expect machine.errors.has_lost == plain.has_lost
  for slot, held in machine.errors.slots {
    fields = held.map(r => [Int(r.severity.level), Int(r.cause.code), Int(r.site), Int(r.place)])
    expect (fields else [0; 4]) == plain.slots[slot]
  }

  for place, value in plain.values {
    if not plain.spoiled_by.has(place) { expect machine.words.get(place) == :clean(u32(value)) }
  }

  for damage, story in real.stories {
    expect story.outcome().name == plain.outcome(damage)
    expect story.remaining
      == plain.spoiled_by.keys().filter(at => plain.spoiled_by[at] == damage).sorted()
  }

  real
}

test "a run agrees with the model" (seed: u64) {
  var rng = random.new(seed)
  _ = expect_same_as_model(draw_trial(edit rng, Op.all))
}

test "fixed random runs agree with the model, and reach every outcome, ending and a loss" {
  var rng = random.new(1), outcomes = Set<Outcome>(), endings = Set<Text>(), losses = 0
  for _ in 0..1000 {
    real = expect_same_as_model(draw_trial(edit rng, Op.all))
    outcomes.extend(real.stories.map(story => story.outcome()))
    endings.add(ending_name(real.finish.ending))
    losses += Int(real.finish.machine.errors.has_lost)
  }

  expect outcomes.size == Outcome.all.size and endings.size == 4 and losses >= 20
}

// A program that reads the error registers can tell that there was damage, so these don't.
test "until a machine check, damage makes no difference" (seed: u64) {
  var rng = random.new(seed)
  ops = Op.all.filter(op => op is not :severity | :cause | :site | :place | :lost)
  trial = draw_trial(edit rng, ops)
  healthy = observe(trial.program, [])
  damaged = observe(trial.program, trial.damages)
  expect healthy.output_before_check is none
  if damaged.output_before_check is some(size) {
    expect damaged.output[..size] == healthy.output.first_items(size)
  } else {
    expect_same_run(damaged, healthy)
  }
}

test "a run is the same without the damage that was overwritten unread" (seed: u64) {
  var rng = random.new(seed)
  trial = draw_trial(edit rng, Op.all)
  healthy = observe(trial.program, [])
  for damage in trial.damages {
    damaged = observe(trial.program, [damage])
    if damaged.stories[0].outcome() == :overwritten {
      expect_same_run(damaged, healthy)
      expect damaged.finish.machine == healthy.finish.machine
    }
  }
}

fn expect_same_run(a: Observed, b: Observed) {
  expect a.output == b.output
  expect a.finish.ending == b.finish.ending and a.finish.cycles == b.finish.cycles
}
