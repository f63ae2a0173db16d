// Whole runs of random programs, against the model and against the same program left undamaged.
import random
import ./assembler
import ./bank { Policy }
import ./isa { Instruction, Op }
import ./machine { Setup }
import ./model
import ./report
import ./session { Damage, Plan }
import ./stories { Entry, Outcome, Story }
import ./test_runs { Observed, observe, run_model }

const code_size = 24
const data_size = 6
pub const max_cycles = 80

// These are drawn more often, so that poison gets around and the error registers fill up.
const copies: List<Op> = [:load, :load, :load, :store, :store, :move, :set]

// A program and its damages, usually drawn at random.
pub data Sample { setup: Setup, damages: List<Damage> }

// There are few registers and words, so that instructions and damages often meet.
pub fn draw_sample(edit rng: random.Rng, ops: [Op]) -> Sample {
  var program = List<u32>()
  if rng.below(4) > 0 {
    program.push(Instruction { op: :handler, number: code_size - 4 }.encode())
  }

  while program.size < code_size - 1 { program.push(draw_instruction(edit rng, ops).encode()) }
  program.push(Instruction { op: if rng.below(2) == 0 { :skip } else { :retry } }.encode())
  for _ in 0..data_size {
    program.push(u32(rng.below(if rng.below(2) == 0 { 4 } else { 1 << 32 })))
  }

  damages = List.filled_by(rng.below(7), _ => {
    address = if rng.below(8) == 0 {
      rng.below(code_size)
    } else {
      code_size + rng.below(data_size)
    }

    Damage { address: u16(address), cycle: rng.below(12) }
  })

  Sample { setup: Setup { program }, damages }
}

fn draw_instruction(edit rng: random.Rng, ops: [Op]) -> Instruction {
  op = rng.choice(if rng.below(2) == 0 { copies[..] } else { ops }) else panic("there are ops")
  number = match op {
    :load | :store => code_size + rng.below(data_size)
    :severity | :cause | :site | :place | :clear => rng.below(4)
    else => rng.below(code_size)
  }

  adds_b = rng.below(if op.form.has_operand { 4 } else { 100 }) == 0
  Instruction { op, a: u8(rng.below(4)), b: u8(rng.below(4)), number: u16(number), adds_b }
}

// Most of its data is damaged, so the slots overflow. It prints some of what they hold, and halts
// if it's undamaged.
pub fn draw_crowded_sample(edit rng: random.Rng, policy: Policy) -> Sample {
  var source = "handler on\n"
  for _ in 0..24 { source.add(draw_crowded_line(edit rng)) }
  tidying = if rng.below(3) == 0 { "clear {rng.below(4)}" } else { "" }
  source.add("halt\non: {tidying}\nskip\n")
  program = assembler.assemble("{source}data: space {data_size}").program
  damages = List.filled_by(data_size, _ => {
    Damage { address: u16(program.size - 1 - rng.below(data_size)), cycle: rng.below(4) }
  })

  Sample { setup: Setup { program, policy }, damages }
}

fn draw_crowded_line(edit rng: random.Rng) -> Text {
  match rng.below(12) {
    0 => "clear {rng.below(4)}\n"
    1 => "lost r8\n"
    2 => "site r8, {rng.below(4)}\nout r8\n"
    3..=6 => "out r{rng.below(2)}\n"
    else => "load r{rng.below(2)}, [data+{rng.below(data_size)}]\n"
  }
}

table ending_name(ending: session.Ending) -> Str {
  :halted              => "halted"
  :machine_check(_, _) => "machine check"
  :crashed(_)          => "crashed"
  :out_of_cycles       => "running"
}

fn expect_same_as_model(sample: Sample) -> Observed {
  real = observe(sample.setup, sample.damages, max_cycles)
  plain = run_model(sample.setup, sample.damages, max_cycles)
  machine = real.finish.machine
  expect real.output == plain.output
  expect ending_name(real.finish.ending) == plain.ending
  expect real.finish.cycles == plain.cycles and machine.pc == plain.pc
  expect machine.handler.map(at => Int(at)) == plain.handler
  expect machine.interrupted.map(at => Int(at)) == plain.interrupted
  expect machine.errors.has_lost == plain.has_lost
  for slot, held in machine.errors.slots {
    fields = held.map(r => [Int(r.severity.level), Int(r.cause.code), Int(r.site), Int(r.place)])
    expect (fields else [0; 4]) == plain.slots[slot]
    if held is some(record) { expect Int(u32(record.tag)) == plain.blamed[slot] }
  }

  for place, value in plain.values {
    if not plain.spoiled_by.has(place) { expect machine.words.get(place) == :clean(u32(value)) }
  }

  for damage, story in real.account.stories {
    expect story.outcome().name == plain.outcome(damage)
    expect story.remaining
      == plain.spoiled_by.keys().filter(at => plain.spoiled_by[at] == damage).sorted()
    expect_same_diary(story, plain.diaries.get(damage) else [])
  }

  expect_same_blame(real.report_text(), plain)
  real
}

// The harm: the report gives a fatal check a reason that isn't so.
fn expect_same_blame(report_text: Str, plain: model.Model) {
  reasons = report_text.lines().filter_map(line => line.cut_text(": fatal. ").1)
  if plain.ending != "machine check" {
    expect reasons.is_empty()
  } else if plain.interrupted_in is some(cycle) {
    call = "The check at cycle {cycle} called the handler, and no retry or skip had ended it."
    expect reasons == ["It was used while the handler was running. {call}"]
  } else {
    expect reasons == ["The program depended on it, and had no handler."]
  }
}

test "a fatal check's reason is the model's, however the handler was called and left before" {
  // Many earlier checks fill the slots and cut the stories, which mustn't hide the latest.
  earlier = "out r{each(1, 2)}\n".repeat(each(0, 1, 15))
  source = """
    load r1, [200]
    load r2, [201]
    handler leave
    {earlier}
    handler stay
    out r{each(1, 2)}
    back: out r{each(1, 2)}
    leave: {each("skip", "handler 0\nhandler leave\nskip")}
    stay: {each("jump back", "out r1", "jump 201", "retry", "skip")}
    """
  damages: List<Damage> = [Damage { address: 200, cycle: 0 }, Damage { address: 201, cycle: 0 }]
  program = assembler.assemble(source).program
  _ = expect_same_as_model(Sample { setup: Setup { program, policy: each(Policy.all) }, damages })
}

// A story has the first 8 events and the last 4, and counts the rest.
fn expect_same_diary(story: Story, diary: [Text]) {
  later = diary[min(8, diary.size)..]
  expect story.opening.map(entry => diary_line(entry)) == diary.first_items(8)
  expect story.closing.map(entry => diary_line(entry)) == later.last_items(4)
  expect story.omitted == max(later.size - 4, 0)
}

fn diary_line(entry: Entry) -> Text {
  what = match entry.incident {
    :landed(place) => "landed {place}"
    :copied(from, to, _) => "copied {from} {to}"
    :erased(place) => "erased {place}"
    :covered(place, tag) => "covered {place} by {u32(tag)}"
    :used(record, _) => "used {record.place}"
    :record_replaced(tag, advantage) => "record replaced by {advantage.name} {u32(tag)}"
  }

  "{entry.cycle}: {what}"
}

test "a run agrees with the model" (seed: u64) {
  var rng = random.new(seed)
  _ = expect_same_as_model(draw_sample(edit rng, Op.all))
}

test "fixed random runs agree with the model, and reach every outcome, ending and a loss" {
  var rng = random.new(1), outcomes = Set<Outcome>(), endings = Set<Text>(), losses = 0
  for _ in 0..1000 {
    real = expect_same_as_model(draw_sample(edit rng, Op.all))
    outcomes.extend(real.account.stories.map(story => story.outcome()))
    endings.add(ending_name(real.finish.ending))
    losses += Int(real.finish.machine.errors.has_lost)
  }

  expect outcomes.size == Outcome.all.size and endings.size == 4 and losses >= 20
}

test "a run that overflows the slots agrees with the model" (seed: u64, policy: Policy) {
  var rng = random.new(seed)
  _ = expect_same_as_model(draw_crowded_sample(edit rng, policy))
}

// The trace's lines, up to the first record that finds the slots full.
fn trace_until_full(sample: Sample) -> List<Text> {
  var lines = List<Text>()
  plan = Plan { damages: sample.damages, max_cycles, is_traced: true }
  _ = session.run(sample.setup, plan, happening => lines.push(report.trace_line(happening)))
  full = lines.find_where(line => line.contains("replacing") or line.contains("lost:"))
  lines.first_items(full else lines.size)
}

test "keeping the newest changes nothing until a record finds the slots full" (seed: u64) {
  var rng = random.new(seed)
  for usual in [draw_sample(edit rng, Op.all), draw_crowded_sample(edit rng, :keep_gravest)] {
    newest = Sample { ..usual, setup: Setup { ..usual.setup, policy: :keep_newest } }
    expect trace_until_full(newest) == trace_until_full(usual)
  }
}

test "fixed random runs that keep the newest agree with the model, and overflow in every way" {
  var rng = random.new(7), report_text = ""
  for _ in 0..300 {
    sample = draw_crowded_sample(edit rng, :keep_newest)
    real = expect_same_as_model(sample)
    report_text.add(real.report_text())
  }

  for way in [
    "deferred, replacing an older",
    "deferred, lost",
    "recoverable, replacing an older",
    "recoverable, replacing a milder",
  ] {
    expect report_text.count(way) >= 20
  }
}

// A program that reads the error registers can tell that there was damage, so these don't.
test "until a machine check, damage makes no difference" (seed: u64) {
  var rng = random.new(seed)
  ops = Op.all.filter(op => op is not :severity | :cause | :site | :place | :lost)
  sample = draw_sample(edit rng, ops)
  healthy = observe(sample.setup, [], max_cycles)
  damaged = observe(sample.setup, sample.damages, max_cycles)
  expect healthy.output_before_check is none
  if damaged.output_before_check is some(size) {
    expect damaged.output[..size] == healthy.output.first_items(size)
  } else {
    expect_same_run(damaged, healthy)
  }
}

test "a run is the same without the damage that was overwritten unread" (seed: u64) {
  var rng = random.new(seed)
  sample = draw_sample(edit rng, Op.all)
  healthy = observe(sample.setup, [], max_cycles)
  for damage in sample.damages {
    damaged = observe(sample.setup, [damage], max_cycles)
    if damaged.account.stories[0].outcome() == :overwritten {
      expect_same_run(damaged, healthy)
      expect damaged.finish.machine == healthy.finish.machine
    }
  }
}

// Adds damage to about half of the words and cycles at which the model says that it will be
// overwritten unread, on top of the sample's own damage. Returns the run without it, and how much
// was added.
fn expect_unread_damage_is_harmless(edit rng: random.Rng) -> (Observed, Size) {
  sample = draw_sample(edit rng, Op.all)
  plain = run_model(sample.setup, sample.damages, max_cycles)
  var unread = List<Damage>()
  for address in 0..sample.setup.program.size {
    for cycle in 0..plain.cycles {
      if plain.overwrites_unread(address, cycle) and rng.below(2) == 0 {
        unread.push(Damage { address: u16(address), cycle })
      }
    }
  }

  rng.shuffle(edit unread)
  spared = observe(sample.setup, sample.damages, max_cycles)
  damaged = observe(sample.setup, sample.damages + unread, max_cycles)
  expect_same_run(damaged, spared)
  expect damaged.finish.machine == spared.finish.machine
  expect damaged.account.stories[sample.damages.size..].all(
    story => story.outcome() is :overwritten | :covered
  )
  (spared, unread.size)
}

test "any amount of damage that's overwritten unread changes nothing" (seed: u64) {
  var rng = random.new(seed)
  _ = expect_unread_damage_is_harmless(edit rng)
}

test "fixed random runs take several such damages at once, beside others that raise checks" {
  var rng = random.new(2), with_several = 0, with_checks = 0
  for _ in 0..300 {
    (spared, added) = expect_unread_damage_is_harmless(edit rng)
    with_several += Int(added > 1)
    with_checks += Int(added > 1 and spared.output_before_check is not none)
  }

  expect with_several >= 100 and with_checks >= 30
}

fn expect_same_run(a: Observed, b: Observed) {
  expect a.output == b.output
  expect a.finish.ending == b.finish.ending and a.finish.cycles == b.finish.cycles
}
