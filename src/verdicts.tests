import random
import ./assembler
import ./bank { Policy }
import ./isa { Instruction, Op }
import ./random_runs
import ./test_runs { run_model }

fn standard_of(source: Str, max_cycles: Cycle? = none) -> Standard {
  Standard.new(Setup { program: assembler.assemble(source).program }, max_cycles)
}

// Word 50 is printed between a 1 and a 2, and the handler is what's given.
fn judge_handler(handler: Str) -> Judgement {
  source = """
    handler mend
    set r1, 1
    set r2, 2
    out r1
    load r3, [50]
    out r3
    out r2
    halt
    mend: {handler}
    """
  standard_of(source).judge([Damage { address: 50, cycle: 0 }])
}

fn wrong_at(position: Size, printed: u32?, expected: u32?) -> Judgement {
  Judgement { verdict: :wrong, difference: Difference { position, printed, expected } }
}

expect standard_of("halt").judge([Damage { address: 0, cycle: 1 }]).verdict == :unnoticed
expect judge_handler("set r3, 0\nretry") == Judgement { verdict: :recovered }
expect judge_handler("set r3, 9\nset r2, 9\nretry") == wrong_at(1, 9, 0)
expect judge_handler("skip") == wrong_at(1, 2, 0)
expect judge_handler("halt") == wrong_at(1, none, 0)
expect judge_handler("out r0\nout r2\nout r1\nhalt") == wrong_at(3, 1, none)

test "a run that doesn't halt is judged by its ending, whatever it printed" {
  output = each("", "out r0\nout r2\n", "out r1\n")
  expect judge_handler("{output}out r3") == Judgement { verdict: :fatal }
  expect judge_handler("{output}word 0") == Judgement { verdict: :crashed }
  expect judge_handler("{output}retry") == Judgement { verdict: :hung }
}

test "the undamaged run has a million cycles, and a judged run ten times its own and 1,000" {
  countdown = "load r1, [count]\nagain: sub r1, 1\njnz r1, again\nhalt\ncount: word 499999"
  expect standard_of(countdown).limit == 10_001_000
  expect standard_of("set r0, 0\n{countdown}") fails DidNotHalt { .. }
  expect standard_of("set r0, 0\n{countdown}", 1_000_001).limit == 1_000_001
  expect standard_of("halt", 0) fails DidNotHalt { .. }
  expect standard_of("retry") fails DidNotHalt { .. }
}

const retries = "handler again\nload r1, [50]\nout r1\nhalt\nagain: retry"

test "an endless loop is hung at once, however far off the limit is" {
  expect standard_of(retries, Int.max_value()).judge([Damage { address: 50, cycle: 0 }]).verdict
    == :hung
}

test "an endless loop is hung at once, though its records take turns in the slots" {
  loads = "load r2, [50]\n".repeat(each(0..5))
  again = each("retry", "clear {each(0..4)}\nretry", "jump on")
  source = "handler on\nload r1, [50]\nout r1\nhalt\non: {loads}{again}"
  setup = Setup { program: assembler.assemble(source).program, policy: :keep_newest }
  standard = Standard.new(setup, Int.max_value())
  expect standard.judge([Damage { address: 50, cycle: 0 }]).verdict == :hung
}

// Code that always ends, with loops up to `depth` deep. It has few states, so if it's run again and
// again, the machine repeats.
fn draw_work(edit rng: random.Rng, depth: Int) -> Text {
  var source = ""
  for _ in 0..=rng.below(3) {
    source.add(match rng.below(if depth == 0 { 5 } else { 9 }) {
      0 => "load r2, [5000]\n"
      1 => "clear {rng.below(4)}\n"
      2 => "lost r3\n"
      3 => "xor r{4 + rng.below(2)}, 1\n"
      4 => in_memory(draw_address(edit rng, 0), "add r6, 1\nand r6, 3\n")
      else => draw_loop(edit rng, depth)
    })
  }

  source
}

// It counts in a register or in memory.
fn draw_loop(edit rng: random.Rng, depth: Int) -> Text {
  laps = 1 + rng.below(12)
  label = "loop{rng.below(1 << 60)}"
  body = "{label}: {draw_work(edit rng, depth - 1)}"
  if rng.below(2) == 0 {
    counter = "r{7 + depth}"
    return "set {counter}, {laps}\n{body}sub {counter}, 1\njnz {counter}, {label}\n"
  }

  address = draw_address(edit rng, depth)
  start = in_memory(address, "set r6, {laps}\n")
  count = in_memory(address, "sub r6, 1\nset r7, 0\nless r7, r6\n")
  "{start}{body}{count}jnz r7, {label}\n"
}

// Each depth has a word near the program, and one at the top of memory.
fn draw_address(edit rng: random.Rng, depth: Int) -> Int {
  if rng.below(2) == 0 { 4000 + depth } else { 65535 - depth }
}

// Works on a word in r6, and leaves no trace of it there.
fn in_memory(address: Int, work: Str) -> Text {
  "load r6, [{address}]\n{work}store r6, [{address}]\nset r6, 0\n"
}

// The handler waits once for up to 15,000 cycles, so the repeat may begin late.
fn judge_looping_handler(edit rng: random.Rng, policy: Policy, ending: Str) -> Verdict {
  source = """
    set r15, {1 + rng.below(5000)}
    handler on
    load r1, [5000]
    out r1
    halt
    on: jz r15, work
    sub r15, 1
    jump on
    work: {draw_work(edit rng, 3)}
    {ending}
    """
  setup = Setup { program: assembler.assemble(source).program, policy }
  Standard.new(setup, Int.max_value()).judge([Damage { address: 5000, cycle: 0 }]).verdict
}

// The limit can't be reached, so this only ends if each repeat is seen.
test "a run that repeats is hung at once, whatever loops lie inside" (seed: u64, policy: Policy) {
  var rng = random.new(seed)
  ending = rng.choice(["retry", "out r0\nretry", "jump work"]) else panic("there are endings")
  expect judge_looping_handler(edit rng, policy, ending) == :hung
}

test "a run that repeats but for one word isn't hung" (seed: u64, policy: Policy) {
  var rng = random.new(seed)
  count = in_memory(draw_address(edit rng, 4), "add r6, 1\nmove r7, r6\nless r7, 100\n")
  ending = "{count}jnz r7, again\nset r1, 0\nagain: set r7, 0\nretry"
  expect judge_looping_handler(edit rng, policy, ending) == :recovered
}

test "a loop isn't endless if later damage ends it" {
  damages: List<Damage> = [Damage { address: 50, cycle: 0 }, Damage { address: 4, cycle: 9000 }]
  expect standard_of(retries, 10_000).judge(damages).verdict == :fatal
}

test "a loop isn't endless if only a word of memory changes" {
  // r2 is 0 at most of these instructions, and the padding moves each look to another of them.
  source = """
    {"set r0, 0\n".repeat(each(0..9))}
    again: load r2, [65535]
    add r2, 1
    store r2, [65535]
    less r2, 3000
    jz r2, done
    set r2, 0
    set r2, 0
    set r2, 0
    jump again
    done: halt
    """
  expect standard_of(source).judge([]).verdict == :unnoticed
}

// A random program, with a halt put in so that more of them have a standard, and an `out` before
// it.
pub fn draw_case(edit rng: random.Rng) -> (Standard, List<Damage>) {
  loop {
    sample = random_runs.draw_sample(edit rng, Op.all)
    var program = copy sample.setup.program
    end = 4 + rng.below(15)
    program[end - 1] = Instruction { op: :out, a: u8(rng.below(4)) }.encode()
    program[end] = Instruction { op: :halt }.encode()
    standard = Standard.new(Setup { ..sample.setup, program }, 20 + rng.below(40)) catch _ {
      continue
    }

    return (standard, sample.damages)
  }
}

// The README's table of verdicts, on two of the model's runs.
pub fn model_verdict(standard: Standard, damages: [Damage]) -> Verdict {
  undamaged = run_model(Setup { program: standard.setup.program }, [], standard.limit)
  damaged = run_model(standard.setup, damages, standard.limit)
  had_check = damaged.history.any((_, history) => history.has("handled"))
  match damaged.ending {
    "machine check" => :fatal
    "crashed" => :crashed
    "running" => :hung
    _ if damaged.output != undamaged.output => :wrong
    else => if had_check { :recovered } else { :unnoticed }
  }
}

test "a verdict is the model's" (seed: u64) {
  var rng = random.new(seed)
  (standard, damages) = draw_case(edit rng)
  expect standard.judge(damages).verdict == model_verdict(standard, damages)
}

test "fixed random runs get the model's verdicts, and reach all six" {
  var rng = random.new(4), seen = Set<Verdict>()
  for _ in 0..500 {
    (standard, damages) = draw_case(edit rng)
    verdict = standard.judge(damages).verdict
    expect verdict == model_verdict(standard, damages)
    seen.add(verdict)
  }

  expect seen.size == 6
}

test "a verdict is the model's when the newest records are kept" (seed: u64) {
  var rng = random.new(seed)
  sample = random_runs.draw_crowded_sample(edit rng, :keep_newest)
  standard = Standard.new(sample.setup, none)
  expect standard.judge(sample.damages).verdict == model_verdict(standard, sample.damages)
}
