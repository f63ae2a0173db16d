import random
import ./assembler
import ./machine { Setup }
import ./random_runs
import ./test_runs { run_model }
import ./verdicts

// Checks a survey against a whole run for every word and cycle, and returns the verdicts in it.
fn expect_same_as_single_runs(standard: Standard, damages: [Damage]) -> Set<Verdict> {
  base = run_model(standard.setup, damages, standard.limit)
  words = default_words(standard, damages)
  expect words.map(word => Int(word))
    == Set.of(List.filled_by(standard.setup.program.size, at => at) + base.copied_words)
      .keys()
      .sorted()

  // The last of these is where a run may crash, as it fetches past the program.
  chosen = Set.of(words + [u16(standard.setup.program.size)]).keys()
  survey = take_survey(standard, damages, chosen)
  expect survey.keys() == chosen
  var seen = Set<Verdict>()
  for address, spans in survey {
    var next = 0, previous: Verdict? = none
    for span in spans {
      expect span.first == next and span.first <= span.last and previous != span.verdict
      for cycle in span.first..=span.last {
        expect standard.judge(damages + [Damage { address, cycle }]).verdict == span.verdict
      }

      next = span.last + 1
      previous = span.verdict
      seen.add(span.verdict)
    }

    expect next == base.cycles
  }

  seen
}

test "a survey gives the verdicts of single runs" (seed: u64) {
  set_time_limit(120s)
  var rng = random.new(seed)
  (standard, damages) = verdicts.draw_case(edit rng)
  _ = expect_same_as_single_runs(standard, damages)
}

test "fixed random surveys give the verdicts of single runs, and reach all six" {
  set_time_limit(120s)
  var rng = random.new(5), seen = Set<Verdict>()
  for _ in 0..40 {
    (standard, damages) = verdicts.draw_case(edit rng)
    seen.add_all(expect_same_as_single_runs(standard, damages))
  }

  expect seen.size == 6
}

test "a survey that keeps the newest records gives the verdicts of single runs" {
  set_time_limit(120s)
  var rng = random.new(8)
  for _ in 0..10 {
    sample = random_runs.draw_crowded_sample(edit rng, :keep_newest)
    _ = expect_same_as_single_runs(Standard.new(sample.setup, 60), sample.damages)
  }
}

test "odd accesses are surveyed as single runs judge them" {
  source = each(
    // An instruction overwrites itself, or loads itself.
    "here: store r0, [here]\nhalt",
    "here: load r1, [here]\nout r1\nhalt",
    // It runs an instruction that it has put beyond the program.
    "load r1, [end]\nstore r1, [60]\njump 60\nend: halt",
    // A store that faults overwrites nothing.
    "handler on\nload r1, [50]\nstore r0, [r1+51]\nload r2, [51]\nout r2\nhalt\non: skip",
    // The base run goes off the end of the program, or of memory, or never ends.
    "handler on\nload r1, [50]\nout r1\nhalt\non: set r1, 0",
    "handler 65535\nload r2, [2]\nstore r2, [65535]\nload r1, [50]\nout r1\nhalt",
    "handler on\nload r1, [50]\nout r1\nhalt\non: retry",
  )
  damages: List<Damage> =
    each([], [Damage { address: 50, cycle: 0 }], [Damage { address: 2, cycle: each(1, 2, 3) }])
  setup = Setup { program: assembler.assemble(source).program }
  _ = expect_same_as_single_runs(Standard.new(setup, 20), damages)
}
