import ./assembler
import ./machine { Setup }
import ./model
import ./session { Damage }
import ./test_runs { observe, run_model }

const max_cycles = 100

// Returns the report's lines about the first damage, and the model's run.
fn tell_first_story(source: Str) -> (List<Text>, model.Model) {
  setup = Setup { program: assembler.assemble(source).program }
  damages: List<Damage> = [Damage { address: 200, cycle: 0 }, Damage { address: 201, cycle: 0 }]
  report = observe(setup, damages, max_cycles).report_text()
  story = report.split_text("\n\n").get(1) else panic("a story follows the ending")
  (story.lines().map(line => "{line}"), run_model(setup, damages, max_cycles))
}

// Returns the cycle of the event that the outcome rests on, and what the report has to say of it.
fn grounds(outcome: Str, diary: [Text]) -> (Text, Text) {
  (event, words) = match outcome {
    "latent" => (diary.first_where(line => line.contains(": landed ")), "is damaged")
    "carried" => (diary.first_where(line => line.contains(": copied ")), "copied from")
    "handled" => (diary.first_where(line => line.contains(": used ")), "MACHINE CHECK")
    "fatal" => (diary.reversed().first_where(line => line.contains(": used ")), "(fatal, ")
    "covered" => (diary.reversed().first_where(line => line.contains(": covered ")), "now holds")
    else => (diary.reversed().first_where(line => line.contains(": erased ")), "is clean again")
  }

  line = event else panic("an outcome has its event")
  ("{line.cut(':').0}", words)
}

// A row is one event, or else it counts some.
fn events_in(row: Str) -> Int {
  match row.words().list()[..] {
    ["cycle", ..] => 1
    ["...", count, "more", _] => count.to_int() else panic("a count is a number")
    else => 0
  }
}

test "however long a story is, it shows the event behind its outcome, and counts what it omits" {
  source = [
    "handler resume\n",
    "load r1, [200]\n".repeat(each(0, 6, 7, 12)),
    "out r1\n".repeat(each(0, 1, 3)),
    "load r1, [200]\n".repeat(each(0, 2, 3, 4, 5)),
    each("", "set r1, 0\nstore r1, [200]\n", "load r1, [201]\nstore r1, [200]\n"),

    // The second damage's checks replace the first one's records.
    "load r2, [201]\nout r2\n".repeat(each(0, 4)),
    each("halt\n", "handler use\nout r1\nhalt\n"),
    "resume: skip\nuse: out r1",
  ].join("")
  (rows, plain) = tell_first_story(source)
  diary = plain.diaries[0]
  (cycle, words) = grounds(plain.outcome(0), diary)
  expect rows.any(row => row.starts_with("  cycle {cycle} ") and row.contains(words))

  // Each event that's shown is in its place, and a story stays short.
  var told = 0
  for row in rows {
    if row.words().list()[..] is ["cycle", at, ..] { expect diary[told].starts_with("{at}: ") }
    told += events_in(row)
  }

  expect told == diary.size and rows.count(row => row.starts_with("  cycle ")) <= 13
}
