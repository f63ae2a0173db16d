import ./assembler
import ./machine { Setup }
import ./storage { register }
import ./test_runs { observe }

// Each hit is an address and a cycle.
fn stories_of(source: Str, hits: [(u16, Int)]) -> List<Story> {
  damages = hits.map(((address, cycle)) => Damage { address, cycle })
  observe(Setup { program: assembler.assemble(source).program }, damages, 100).account.stories
}

fn outcomes_of(source: Str, hits: [(u16, Int)]) -> List<Outcome> {
  stories_of(source, hits).map(story => story.outcome())
}

test "one damage, and what each program makes of it" {
  (source, outcome) = each(
    ("halt", Outcome.latent),
    ("store r0, [50]\nload r1, [50]\nout r1\nhalt", Outcome.overwritten),
    ("load r1, [50]\nmove r1, r1\nhalt", Outcome.carried),
    ("load r1, [50]\nstore r0, [50]\nset r1, 0\nhalt", Outcome.discarded),
    ("load r1, [50]\nout r1\nhalt", Outcome.fatal),
    ("handler h\nload r1, [50]\nout r1\nhalt\nh: skip", Outcome.handled),
    ("handler h\nload r1, [50]\nh: out r1", Outcome.fatal),
  )
  expect outcomes_of(source, [(50, 0)]) == [outcome]
}

expect outcomes_of("halt", [(50, 1)]) == [:too_late]

test "poison that lands on poison takes the blame from then on" {
  expect outcomes_of("load r1, [50]\nout r1", [(50, 0), (50, 0)]) == [:covered, :fatal]
  expect outcomes_of("load r1, [50]\nstore r1, [51]\nload r2, [51]\nout r2", [(50, 0), (51, 0)])
    == [:fatal, :covered]
}

test "two damages to one word are told apart by their copies" {
  stories = stories_of("load r1, [50]\nload r2, [50]\nout r1", [(50, 0), (50, 1)])
  expect stories.map(story => story.outcome()) == [:fatal, :carried]
  expect stories[0].remaining == [register(1)] and stories[1].remaining == [50, register(2)]
}

test "a long story keeps its start and its end" {
  story = stories_of("again: load r1, [50]\njump again", [(50, 0)])[0]
  expect story.opening.map(entry => entry.cycle) == [0, 0, 2, 4, 6, 8, 10, 12]
  expect story.omitted == 39
  expect story.closing.map(entry => entry.cycle) == [92, 94, 96, 98]
}
