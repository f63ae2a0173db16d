import ./assembler

// Word 4 is stored in cycle 0, loaded in cycle 1 and printed in cycle 2.
const store_then_print = "store r0, [4]\nload r1, [4]\nout r1\nhalt"

fn assembled() -> Setup {
  Setup { program: assembler.assemble(store_then_print).program }
}

fn ending_with(take plan: Plan) -> (Ending, Int) {
  finish = run(assembled(), plan, _ => {})
  (finish.ending, finish.cycles)
}

fn hit(cycle: Cycle) -> Damage { Damage { address: 4, cycle } }

test "damage lands just before its cycle's instruction" {
  expect ending_with(Plan { damages: [hit(0)] }) == (:halted, 4)
  expect ending_with(Plan { damages: [hit(1)] }) == (:machine_check(:output, Tag(0)), 3)
  expect ending_with(Plan { damages: [hit(2)] }) == (:halted, 4)
}

test "damages land by their cycles, and those of one cycle in the order given" {
  damages: List<Damage> = [hit(Int.max_value()), hit(1), hit(1), hit(0)]
  expect ending_with(Plan { damages }) == (:machine_check(:output, Tag(2)), 3)
}

test "a limit allows exactly that many cycles" {
  expect ending_with(Plan { max_cycles: 0 }) == (:out_of_cycles, 0)
  expect ending_with(Plan { max_cycles: 3, damages: [hit(9)] }) == (:out_of_cycles, 3)
  expect ending_with(Plan { max_cycles: 4 }) == (:halted, 4)
}

fn cycles_shown(setup: Setup, plan: Plan) -> List<Int> {
  var cycles = List<Int>()
  _ = run(setup, plan, happening => if happening is :ran(step) { cycles.push(step.cycle) })
  cycles
}

test "quiet cycles are all shown in a trace, and otherwise only now and then" {
  expect cycles_shown(assembled(), Plan { is_traced: true }) == [0, 1, 2, 3]
  expect cycles_shown(assembled(), Plan {}) == [2, 3]

  spinning = Setup { program: assembler.assemble("jump 0").program }
  expect cycles_shown(spinning, Plan { max_cycles: 140_000 }) == [65_535, 131_071, 139_999]
}

test "a run advances by its stride, or to the next cycle that isn't quiet" {
  (stride, expected): (Stride, List<Int>) =
    each((Int.max_value(), [2, 3]), (2, [1, 2, 3]), (1, [0, 1, 2, 3]))
  var ongoing = Run.start(assembled(), Plan {}, _ => {}), cycles = List<Int>()
  while ongoing.ending is none {
    cycles.push(ongoing.advance(stride, _ => {}).cycle)
  }

  expect cycles == expected
}

type Enough {}

test "an observer sees each landing between its two cycles, and abandons the run if it fails" {
  plan = Plan { damages: [hit(2), hit(0), hit(2)], is_traced: true }
  all_seen = ["damage 1", "cycle 0", "cycle 1", "damage 0", "damage 2", "cycle 2", "cycle 3"]
  wanted = each(1..=7)
  var seen = List<Text>()
  expect run(assembled(), plan, happening => {
    seen.push(match happening {
      :damaged(landing) => "damage {u32(landing.tag)}"
      :ran(step) => "cycle {step.cycle}"
    })

    if seen.size == wanted { fail Enough {} }
  }) fails Enough {}

  expect seen.join(", ") == all_seen[..wanted].join(", ")
}

test "a copy of a run takes more damage as if the plan had ended with it" {
  setup = assembled()
  cycle = each(0..3)
  damages: List<Damage> = [hit(2), hit(each(0..3))]
  var original = Run.start(setup, Plan { damages }, _ => {})
  for _ in 0..cycle {
    _ = original.advance(1, _ => {})
  }

  var branch = copy original
  branch.add_damage(4)
  for (ongoing, all_damages) in [(branch, damages + [hit(cycle)]), (original, damages)] {
    var rest = copy ongoing
    while rest.ending is none {
      _ = rest.advance(9, _ => {})
    }

    planned = run(setup, Plan { damages: all_damages }, _ => {})
    expect rest.ending == planned.ending and rest.cycle == planned.cycles
    expect rest.machine == planned.machine
  }
}
