// Whole runs for the tests to look at, on the real processor and on the model.
import ./machine { Setup }
import ./model { Model }
import ./report
import ./session { Cycle, Damage, Finish, Plan }
import ./stories { Account, Stories }

pub data Observed {
  output: List<Int>,
  output_before_check: Size?,  // how many values came before the first machine check
  finish: Finish,
  account: Account,
}

pub fn observe(setup: Setup, damages: [Damage], max_cycles: Cycle) -> Observed {
  var stories = Stories.new(damages), output = List<Int>(), output_before_check: Size? = none
  finish = session.run(setup, Plan { damages, max_cycles }, happening => {
    stories.observe(happening)
    :ran(step) = happening else return
    if step.event is :printed(value) { output.push(value) }
    if step.event is :checked(_, _) and output_before_check is none {
      output_before_check = output.size
    }
  })

  Observed { output, output_before_check, account: stories.finish(finish.machine), finish }
}

// The damages' names are left blank.
pub fn Observed.report_text(self) -> Text {
  report.text(@finish, @account.stories.map(_ => ""), @account)
}

// The model knows none of the code's types, so it's given plain numbers.
pub fn run_model(setup: Setup, damages: [Damage], max_cycles: Cycle) -> Model {
  hits = damages.map(damage => (Int(damage.address), Int(damage.cycle)))
  model.run(setup.program, hits, max_cycles, setup.policy is :keep_newest)
}
