// The command line, the files and the exit codes.
import cli
import file_details
import io
import system
import ./assembler { Assembly, Labels }
import ./image
import ./machine { Setup }
import ./output { LostOutput, RunPrinter }
import ./report
import ./session { Cycle, Damage, Ending, Plan }
import ./storage { Address, memory_words }
import ./stories { Stories }
import ./survey
import ./verdicts { DidNotHalt, Standard }

// The harm: bytes take the place of someone's assembly.
claim before io.save(path, _) { not path.display().ends_with(".asm") }
claim never uses files except [files.read, io.save]

// Runs a program on an invented processor, damages its memory, and explains what came of that.
type Command =
  | run(program: cli.File, RunOptions)           // run a byte program, or assembly named *.asm
  | survey(program: cli.File, SurveyOptions)     // judge one more damage, for each word and cycle
  | assemble(source: cli.File, AssembleOptions)  // turn assembly into a byte program

data RunOptions {
  damage: List<Text>,  // poison a word just before a cycle, as in 12@0 or total+1@30
  trace: Bool,         // print every cycle as it's run
  max_cycles: Cycle?,  // stop after N cycles
  compare: Bool,       // judge the run against the undamaged run
  keep_newest: Bool,   // let old records make way for new ones when the error slots are full
}

data SurveyOptions {
  words: List<Text>,   // survey just these, as in 12 or prices..prices+2
  damage: List<Text>,  // poison a word in every run, as in 12@0 or total+1@30
  max_cycles: Cycle?,  // stop each run after N cycles
  keep_newest: Bool,   // let old records make way for new ones when the error slots are full
}

data AssembleOptions {
  out: cli.File,  // where to write the bytes
}

Command is cli.Cli

RunOptions is cli.Cli {
  damage as "-d --damage WORD@CYCLE", max_cycles as "--max-cycles N"
}

SurveyOptions is cli.Cli {
  words as "-w --words WORDS", damage as "-d --damage WORD@CYCLE", max_cycles as "--max-cycles N"
}

AssembleOptions is cli.Cli { out as "-o --out FILE" }

type BadInput { message: Text }

const bad_input_code: u8 = 2
const lost_output_code: u8 = 101

table exit_code(ending: Ending) -> u8 {
  :halted              => 0
  :machine_check(_, _) => 1
  :crashed(_)          => 3
  :out_of_cycles       => 4
}

fn main() -> u8 {
  command = cli.read<Command>("mcheck") catch e { return cli.report(e) }
  perform(command) catch e {
    match e {
      BadInput(bad) => io.report(bad_input_code, "mcheck: {system.unquoted_line(bad.message)}")
      DidNotHalt(undamaged) => {
        how = report.ending_text(undamaged.finish)
        io.report(
          bad_input_code,
          "mcheck: the undamaged run didn't halt. {system.unquoted_line(how)}",
        )
      }
      io.Error(error) => io.report(bad_input_code, "mcheck: {error}")
      LostOutput(lost) => io.report(lost_output_code, "mcheck: output was lost: {lost.error}")
    }
  }
}

fn perform(command: Command) -> u8 {
  match command {
    :run(file, options) => return exit_code(run(file, options))
    :survey(file, options) => print_survey(file, options)
    :assemble(source, options) => assemble(source, options)
  }

  0
}

fn run(file: cli.File, options: RunOptions) -> Ending {
  assembly = read_program(file)
  damages = options.damage.map(text => parse_damage(text, assembly.labels))
  setup = setup_of(assembly, options.keep_newest)
  standard: Standard? = if options.compare { Standard.new(setup, options.max_cycles) } else { none }
  max_cycles = standard?.limit else options.max_cycles
  plan = Plan { damages, max_cycles, is_traced: options.trace }
  ending = print_run(setup, plan, options.damage)

  // Judging runs the program again, which keeps all of that work out of a plain run.
  if standard is some(against) { print_verdict(against, plan.damages) }
  ending
}

// Prints the run as it goes, and then its report. The names are the damages as the user wrote them.
fn print_run(setup: Setup, plan: Plan, names: [Text]) -> Ending {
  var stories = Stories.new(plan.damages), printer = RunPrinter.new(plan.is_traced)
  finish = session.run(setup, plan, happening => {
    stories.observe(happening)
    printer.observe(happening)
  })

  text = report.text(finish, names, stories.finish(finish.machine))
  output.print_now("\n{text.trim_end()}")
  finish.ending
}

fn print_verdict(standard: Standard, damages: [Damage]) {
  output.print_now("\n{report.verdict_line(standard.judge(damages))}")
}

fn print_survey(file: cli.File, options: SurveyOptions) {
  assembly = read_program(file)
  damages = options.damage.map(text => parse_damage(text, assembly.labels))
  chosen = parse_words(options.words, assembly.labels)
  standard = Standard.new(setup_of(assembly, options.keep_newest), options.max_cycles)
  words = if options.words.is_empty() { survey.default_words(standard, damages) } else { chosen }
  output.print_now(report.survey_text(survey.take_survey(standard, damages, words), assembly))
}

fn assemble(source: cli.File, options: AssembleOptions) {
  program = read_assembly(source).program
  if io.is_same_file(source.path(), options.out.path()) {
    fail BadInput { message: "--out is the source file" }
  }

  refuse_assembly_name(options.out)
  io.save(options.out.path(), image.encode(program))
}

fn setup_of(assembly: Assembly, keep_newest: Bool) -> Setup {
  Setup {
    program: assembly.program,
    policy: if keep_newest { :keep_newest } else { :keep_gravest },
  }
}

fn read_program(file: cli.File) -> Assembly {
  if is_assembly(file.path()) { read_assembly(file) } else { read_image(file) }
}

fn is_assembly(path: Path) -> Bool { path.display().ends_with(".asm") }

fn read_assembly(file: cli.File) -> Assembly {
  source = io.read_text(file.path())
  assembler.assemble(source) catch e {
    fail BadInput { message: "{file.text()}:{e.line}: {e.message}" }
  }
}

fn read_image(file: cli.File) -> Assembly {
  bytes = io.read(file.path(), max_bytes: image.max_bytes)
  program = image.decode(bytes) catch e { fail BadInput { message: "{file.text()}: {e.message}" } }
  Assembly { program }
}

fn refuse_assembly_name(file: cli.File) {
  option = "--out {file.text()}"
  path = file.path()
  if is_assembly(path) {
    reject(option, "a name that ends in .asm is for assembly, not bytes")
  }

  // A save writes to the file that a link leads to, even if it has to create it.
  if is_assembly(file_details.resolve_link(path)) {
    reject(option, "it's a link to a name that ends in .asm, which is for assembly, not bytes")
  }
}

fn parse_damage(text: Str, labels: Labels) -> Damage {
  option = "--damage {text}"
  (word, some(cycle_text)) = text.cut('@') else reject(option, "expected WORD@CYCLE")
  cycle = cycle_text.parse_digits(10) else reject(option, "the cycle has to be a number from 0 up")
  Damage { address: parse_word(word, labels, option), cycle }
}

// Returns each word that's in any of the ranges, in rising order.
fn parse_words(ranges: [Text], labels: Labels) -> List<Address> {
  var is_chosen = List.filled(memory_words, false)
  for range in ranges {
    option = "--words {range}"
    (first_text, last_text) = range.cut_text("..")
    first = parse_word(first_text, labels, option)
    last = parse_word(last_text else first_text, labels, option)
    if last < first { reject(option, "the range goes backward") }
    for address in first..=last { is_chosen[address] = true }
  }

  List.filled_by(memory_words, address => u16(address)).filter(address => is_chosen[address])
}

fn parse_word(text: Str, labels: Labels, option: Str) -> Address {
  if assembler.evaluate(text, labels) is some(number) and u16.of(number) is some(address) {
    return address
  }

  reject(option, "the word has to be an address from 0 to 65535, or one of the program's labels")
}

fn reject(option: Str, reason: Str) -> never { fail BadInput { message: "{option}: {reason}" } }
