// Puts a run or a survey into words.
import unicode
import ./assembler { Assembly }
import ./bank { Bank, Cause, Logged }
import ./decide { Mistake }
import ./isa
import ./session { Cycle, Finish, Happening, Step }
import ./storage { Place, Tag, place_name }
import ./stories { Account, Entry, Incident, Outcome, Story }
import ./survey { Span, Survey }
import ./verdicts { Judgement, Verdict }

const places_listed = 6
const trace_cycle_width = 11
const trace_instruction_width = 26

// The names are the damages as the user wrote them, one for each story.
pub fn text(finish: Finish, names: [Text], account: Account) -> Text {
  require names.size == account.stories.size

  var report = "{ending_text(finish)}\n"
  for index, story in account.stories {
    outcome = explanation(story.outcome(), account.handler_running_since)
    report.add("\nDamage {index + 1} ({names[index]}): {outcome}\n{events_text(story)}")
  }

  if not account.stories.is_empty() { report.add("\n{bank_text(finish.machine.errors)}") }
  report
}

pub fn trace_line(happening: Happening) -> Text {
  (cycle, instruction) = match happening {
    :damaged(landing) => (landing.damage.cycle, "")
    :ran(step) => (step.cycle, instruction_text(step))
  }

  var notes = List<Text>()
  stories.each_incident(happening, (tag, incident) => {
    notes.push("{damage_name(tag)}: {incident_text(incident)}")
  })

  when = "cycle {cycle}".pad_end(trace_cycle_width)
  "{when} {instruction.pad_end(trace_instruction_width)} {notes.join("; ")}".trim_end()
}

pub fn verdict_line(judgement: Judgement) -> Text {
  line = "Verdict: {judgement.verdict.name}."
  difference = judgement.difference else return line
  was = value_text(difference.printed)
  "{line} Output {difference.position + 1} was {was}, and should be {value_text(difference.expected)}."
}

fn value_text(value: u32?) -> Text { value.map(number => "{number}") else "nothing" }

pub fn survey_text(survey: Survey, assembly: Assembly) -> Text {
  names = word_names(assembly)
  var lines = "", pairs = List.filled(Verdict.all.size, 0)
  for address, spans in survey {
    name = names.get(address) else ""
    lines.add("word {address}{name}: {spans.map(span => span_text(span)).join(", ")}\n")
    for span in spans { pairs[Int(span.verdict)] += span.last - span.first + 1 }
  }

  totals = Verdict.all.map(verdict => "{pairs[Int(verdict)]} {verdict.name}")
  "{lines}\nTotal: {totals.join(", ")}"
}

// Returns what follows the address of each of the program's words, such as " (prices+2)".
fn word_names(assembly: Assembly) -> List<Text> {
  var first_labels = Map<Size, Str>()
  for label, address in assembly.labels { _ = first_labels.get_or_insert(address, label) }

  var names = List<Text>(), nearest: Size? = none
  for address in 0..assembly.program.size {
    if first_labels.has(address) { nearest = address }
    names.push(match nearest {
      none => ""
      some(at) if at == address => " ({first_labels[at]})"
      some(at) => " ({first_labels[at]}+{address - at})"
    })
  }

  names
}

fn span_text(span: Span) -> Text {
  cycles = if span.first == span.last { "{span.first}" } else { "{span.first}-{span.last}" }
  "{cycles} {span.verdict.name}"
}

pub fn ending_text(finish: Finish) -> Text {
  after = "after {finish.cycles.with_noun("cycle")}"
  match finish.ending {
    :halted => "The program halted normally {after}."
    :machine_check(cause, tag) => "A machine check stopped the program {after}: {use_name(cause)} depended on {damage_name(tag)}."
    :crashed(mistake) =>
      "The program crashed at address {finish.machine.pc} {after}: {mistake_text(mistake)}."
    :out_of_cycles => "The program was still running {after}, which is the limit."
  }
}

fn explanation(outcome: Outcome, handler_running_since: Cycle?) -> Text {
  match outcome {
    :too_late => "too late. The run ended before this cycle."
    :overwritten => "overwritten. The word got a new value before anything read it."
    :discarded => "discarded. It was copied, but each copy was overwritten unused."
    :covered => "covered. Nothing used it, and other poison replaced its last copy."
    :latent => "latent. Nothing read the word after it was damaged."
    :carried => "carried. It was copied, but nothing depended on a copy."
    :handled => "handled. The program depended on it, and its handler was called."
    :fatal => if handler_running_since is some(cycle) {
      call = "The check at cycle {cycle} called the handler, and no retry or skip had ended it."
      "fatal. It was used while the handler was running. {call}"
    } else {
      "fatal. The program depended on it, and had no handler."
    }
  }
}

fn events_text(story: Story) -> Text {
  var rows = List<List<Text>>(), told = 0
  for entry in story.highlights() {
    skipped = entry.position - told
    if skipped > 0 { rows.push(["...", "", "{skipped.with_noun("more event")}"]) }
    rows.push(entry_row(entry))
    told = entry.position + 1
  }

  if not story.remaining.is_empty() {
    rows.push(["at the end", "", "the poison is still in {places_text(story.remaining)}"])
  }

  indented_table(rows)
}

fn entry_row(entry: Entry) -> List<Text> {
  instruction = entry.step.map(step => instruction_text(step)) else ""
  ["cycle {entry.cycle}", instruction, incident_text(entry.incident)]
}

fn instruction_text(step: Step) -> Text {
  instruction = match step.fetched {
    none => "(no such word)"
    some(:poison(_)) => "(poison)"
    some(:clean(bits)) => isa.decode(bits)?.text() else "word 0x{Int(bits).hex(8)}"
  }

  "{step.pc}: {instruction}"
}

fn incident_text(incident: Incident) -> Text {
  match incident {
    :landed(place) => "{place_name(place)} is damaged"
    :copied(from, to, logged) => {
      log_note = logged.map(how => " (deferred, {logged_text(how)})") else ""
      "copied from {place_name(from)} to {place_name(to)}{log_note}"
    }
    :erased(place) => "{place_name(place)} is overwritten, and is clean again"
    :covered(place, tag) => "{place_name(place)} now holds {damage_name(tag)} instead"
    :used(record, logged) => {
      need = "{use_name(record.cause)} needs {place_name(record.place)}"
      "MACHINE CHECK: {need} ({record.severity.name}, {logged_text(logged)})"
    }
    :record_replaced(tag, advantage) =>
      "its record is lost, to make room for a {advantage.name} one of {damage_name(tag)}"
  }
}

fn logged_text(logged: Logged) -> Text {
  match logged {
    :stored(slot) => "logged in slot {slot}"
    :replaced(slot, _, :graver) => "replacing a milder record in slot {slot}"
    :replaced(slot, _, :newer) => "replacing an older record in slot {slot}"
    :dropped => "lost: the slots are full"
  }
}

table use_name(cause: Cause) -> Str {
  :load       => "a load"
  :arithmetic => "arithmetic"
  :addressing => "an address"
  :branch     => "a branch"
  :output     => "output"
  :fetch      => "an instruction fetch"
}

fn places_text(places: [Place]) -> Text {
  listed = places.first_items(places_listed).map(place => place_name(place)).join(", ")
  if places.size <= places_listed { return listed }
  "{listed} and {(places.size - places_listed).with_commas()} more"
}

fn bank_text(errors: Bank) -> Text {
  var rows = List<List<Text>>()
  for slot, held in errors.slots {
    record = held else continue
    rows.push([
      "slot {slot}",
      "{record.severity.name}",
      "{record.cause.name}",
      "site {record.site}",
      place_name(record.place),
      damage_name(record.tag),
    ])
  }

  flag = if errors.has_lost { "the lost flag is SET" } else { "the lost flag is clear" }
  "Error registers at the end: {rows.size.with_noun("record")}, and {flag}.\n{indented_table(rows)}"
}

fn indented_table(rows: [List<Text>]) -> Text {
  unicode.format_table(rows, []).lines().map(line => "  {line}\n").join("")
}

// People count damages from 1.
fn damage_name(tag: Tag) -> Text { "damage {Int(u32(tag)) + 1}" }

fn mistake_text(mistake: Mistake) -> Text {
  match mistake {
    :not_an_instruction(bits) => "0x{Int(bits).hex(8)} isn't an instruction"
    :bad_address(address) => "there's no address {address}"
    :bad_slot(slot) => "there's no error slot {slot}"
    :not_in_handler => "there's no handler to return from"
  }
}
