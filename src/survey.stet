// Judges one extra damage for each word and each cycle, without making a run for each.
//
// Poison makes no difference until its word is next accessed. So all of the cycles since a word's
// last access share one verdict. If the next access is a read, one run from there finds it. If it's
// an overwrite, or there's none, it's the base run's.
import ./decide
import ./machine { Machine, Program }
import ./session { Cycle, Damage, Plan, Run }
import ./storage { Address, memory_words }
import ./verdicts { Standard, Trial, Verdict }

// Both ends are included.
pub data Span { first: Cycle, last: Cycle, verdict: Verdict }

// Each word's spans, in the order that the words were given.
pub type Survey = Map<Address, List<Span>>

// The words of memory that one instruction reads and overwrites.
data Access { fetched: Address?, loaded: Address? = none, stored: Address? = none }

// Returns the program's words, and any other that the base run loads or stores, in rising order.
pub fn default_words(standard: Standard, damages: [Damage]) -> List<Address> {
  var words = Set.of(List.filled_by(standard.program.size, address => u16(address)))
  var base = Trial.start(standard, damages)
  while base.run.ending is none {
    access = next_access(base.run.machine)
    if (access.loaded else access.stored) is some(word) { words.add(word) }
    base.advance(standard, 1)
  }

  words.keys().sorted()
}

pub fn take_survey(standard: Standard, damages: [Damage], words: [Address]) -> Survey {
  base_verdict = standard.judge(damages).verdict
  var survey: Survey = Map.of(words, word => (word, List<Span>()))
  var base = Trial.start(standard, damages)
  while base.run.ending is none {
    cycle = base.run.cycle
    access = next_access(base.run.machine)
    for read_word in [access.fetched, access.loaded] {
      word = read_word else continue
      edit spans = survey.get(word) else continue
      extend(edit spans, cycle, verdict_if_damaged(base, standard, word))
    }

    if access.stored is some(word) and edit survey.get(word) is some(spans) {
      extend(edit spans, cycle, base_verdict)
    }

    base.advance(standard, 1)
  }

  for _, edit spans in survey { extend(edit spans, base.run.cycle - 1, base_verdict) }
  survey
}

fn next_access(machine: Machine) -> Access {
  fetched = u16.of(machine.pc)
  :transfer(from, to) = decide.decide(machine.words, machine.pc) else return Access { fetched }
  Access { fetched, loaded: u16.of(from), stored: u16.of(to) }
}

fn verdict_if_damaged(base: Trial, standard: Standard, word: Address) -> Verdict {
  var trial = copy base
  trial.add_damage(word)
  trial.finish(standard).verdict
}

// Gives the verdict to each cycle up to `last` that has none yet. There may be no such cycle, as
// when an instruction is fetched and then overwrites itself.
fn extend(edit spans: List<Span>, last: Cycle, verdict: Verdict) {
  first = spans.last().map(span => span.last + 1) else 0
  if first > last { return }
  if edit spans.last() is some(span) and span.verdict == verdict {
    span.last = last
  } else {
    spans.push(Span { first, last, verdict })
  }
}
