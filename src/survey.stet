// Judges one extra damage for each word and each cycle, without making a run for each.
//
// Poison makes no difference until its word is next accessed. So all of the cycles since a word's
// last access share one verdict. If the next access is a read, one run from there finds it. If it's
// an overwrite, or there's none, it's the base run's.
import ./decide
import ./machine { Machine }
import ./manual
import ./plain_verdicts { summary }
import ./session { Cycle, Damage, Plan, Run }
import ./shortcuts { verdict_with }
import ./storage { Address, memory_words }
import ./verdicts { Standard, Trial, Verdict }

// Both ends are included.
pub data Span { first: Cycle, last: Cycle, verdict: Verdict }

// Each word's spans, in the order that the words were given.
pub type Survey = Map<Address, List<Span>>

// The words of memory that one instruction reads and overwrites.
data Access { fetched: Address?, loaded: Address? = none, stored: Address? = none }

// Returns the program's words, and any other that the base run loads or stores, in rising order.
pub fn default_words(standard: Standard, damages: [Damage]) -> List<Address> {
  var words = Set.of(List.filled_by(standard.setup.program.size, address => u16(address)))
  var base = Trial.start(standard, damages)
  while base.run.ending is none {
    access = next_access(base.run.machine)
    if (access.loaded else access.stored) is some(word) { words.add(word) }
    base.advance(standard, 1)
  }

  words.keys().sorted()
}

pub fn take_survey(standard: Standard, damages: [Damage], words: [Address]) -> Survey {
  spec cycles = summary(standard.setup, damages, standard.limit).cycles
  claim every word: Address { result.has(word) == words.has(word) }

  // Each cycle of the base run is in one span, whose verdict is that of a whole run with that
  // damage.
  claim every word, spans in result {
    are_in_order(spans) and end_of(spans) == cycles and are_true(spans, standard, damages, word)
  }

  base_verdict = standard.judge(damages).verdict
  var survey: Survey = Map.of(words, word => (word, List<Span>()))
  var base = Trial.start(standard, damages)
  while base.run.ending is none {
    invariant base.is_of(standard, damages)
    invariant every word, spans in survey {
      is_surveyed(spans, standard, damages, word, base.run.cycle)
    }

    survey_cycle(edit survey, base, standard, base_verdict)
    base.advance(standard, 1)
  }

  end = base.run.cycle
  proof plain_verdicts.stays_ended(standard.setup, damages, end, standard.limit)
  prove every word: Address { verdict_with(standard, damages, word, end) == base_verdict } by {
    shortcuts.late_damage_misses(standard, damages, word, end)
  }

  for address, edit spans in survey {
    invariant every word, others in survey {
      is_surveyed(others, standard, damages, word, end)
        and (_rest.has(word) or end_of(others) == end)
    }

    extend(edit spans, end - 1, base_verdict)

    // This step makes the proof much quicker.
    prove are_true(spans, standard, damages, address)
  }

  survey
}

// Settles the verdicts of the words that the base run's next instruction accesses.
fn survey_cycle(edit survey: Survey, base: Trial, standard: Standard, base_verdict: Verdict) {
  spec damages = base.run.damages()
  proved require base.is_of(standard, damages) and base.run.ending is none
  proved require base_verdict == plain_verdicts.verdict(standard.setup, damages, standard.limit)
  proved require every word, spans in survey {
    is_surveyed(spans, standard, damages, word, base.run.cycle)
  }

  claim every word: Address { survey.has(word) == (old survey).has(word) }
  claim every word, spans in survey {
    is_surveyed(spans, standard, damages, word, base.run.cycle + 1)
  }

  cycle = base.run.cycle
  access = next_access(base.run.machine)
  prove every word: Address {
    if access.fetched != word and access.loaded != word {
      verdict_with(standard, damages, word, cycle)
        == if access.stored == word {
          base_verdict
        } else {
          verdict_with(standard, damages, word, cycle + 1)
        }
    }
  } by {
    shortcuts.unread_damage_can_wait(standard, damages, word, cycle)
  }

  if access.fetched is some(word) and edit survey.get(word) is some(spans) {
    extend(edit spans, cycle, verdict_if_damaged(base, standard, word))
  }

  if access.loaded is some(word) and edit survey.get(word) is some(spans) {
    extend(edit spans, cycle, verdict_if_damaged(base, standard, word))
  }

  if access.stored is some(word) and edit survey.get(word) is some(spans) {
    extend(edit spans, cycle, base_verdict)
  }
}

fn next_access(machine: Machine) -> Access {
  claim every word: Address {
    manual.reads(machine.words, machine.pc, word)
        == (result.fetched == word or result.loaded == word)
      and (manual.target(machine.words, machine.pc) == Int(word)) == (result.stored == word)
  }

  fetched = u16.of(machine.pc)
  :transfer(from, to) = decide.decide(machine.words, machine.pc) else return Access { fetched }
  Access { fetched, loaded: u16.of(from), stored: u16.of(to) }
}

fn verdict_if_damaged(base: Trial, standard: Standard, word: Address) -> Verdict {
  proved require base.is_of(standard, base.run.damages()) and base.run.ending is none
  claim result == verdict_with(standard, base.run.damages(), word, base.run.cycle)

  var trial = copy base
  trial.add_damage(word)
  trial.finish(standard).verdict
}

// Gives the verdict to each cycle up to `last` that has none yet. There may be no such cycle, as
// when an instruction is fetched and then overwrites itself.
fn extend(edit spans: List<Span>, last: Cycle, verdict: Verdict) {
  proved require are_in_order(spans)
  claim are_in_order(spans) and end_of(spans) == max(end_of(old spans), last + 1)
  claim every span in spans {
    every cycle in span.first..=span.last {
      (end_of(old spans) <= cycle <= last and span.verdict == verdict) or any earlier in old spans {
        earlier.first <= cycle <= earlier.last and earlier.verdict == span.verdict
      }
    }
  }

  first = spans.last().map(span => span.last + 1) else 0
  if first > last { return }
  if edit spans.last() is some(span) and span.verdict == verdict {
    span.last = last
  } else {
    spans.push(Span { first, last, verdict })
  }
}

// The first cycle that has no verdict yet.
spec fn end_of(spans: [Span]) -> Int {
  if spans.size == 0 { 0 } else { spans[spans.size - 1].last + 1 }
}

// They start at cycle 0 and leave no gaps, and neighbors of one verdict are joined.
spec fn are_in_order(spans: [Span]) -> Bool {
  (spans.size == 0 or spans[0].first == 0)
    and (every span in spans { span.first <= span.last })
    and every i in 1..spans.size {
      spans[i].first == spans[i - 1].last + 1 and spans[i].verdict != spans[i - 1].verdict
    }
}

spec fn are_true(spans: [Span], standard: Standard, damages: [Damage], word: Address) -> Bool {
  every span in spans {
    every cycle: Cycle {
      if span.first <= cycle <= span.last {
        verdict_with(standard, damages, word, cycle) == span.verdict
      }
    }
  }
}

// The cycles before `now` that have no verdict yet will share that of `now`.
spec fn is_surveyed(
  spans: [Span],
  standard: Standard,
  damages: [Damage],
  word: Address,
  now: Cycle,
) -> Bool {
  are_in_order(spans)
    and are_true(spans, standard, damages, word)
    and end_of(spans) <= now
    and every cycle: Cycle {
      if end_of(spans) <= cycle < now {
        verdict_with(standard, damages, word, cycle) == verdict_with(standard, damages, word, now)
      }
    }
}
