// Follows each damage through a run, by the tags in the events, and says how it turned out.
import ./bank { Advantage, Logged, Record }
import ./session { Damage, Happening, Landing, Step }
import ./storage { Place, Storage, Tag, place_count }

// A loop can copy poison forever, so a story keeps only this many of its first and last entries,
// and the one that its outcome rests on.
const first_entries = 8
const last_entries = 4

pub type Outcome =
  | too_late     // The run ended before the damage's cycle.
  | overwritten  // It was overwritten before it was read.
  | discarded    // It was copied, but never used, and no copy is left.
  | covered      // It was never used, and other poison took the place of its last copy.
  | latent       // It was never read, and is still there.
  | carried      // It was copied, but never used, and is still there.
  | handled      // It was used, and each time the handler was called.
  | fatal        // It was used, and that stopped the program.

pub type Incident =
  | landed(Place)
  | copied(from: Place, to: Place, Logged?)
  | erased(Place)
  | covered(Place, Tag)
  | used(Record, Logged)
  | record_replaced(Tag, Advantage)

pub data Entry {
  position: Size,  // how many of its story's entries come before it
  cycle: Int,
  step: Step?,  // This is none if damage did it, and not an instruction.
  incident: Incident,
}

pub type Story {
  pub readonly opening: List<Entry> = [],
  pub readonly omitted: Size = 0,  // the entries between the opening and the closing
  pub readonly closing: List<Entry> = [],
  pub readonly remaining: List<Place> = [],  // where its poison is when the run ends
  pub readonly last_handled: Int? = none,    // the cycle of its latest check to call the handler
  was_copied: Bool = false,
  was_fatal: Bool = false,
  first_use: Entry? = none,
  last_removal: Entry? = none,  // the latest copy to be erased or covered
}

pub fn Story.outcome(self) -> Outcome {
  if @opening.is_empty() { return :too_late }
  if @was_fatal { return :fatal }
  if @first_use is not none { return :handled }
  if not @remaining.is_empty() {
    return if @was_copied { :carried } else { :latent }
  }

  if @last_removal is some(entry) and entry.incident is :covered(_, _) { return :covered }
  if @was_copied { :discarded } else { :overwritten }
}

// Returns the entries to show, in order.
pub fn Story.highlights(self) -> List<Entry> {
  grounds = match @outcome() {
    :handled => @first_use
    :discarded | :covered => @last_removal
    // The landing and the first copy are in the opening, and nothing can push out a fatal check.
    :too_late | :overwritten | :latent | :carried | :fatal => none
  }

  var entries = copy @opening
  if grounds is some(entry) and 0 <= entry.position - @opening.size < @omitted {
    entries.push(entry)
  }

  entries + @closing
}

// It's too long to be inlined unasked, and a call would slow every run that has many events.
inline fn Story.add(edit self, cycle: Int, step: Step?, incident: Incident) {
  entry = Entry { position: @opening.size + @omitted + @closing.size, cycle, step, incident }
  match incident {
    :landed(_) | :record_replaced(_, _) => {}
    :copied(_, _, _) => @was_copied = true
    :erased(_) | :covered(_, _) => @last_removal = entry
    :used(record, _) => {
      if @first_use is none { @first_use = entry }
      @was_fatal = record.severity == :fatal
      if not @was_fatal { @last_handled = cycle }
    }
  }

  if @opening.size < first_entries { return @opening.push(entry) }
  if @closing.size == last_entries {
    _ = @closing.remove(0)
    @omitted += 1
  }

  @closing.push(entry)
}

pub type Stories { by_tag: List<Story> }

pub fn Stories.new(damages: [Damage]) -> Stories { Stories { by_tag: damages.map(_ => Story {}) } }

pub fn Stories.observe(edit self, happening: Happening) {
  (cycle, step): (Int, Step?) = match happening {
    :damaged(landing) => (landing.damage.cycle, none)
    :ran(ran) => (ran.cycle, some(ran))
  }

  each_incident(happening, (tag, incident) => @by_tag[u32(tag)].add(cycle, step, incident))
}

// Returns a story for each damage, in the plan's order, given the words as the run left them.
pub fn Stories.finish(take self, words: Storage) -> List<Story> {
  var stories = take @by_tag
  for place in 0..place_count {
    if words.get(place) is :poison(tag) { stories[u32(tag)].remaining.push(place) }
  }

  stories
}

// One happening can touch three damages: the one that's copied, the one that it lands on, and the
// one whose record it replaces.
pub fn each_incident(happening: Happening, visit: fn(Tag, Incident)) {
  match happening {
    :damaged(Landing { tag, damage, erased }) => {
      visit(tag, :landed(damage.address))
      if erased is some(other) { visit(other, :covered(damage.address, tag)) }
    }
    :ran(step) => match step.event {
      :quiet | :printed(_) | :halted | :crashed(_) => {}
      :erased(place, tag) => visit(tag, :erased(place))
      :copied(poison) => {
        visit(poison.tag, :copied(poison.from, poison.to, poison.logged))
        if poison.erased is some(other) and other != poison.tag {
          visit(other, :covered(poison.to, poison.tag))
        }

        if poison.logged is some(:replaced(_, lost, advantage)) {
          visit(lost.tag, :record_replaced(poison.tag, advantage))
        }
      }
      :checked(record, logged) => {
        visit(record.tag, :used(record, logged))
        if logged is :replaced(_, lost, advantage) {
          visit(lost.tag, :record_replaced(record.tag, advantage))
        }
      }
    }
  }
}
