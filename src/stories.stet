// Follows each damage through a run, by the tags in the events, and says how it turned out.
import ./bank { Advantage, Logged, Record }
import ./machine { Machine }
import ./session { Cycle, Damage, Happening, Landing, Step }
import ./storage { Place, Tag, place_count }

// A loop can copy poison forever, so a story keeps only this many of its first and last entries,
// and the one that its outcome rests on.
const first_entries = 8
const last_entries = 4

pub type Outcome =
  | too_late     // The run ended before the damage's cycle.
  | overwritten  // It was overwritten before it was read.
  | discarded    // It was copied, but never used, and no copy is left.
  | covered      // It was never used, and other poison took the place of its last copy.
  | latent       // It was never read, and is still there.
  | carried      // It was copied, but never used, and is still there.
  | handled      // It was used, and each time the handler was called.
  | fatal        // It was used, and that stopped the program.

pub type Incident =
  | landed(Place)
  | copied(from: Place, to: Place, Logged?)
  | erased(Place)
  | covered(Place, Tag)
  | used(Record, Logged)
  | record_replaced(Tag, Advantage)

pub data Entry {
  position: Size,  // how many of its story's entries come before it
  cycle: Int,
  step: Step?,  // This is none if damage did it, and not an instruction.
  incident: Incident,
}

pub type Story {
  pub readonly opening: List<Entry> = [],
  pub readonly omitted: Size = 0,  // the entries between the opening and the closing
  pub readonly closing: List<Entry> = [],
  pub readonly remaining: List<Place> = [],  // where its poison is when the run ends
  was_copied: Bool = false,
  was_fatal: Bool = false,
  first_use: Entry? = none,
  last_removal: Entry? = none,  // the latest copy to be erased or covered
}

pub fn Story.outcome(self) -> Outcome {
  if @opening.is_empty() { return :too_late }
  if @was_fatal { return :fatal }
  if @first_use is not none { return :handled }
  if not @remaining.is_empty() {
    return if @was_copied { :carried } else { :latent }
  }

  if @last_removal is some(entry) and entry.incident is :covered(_, _) { return :covered }
  if @was_copied { :discarded } else { :overwritten }
}

// Returns the entries to show, in order.
pub fn Story.highlights(self) -> List<Entry> {
  grounds = match @outcome() {
    :handled => @first_use
    :discarded | :covered => @last_removal
    // The landing and the first copy are in the opening, and nothing can push out a fatal check.
    :too_late | :overwritten | :latent | :carried | :fatal => none
  }

  var entries = copy @opening
  if grounds is some(entry) and 0 <= entry.position - @opening.size < @omitted {
    entries.push(entry)
  }

  entries + @closing
}

// It's too long to be inlined unasked, and a call would slow every run that has many events.
inline fn Story.add(edit self, cycle: Int, step: Step?, incident: Incident) {
  entry = Entry { position: @opening.size + @omitted + @closing.size, cycle, step, incident }
  match incident {
    :landed(_) | :record_replaced(_, _) => {}
    :copied(_, _, _) => @was_copied = true
    :erased(_) | :covered(_, _) => @last_removal = entry
    :used(record, _) => {
      if @first_use is none { @first_use = entry }
      @was_fatal = record.severity == :fatal
    }
  }

  if @opening.size < first_entries { return @opening.push(entry) }
  if @closing.size == last_entries {
    _ = @closing.remove(0)
    @omitted += 1
  }

  @closing.push(entry)
}

// What there is to tell of a run that has ended.
pub data Account {
  stories: List<Story>,  // one for each damage, in the plan's order

  // If the handler was still running, this is the cycle of the check that called it.
  handler_running_since: Cycle?,
}

pub type Stories { by_tag: List<Story>, handler_called_in: Cycle? = none }

pub fn Stories.new(damages: [Damage]) -> Stories { Stories { by_tag: damages.map(_ => Story {}) } }

// This and `each_incident` are inlined, since a call would slow every run that has many events.
pub inline fn Stories.observe(edit self, happening: Happening) {
  (cycle, step): (Cycle, Step?) = match happening {
    :damaged(landing) => (landing.damage.cycle, none)
    :ran(ran) => (ran.cycle, some(ran))
  }

  each_incident(happening, (tag, incident) => @by_tag[u32(tag)].add(cycle, step, incident))
  if happening is :ran(ran)
      and ran.event is :checked(record, _)
      and record.severity == :recoverable {
    @handler_called_in = cycle
  }
}

// Takes the machine as the run left it.
pub fn Stories.finish(take self, machine: Machine) -> Account {
  var stories = take @by_tag
  for place in 0..place_count {
    if machine.words.get(place) is :poison(tag) { stories[u32(tag)].remaining.push(place) }
  }

  handler_running_since = if machine.interrupted is none { none } else { @handler_called_in }
  Account { stories, handler_running_since }
}

// One happening can touch three damages: the one that's copied, the one that it lands on, and the
// one whose record it replaces.
pub inline fn each_incident(happening: Happening, visit: fn(Tag, Incident)) {
  match happening {
    :damaged(Landing { tag, damage, erased }) => {
      visit(tag, :landed(damage.address))
      if erased is some(other) { visit(other, :covered(damage.address, tag)) }
    }
    :ran(step) => match step.event {
      :quiet | :printed(_) | :halted | :crashed(_) => {}
      :erased(place, tag) => visit(tag, :erased(place))
      :copied(poison) => {
        visit(poison.tag, :copied(poison.from, poison.to, poison.logged))
        if poison.erased is some(other) and other != poison.tag {
          visit(other, :covered(poison.to, poison.tag))
        }

        if poison.logged is some(logged) { visit_replaced(logged, poison.tag, visit) }
      }
      :checked(record, logged) => {
        visit(record.tag, :used(record, logged))
        visit_replaced(logged, record.tag, visit)
      }
    }
  }
}

// If the record of the damage `tag` pushed out another, that's an incident of the other's damage.
inline fn visit_replaced(logged: Logged, tag: Tag, visit: fn(Tag, Incident)) {
  if logged is :replaced(_, lost, advantage) { visit(lost.tag, :record_replaced(tag, advantage)) }
}
