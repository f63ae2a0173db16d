// The processor: it carries out one instruction a cycle, and raises machine checks.
import ./bank { Bank, Cause, Logged, Record }
import ./decide { Action, Counter, Field, Mistake }
import ./storage { Address, Place, Storage, Tag, Word, memory_words, register }

// A program's words, which are loaded at address 0.
pub type Program = List<u32> where it.size <= memory_words

pub type Machine {
  pub readonly words: Storage,
  pub readonly errors: Bank = Bank.new(),
  pub readonly pc: Counter = 0,
  pub readonly handler: Address? = none,

  // The address of the instruction that faulted, for as long as its handler runs.
  pub readonly interrupted: Counter? = none,
}

// What an observer sees of one cycle.
pub type Event =
  | quiet
  | printed(u32)
  | erased(Place, Tag)  // A clean value overwrote poison.
  | copied(PoisonCopy)
  | checked(Record, Logged)
  | halted
  | crashed(Mistake)

pub data PoisonCopy {
  tag: Tag,
  from: Place,
  to: Place,
  erased: Tag?,     // the poison that was there before
  logged: Logged?,  // Only a load from memory is logged.
}

pub fn Machine.new(program: Program) -> Machine {
  var words = Storage.new()
  for address, bits in program { words.set(address, :clean(bits)) }
  Machine { words }
}

// Poisons a word of memory, which the processor doesn't notice. Returns the poison that was there.
pub fn Machine.damage(edit self, address: Address, tag: Tag) -> Tag? {
  @write(address, :poison(tag))
}

pub inline fn Machine.step(edit self) -> Event { @perform(decide.decide(@words, @pc)) }

inline fn Machine.perform(edit self, action: Action) -> Event {
  match action {
    :go_on => @go_to(@pc + 1)
    :write(number, value) => @finish_with(register(number), value)
    :transfer(from, to) => match @words.get(from) {
      :clean(value) => @finish_with(to, value)
      :poison(tag) => @copy_poison(tag, from, to)
    }
    :jump(target) => @go_to(target)
    :call(link, target) => {
      event = @finish_with(register(link), u32(@pc + 1))
      @pc = target
      event
    }
    :output(value) => {
      @pc += 1
      :printed(value)
    }
    :halt => :halted
    :set_handler(address) => {
      @handler = address
      @go_to(@pc + 1)
    }
    :retry => @go_to(@interrupted.take() else return :crashed(:not_in_handler))
    :skip => @go_to((@interrupted.take() else return :crashed(:not_in_handler)) + 1)
    :read_field(number, slot, field) => {
      @finish_with(register(number), field_value(@errors.slots[slot], field))
    }
    :clear_slot(slot) => {
      @errors.clear(slot)
      @go_to(@pc + 1)
    }
    :read_lost_flag(number) => {
      has_lost = @errors.take_lost_flag()
      @finish_with(register(number), if has_lost { 1 } else { 0 })
    }
    :fault(:poison(cause, place, tag)) => @raise_check(cause, place, tag)
    :fault(:mistake(mistake)) => :crashed(mistake)
  }
}

inline fn Machine.go_to(edit self, next: Counter) -> Event {
  @pc = next
  :quiet
}

// Ends an instruction by writing a clean value.
inline fn Machine.finish_with(edit self, place: Place, value: u32) -> Event {
  @pc += 1
  if @write(place, :clean(value)) is some(tag) { :erased(place, tag) } else { :quiet }
}

// Returns the poison that was overwritten.
inline fn Machine.write(edit self, place: Place, word: Word) -> Tag? {
  erased = if @words.get(place) is :poison(tag) { some(tag) } else { none }
  @words.set(place, word)
  erased
}

fn Machine.copy_poison(edit self, tag: Tag, from: Place, to: Place) -> Event {
  record = Record { severity: :deferred, cause: :load, site: u16(@pc), place: from, tag }
  logged = if from < memory_words { some(@errors.log(record)) } else { none }
  erased = @write(to, :poison(tag))
  @pc += 1
  :copied(PoisonCopy { tag, from, to, erased, logged })
}

// The instruction has no effect. A handler can't be interrupted, since there's room for only one
// return address.
fn Machine.raise_check(edit self, cause: Cause, place: Place, tag: Tag) -> Event {
  var record = Record { severity: :fatal, cause, site: u16(@pc), place, tag }
  if @handler is some(handler) and @interrupted is none {
    record.severity = :recoverable
    @interrupted = @pc
    @pc = handler
  }

  :checked(record, @errors.log(record))
}

// Every field of an empty slot reads as 0.
fn field_value(slot: Record?, field: Field) -> u32 {
  record = slot else return 0
  match field {
    :severity => record.severity.level
    :cause => record.cause.code
    :site => record.site
    :place => u32(record.place)
  }
}
