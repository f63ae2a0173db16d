// The processor: it carries out one instruction a cycle, and raises machine checks.
part twins

import ./bank {
  Bank, Cause, Logged, Policy, Record, level, logs_alike, reads_alike, slot_count, visible,
}
import ./decide { Action, Counter, Field, Mistake, agrees_where_clean, holds_alike }
import ./manual { depends_on }
import ./storage { Address, Place, Storage, Tag, Word, memory_words, register }

// A program's words, which are loaded at address 0.
pub type Program = List<u32> where it.size <= memory_words

// All that a machine starts from.
pub data Setup { program: Program, policy: Policy = :keep_gravest }

pub type Machine {
  pub readonly words: Storage,
  pub readonly errors: Bank,
  pub readonly pc: Counter = 0,
  pub readonly handler: Address? = none,

  // The address of the instruction that faulted, for as long as its handler runs.
  pub readonly interrupted: Address? = none,
}

// What an observer sees of one cycle.
pub type Event =
  | quiet
  | printed(u32)
  | erased(Place, Tag)  // A clean value overwrote poison.
  | copied(PoisonCopy)
  | checked(Record, Logged)
  | halted
  | crashed(Mistake)

pub data PoisonCopy {
  tag: Tag,
  from: Place,
  to: Place,
  erased: Tag?,     // the poison that was there before
  logged: Logged?,  // Only a load from memory is logged.
}

pub fn Machine.new(setup: Setup) -> Machine {
  // A machine starts with its program, and with no poison, no records and no handler.
  claim every place: Place {
    result.words.get(place) == :clean(setup.program.get(place) else 0)
  }

  claim result.pc == 0 and result.handler is none and result.interrupted is none
  claim not result.errors.has_lost
    and every slot in 0..slot_count { result.errors.slots[slot] is none }
  claim result.errors.policy == setup.policy

  var words = Storage.new()
  for address, bits in setup.program { words.set(address, :clean(bits)) }
  Machine { words, errors: Bank.new(setup.policy) }
}

// Poisons a word of memory, which the processor doesn't notice. Returns the poison that was there.
pub fn Machine.damage(edit self, address: Address, tag: Tag) -> Tag? {
  claim result == poison_at(old @words, Int(address))
  claim @words.get(address) == :poison(tag)
  claim every place: Place {
    place == address or @words.get(place) == (old @words).get(place)
  }

  claim identical(self, Machine { ..old self, words: @words })

  @write(address, :poison(tag))
}

pub inline fn Machine.step(edit self) -> Event {
  spec instruction = manual.running(old @words, old @pc)
  spec opcode = manual.opcode(old @words, old @pc)
  spec source = manual.source(old @words, old @pc)
  spec target = manual.target(old @words, old @pc)
  spec cleared = manual.cleared_slot(old @words, old @pc)

  claim never panics

  // There's a machine check whenever the instruction depends on poison, and at no other time.
  claim every place: Place {
    if (old @words).get(place) is :poison(_) and depends_on(old @words, old @pc, place) {
      result is :checked(_, _)
    }
  }

  claim if result is :checked(record, _) {
    (old @words).get(record.place) == :poison(record.tag)
      and depends_on(old @words, old @pc, record.place)
  }

  // It's fatal only if no handler can be called.
  claim if result is :checked(record, _) {
    (record.severity == :fatal) == (old @handler is none or old @interrupted is not none)
  }

  // The handler is called in the instruction's place. It's running from then until `retry` goes
  // back to that instruction, or `skip` to the next.
  claim if result is :checked(record, _) and record.severity != :fatal {
    old @handler == @pc and @interrupted == record.site
  } else if opcode is 0x31 | 0x32 and old @interrupted is some(site) {
    @interrupted is none and @pc == if opcode == 0x31 { Int(site) } else { site + 1 }
  } else {
    @interrupted == old @interrupted
  }

  claim if instruction is some(running) and opcode == 0x30 {
    @handler == running.x
  } else {
    @handler == old @handler
  }

  // Only `out` prints, only `halt` halts, and only a mistake of the program's own crashes it.
  claim (result is :printed(_)) == (opcode == 0x06)
  claim if result is :printed(value) {
    instruction is some(running) and (old @words).get(running.a) == :clean(value)
  }

  claim (result is :halted) == (opcode == 0x01)
  claim (result is :crashed(_))
    == ((instruction is none and result is not :checked(_, _))
      or (opcode is 0x31 | 0x32 and old @interrupted is none))

  // A copy carries poison, any other write leaves a clean word, and no other word changes.
  claim every place: Place {
    if target != place {
      @words.get(place) == (old @words).get(place)
    } else if source is some(from) {
      @words.get(place) == (old @words).get(from)
    } else {
      @words.get(place) is :clean(_)
    }
  }

  // That leaves open what `set` and arithmetic write, as src/manual doesn't work out their values.
  // It's the value that `decide` gave, which is proved not to depend on poison.
  claim if decide.decide(old @words, old @pc) is :write(number, value) {
    @words.get(register(number)) == :clean(value)
  }

  // The report is told of each copy of poison, and of each poison that's overwritten.
  claim tells_of_poison(result, old @words, source, target)

  // A machine check or a load of poison logs one true record. Nothing else changes the error
  // registers, except that `clear` empties its slot and `lost` lowers the flag.
  spec before = old @errors
  claim if result is :checked(record, logged) {
    @errors.has_logged(before, record, logged) and is_record_of_check(record, old @words, old @pc)
  } else if opcode == 0x04 and poison_at(old @words, source) is not none {
    result is :copied(told) and has_logged_load(@errors, before, told, old @pc)
  } else if cleared is some(slot) {
    @errors.is_cleared(before, slot)
  } else {
    @errors.slots == before.slots
      and @errors.has_lost == (before.has_lost and opcode != 0x38)
      and @errors.ages_alike(before)
  }

  claim if result is :copied(told) { (told.logged is not none) == (opcode == 0x04) }

  // The next three claims are about one harm, that a handler misses an error. They don't rely on
  // `has_logged`, so they'd catch a mistake in it. A check's record is in the error registers, or
  // else the flag says that something was lost.
  claim if result is :checked(record, _) { @errors.has_lost or @errors.slots.has(record) }

  // Unless the program clears it, a record only gives way to a graver one, or with `keep_newest` to
  // one as grave, when every slot is full, and with the flag up.
  claim every slot in 0..slot_count {
    if before.slots[slot] is some(held) and @errors.slots[slot] != held and cleared != slot {
      (level(@errors.slots[slot]) > level(held)
          or (before.policy is :keep_newest and level(@errors.slots[slot]) == level(held)))
        and @errors.has_lost
        and every other in 0..slot_count { before.slots[other] is not none }
    }
  }

  // The flag stays up until the program has it in a register.
  claim if before.has_lost and not @errors.has_lost {
    opcode == 0x38 and target is some(place) and @words.get(place) == :clean(1)
  }

  // The program reads a record's four fields and the flag as they are.
  claim if instruction is some(running) and opcode is 0x33..=0x36 {
    @words.get(running.a) is :clean(value)
      and value == visible(before.slots[running.x])[opcode - 0x33]
  }

  claim if instruction is some(running) and opcode == 0x38 {
    @words.get(running.a) is :clean(value) and value == Int(before.has_lost)
  }

  @perform(decide.decide(@words, @pc))
}

inline fn Machine.perform(edit self, action: Action) -> Event {
  match action {
    :go_on => @go_to(@pc + 1)
    :write(number, value) => @finish_with(register(number), value)
    :transfer(from, to) => match @words.get(from) {
      :clean(value) => @finish_with(to, value)
      :poison(tag) => @copy_poison(tag, from, to)
    }
    :jump(target) => @go_to(target)
    :call(link, target) => {
      event = @finish_with(register(link), u32(@pc + 1))
      @pc = target
      event
    }
    :output(value) => {
      @pc += 1
      :printed(value)
    }
    :halt => :halted
    :set_handler(address) => {
      @handler = address
      @go_to(@pc + 1)
    }
    :retry => @go_to(@interrupted.take() else return :crashed(:not_in_handler))
    :skip => @go_to(Int(@interrupted.take() else return :crashed(:not_in_handler)) + 1)
    :read_field(number, slot, field) => {
      @finish_with(register(number), field_value(@errors.slots[slot], field))
    }
    :clear_slot(slot) => {
      @errors.clear(slot)
      @go_to(@pc + 1)
    }
    :read_lost_flag(number) => {
      has_lost = @errors.take_lost_flag()
      @finish_with(register(number), if has_lost { 1 } else { 0 })
    }
    :fault(:poison(cause, place, tag)) => @raise_check(cause, place, tag)
    :fault(:mistake(mistake)) => :crashed(mistake)
  }
}

inline fn Machine.go_to(edit self, next: Counter) -> Event {
  @pc = next
  :quiet
}

// Ends an instruction by writing a clean value.
inline fn Machine.finish_with(edit self, place: Place, value: u32) -> Event {
  @pc += 1
  if @write(place, :clean(value)) is some(tag) { :erased(place, tag) } else { :quiet }
}

// Returns the poison that was overwritten.
inline fn Machine.write(edit self, place: Place, word: Word) -> Tag? {
  erased = if @words.get(place) is :poison(tag) { some(tag) } else { none }
  @words.set(place, word)
  erased
}

// The hot loop is compiled once for each `stops_at`, so this and the next aren't inlined unasked.
inline fn Machine.copy_poison(edit self, tag: Tag, from: Place, to: Place) -> Event {
  record = Record { severity: :deferred, cause: :load, site: u16(@pc), place: from, tag }
  logged = if from < memory_words { some(@errors.log(record)) } else { none }
  erased = @write(to, :poison(tag))
  @pc += 1
  :copied(PoisonCopy { tag, from, to, erased, logged })
}

// The instruction has no effect. A handler can't be interrupted, since there's room for only one
// return address.
inline fn Machine.raise_check(edit self, cause: Cause, place: Place, tag: Tag) -> Event {
  var record = Record { severity: :fatal, cause, site: u16(@pc), place, tag }
  if @handler is some(handler) and @interrupted is none {
    record.severity = :recoverable
    @interrupted = record.site
    @pc = handler
  }

  :checked(record, @errors.log(record))
}

// Every field of an empty slot reads as 0.
fn field_value(slot: Record?, field: Field) -> u32 {
  record = slot else return 0
  match field {
    :severity => record.severity.level
    :cause => record.cause.code
    :site => record.site
    :place => u32(record.place)
  }
}

pub data Stepped { machine: Machine, event: Event }

// A claim can't call what edits its argument, so these two do it to a copy. No code calls them.
pub fn stepped(take machine: Machine) -> Stepped {
  claim never panics

  var next = machine
  event = next.step()
  Stepped { machine: next, event }
}

pub fn with_damage(take machine: Machine, address: Address, tag: Tag) -> Machine {
  claim never panics

  var next = machine
  _ = next.damage(address, tag)
  next
}

spec fn is_record_of_check(record: Record, words: Storage, pc: Counter) -> Bool {
  record.severity != :deferred
    and record.cause.code == manual.cause(words, pc)
    and record.site == pc
}

spec fn has_logged_load(errors: Bank, before: Bank, told: PoisonCopy, pc: Counter) -> Bool {
  logged = told.logged else return false
  site = u16.of(pc) else return false
  record = Record { severity: :deferred, cause: :load, site, place: told.from, tag: told.tag }
  errors.has_logged(before, record, logged)
}

spec fn tells_of_poison(event: Event, before: Storage, source: Int?, target: Int?) -> Bool {
  copied = poison_at(before, source)
  erased = poison_at(before, target)
  match event {
    :copied(told) =>
      copied == told.tag and source == told.from and target == told.to and erased == told.erased
    :erased(place, tag) => copied is none and target == place and erased == tag
    else => copied is none and erased is none
  }
}

spec fn poison_at(words: Storage, place: Int?) -> Tag? {
  if place is some(at) and 0 <= at < storage.place_count and words.get(at) is :poison(tag) {
    tag
  } else {
    none
  }
}
