// A slow and plain processor, written from the README's description, that calls none of the code.
// It keeps each word's true value, and beside it the number of the damage that has spoiled it.

// Severity, cause, site and place, as a program reads them.
pub type Fields = [Int; 4]

pub data Model {
  values: Map<Int, Int> = Map(),
  spoiled_by: Map<Int, Int> = Map(),
  pc: Int = 0,
  handler: Int? = none,
  interrupted: Int? = none,
  interrupted_in: Int? = none,  // the cycle of the check that the handler is running for
  slots: List<Fields> = [[0; 4], [0; 4], [0; 4], [0; 4]],
  has_lost: Bool = false,
  keeps_newest: Bool = false,
  logged_in: List<Int> = [0, 0, 0, 0],  // the cycle of each slot's record
  output: List<Int> = [],
  cycles: Int = 0,
  ending: Text = "running",
  history: Map<Int, List<Text>> = Map(),     // what has happened to each damage
  diaries: Map<Int, List<Text>> = Map(),     // the same, with each event's cycle and places
  blamed: List<Int> = [0, 0, 0, 0],          // the damage that each slot's record is about
  accesses: Map<Int, List<Access>> = Map(),  // the program's, to each word
  copied_words: List<Int> = [],              // the words of memory that were loaded or stored
}

data Access { cycle: Int, is_write: Bool }

const r0 = 65536
const modulus = 1 << 32

type Abandoned {}

// Each hit is an address and a cycle.
pub fn run(
  program: [u32],
  hits: [(Int, Int)],
  max_cycles: Int,
  keeps_newest: Bool = false,
) -> Model {
  var model = Model { keeps_newest }
  for address, word in program { model.values[address] = word }
  while model.ending == "running" and model.cycles < max_cycles {
    for damage, (address, cycle) in hits {
      if cycle == model.cycles {
        model.history[damage] = []
        model.note(damage, "landed {address}")
        model.spoil(address, damage)
      }
    }

    model.execute() catch _ {}
    model.cycles += 1
  }

  model
}

pub fn Model.outcome(self, damage: Int) -> Str {
  history = @history.get(damage) else return "too_late"
  is_left = @spoiled_by.values().has(damage)
  if history.has("fatal") { return "fatal" }
  if history.has("handled") { return "handled" }
  if is_left {
    return if history.has("copied") { "carried" } else { "latent" }
  }

  if history.last() == "covered" { return "covered" }
  if history.has("copied") { "discarded" } else { "overwritten" }
}

// Whether the program's next access to the word, from that cycle on, was to overwrite it.
pub fn Model.overwrites_unread(self, place: Int, cycle: Int) -> Bool {
  @accesses.get(place)?.first_where(access => access.cycle >= cycle)?.is_write else false
}

fn Model.note(edit self, damage: Int, what: Str) {
  entry = "{@cycles}: {what}"
  @diaries.get_or_insert(damage, []).push(entry)
}

fn Model.access(edit self, place: Int, is_write: Bool) {
  access = Access { cycle: @cycles, is_write }
  @accesses.get_or_insert(place, []).push(access)
}

fn Model.execute(edit self) {
  word = @need(@below(65536, @pc), 6)
  first_byte = word / (1 << 24)
  opcode = first_byte % 128
  a = r0 + word / (1 << 20) % 16
  b = r0 + word / (1 << 16) % 16
  number = word % 65536
  base = if first_byte >= 128 { some(b) } else { none }
  if base is not none and opcode is 0x01..=0x03 | 0x06 | 0x21 | 0x22 | 0x31 | 0x32 | 0x38 {
    @stop("crashed")
  }

  var next = @pc + 1
  match opcode {
    0x01 => @stop("halted")
    0x02 => @put(a, number)
    0x03 => @transfer(b, a)
    0x04 => {
      address = @bounded_operand(65536, base, number, 3)
      @transfer(address, a)
      if @spoiled_by.get(address) is some(damage) { @log([1, 1, @pc, address], damage) }
    }
    0x05 => {
      address = @bounded_operand(65536, base, number, 3)
      @transfer(a, address)
    }
    0x06 => {
      value = @need(a, 5)
      @output.push(value)
    }
    0x10..=0x18 => {
      x = @need(a, 2)
      y = @operand(base, number, 2)
      @put(a, calculate(opcode, x, y))
    }
    0x20 => next = @bounded_operand(65536, base, number, 4)
    0x21 => if @need(a, 4) == 0 { next = number }
    0x22 => if @need(a, 4) != 0 { next = number }
    0x23 => {
      next = @bounded_operand(65536, base, number, 4)
      @put(a, @pc + 1)
    }
    0x30 => @handler = @bounded_operand(65536, base, number, 3)
    0x31 | 0x32 => {
      site = @interrupted else @stop("crashed")
      next = if opcode == 0x31 { site } else { site + 1 }
      @interrupted = none
      @interrupted_in = none
    }
    0x33..=0x36 => {
      slot = @bounded_operand(4, base, number, 3)
      @put(a, @slots[slot][opcode - 0x33])
    }
    0x37 => {
      slot = @bounded_operand(4, base, number, 3)
      @slots[slot] = [0; 4]
    }
    0x38 => {
      @put(a, Int(@has_lost))
      @has_lost = false
    }
    else => @stop("crashed")
  }

  @pc = next
}

fn calculate(opcode: Int, x: Int, y: Int) -> Int {
  exact: i128 = match opcode {
    0x10 => x + y
    0x11 => x + modulus - y
    0x12 => i128(x) * y
    0x13 => x & y
    0x14 => x | y
    0x15 => x ^ y
    0x16 => i128(x) * 2.pow(y % 32)
    0x17 => x / 2.pow(y % 32)
    else => Int(x < y)
  }

  Int(exact % modulus)
}

fn Model.stop(edit self, ending: Str) -> never {
  @ending = ending
  fail Abandoned {}
}

fn Model.below(edit self, limit: Int, number: Int) -> Int {
  if number >= limit { @stop("crashed") }
  number
}

fn Model.operand(edit self, base: Int?, number: Int, cause: Int) -> Int {
  if base is some(place) { (@need(place, cause) + number) % modulus } else { number }
}

fn Model.bounded_operand(edit self, limit: Int, base: Int?, number: Int, cause: Int) -> Int {
  value = @operand(base, number, cause)
  @below(limit, value)
}

fn Model.need(edit self, place: Int, cause: Int) -> Int {
  @access(place, is_write: false)
  damage = @spoiled_by.get(place) else return @values.get(place) else 0
  @note(damage, "used {place}")
  if @handler is some(handler) and @interrupted is none {
    @log([2, cause, @pc, place], damage)
    @history[damage].push("handled")
    @interrupted = @pc
    @interrupted_in = @cycles
    @pc = handler
    fail Abandoned {}
  }

  @log([3, cause, @pc, place], damage)
  @history[damage].push("fatal")
  @stop("machine check")
}

fn Model.log(edit self, fields: Fields, damage: Int) {
  if @slots.all(slot => slot[0] > 0) { @has_lost = true }
  slot = @slot_for(fields[0]) else return
  if @slots[slot][0] > 0 {
    why = if fields[0] > @slots[slot][0] { "graver" } else { "newer" }
    @note(@blamed[slot], "record replaced by {why} {damage}")
  }

  @slots[slot] = fields
  @blamed[slot] = damage
  @logged_in[slot] = @cycles
}

fn Model.slot_for(self, severity: Int) -> Int? {
  if @keeps_newest and @slots.all(slot => slot[0] > 0) {
    no_graver = [0, 1, 2, 3].filter(slot => @slots[slot][0] <= severity)
    return no_graver.min_by(slot => @logged_in[slot])
  }

  for milder in 0..severity {
    if @slots.find_where(slot => slot[0] == milder) is some(slot) { return slot }
  }

  none
}

fn Model.put(edit self, place: Int, value: Int) {
  @access(place, is_write: true)
  if @spoiled_by.swap_remove(place) is some(damage) {
    @history[damage].push("erased")
    @note(damage, "erased {place}")
  }

  @values[place] = value
}

fn Model.spoil(edit self, place: Int, damage: Int) {
  if @spoiled_by.get(place) is some(earlier) {
    @history[earlier].push("covered")
    if earlier != damage { @note(earlier, "covered {place} by {damage}") }
  }

  @spoiled_by[place] = damage
}

fn Model.transfer(edit self, from: Int, to: Int) {
  @copied_words.extend([from, to].filter(place => place < r0))
  @access(from, is_write: false)
  damage = @spoiled_by.get(from) else return @put(to, @values.get(from) else 0)
  @history[damage].push("copied")
  @note(damage, "copied {from} {to}")
  @access(to, is_write: true)
  @spoil(to, damage)
}
