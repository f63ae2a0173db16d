// Works out what the next instruction does, without changing anything. This is the only code that
// takes a word's value for the program, so it's where poison is caught.
import ./bank { Cause, Slot }
import ./isa { Instruction }
import ./manual { depends_on }
import ./storage { Address, Place, Register, Storage, Tag, Word, memory_words, register }

// The program counter passes the last address if the program runs off the end of memory.
pub type Counter = Int where 0 <= it <= memory_words

pub type Field = severity | cause | site | place

pub type Action =
  | go_on
  | write(Register, u32)
  | transfer(from: Place, to: Place)
  | jump(Address)
  | call(link: Register, Address)
  | output(u32)
  | halt
  | set_handler(Address)
  | retry
  | skip
  | read_field(Register, Slot, Field)
  | clear_slot(Slot)
  | read_lost_flag(Register)
  | fault(Fault)

// Why an instruction can't be carried out.
pub type Fault = poison(Cause, Place, Tag) | mistake(Mistake)

// A fault of the program's own, which no handler sees.
pub type Mistake = not_an_instruction(u32) | bad_address(Int) | bad_slot(Int) | not_in_handler

pub inline fn decide(words: Storage, pc: Counter) -> Action {
  // The alarm names a word that's poisoned, and that the instruction depends on.
  claim if result is :fault(:poison(_, place, tag)) {
    words.get(place) == :poison(tag) and depends_on(words, pc, place)
  }

  // It's raised whenever there is such a word.
  claim every place: Place {
    if words.get(place) is :poison(_) and depends_on(words, pc, place) {
      result is :fault(:poison(_, _, _))
    }
  }

  // Any other instruction does what the manual says, to the words that it names.
  claim if manual.running(words, pc) is some(instruction) {
    carries_out(result, instruction)
  } else {
    result is :fault(_)
  }

  plan(words, pc) catch fault { :fault(fault) }
}

// This leaves out what arithmetic gives, and whether a branch is taken.
spec fn carries_out(action: Action, instruction: manual.Running) -> Bool {
  manual.Running { opcode, a, b, x } = instruction
  match action {
    :halt => opcode == 0x01
    :write(number, _) => opcode is 0x02 | 0x10..=0x18 and register(number) == a
    :transfer(from, to) => (opcode == 0x03 and from == b and to == a)
      or (opcode == 0x04 and from == x and to == a)
      or (opcode == 0x05 and from == a and to == x)
    :output(_) => opcode == 0x06
    :jump(address) => opcode is 0x20..=0x22 and address == x
    :go_on => opcode is 0x21 | 0x22
    :call(link, address) => opcode == 0x23 and register(link) == a and address == x
    :set_handler(address) => opcode == 0x30 and address == x
    :retry => opcode == 0x31
    :skip => opcode == 0x32
    :read_field(number, slot, field) =>
      opcode == 0x33 + Int(field) and register(number) == a and slot == x
    :clear_slot(slot) => opcode == 0x37 and slot == x
    :read_lost_flag(number) => opcode == 0x38 and register(number) == a
    :fault(_) => false
  }
}

// Whether `healthy` could be what `damaged` would hold if the damage had never happened.
pub spec fn agrees_where_clean(damaged: Storage, healthy: Storage) -> Bool {
  every place: Place {
    damaged.get(place) is :poison(_) or damaged.get(place) == healthy.get(place)
  }
}

// The harm: damage silently changes what a program does. Unless the alarm is raised, the output,
// the branch, the address and the sum are those that any other values in the poisoned words would
// give.
pub proof fn poison_decides_nothing(damaged: Storage, healthy: Storage, pc: Counter) {
  require agrees_where_clean(damaged, healthy)

  claim decide(damaged, pc) is :fault(:poison(_, _, _))
    or decide(damaged, pc) == decide(healthy, pc)
}

// Whether the word is poison in both, or else has the same value.
pub spec fn holds_alike(first: Storage, second: Storage, place: Place) -> Bool {
  if first.get(place) is :poison(_) {
    second.get(place) is :poison(_)
  } else {
    first.get(place) == second.get(place)
  }
}

// If the words that the instruction depends on are alike, even the alarm is the same, but for its
// tag.
pub proof fn tags_decide_nothing(first: Storage, second: Storage, pc: Counter) {
  require every place: Place {
    if depends_on(first, pc, place) { holds_alike(first, second, place) }
  }

  claim if decide(first, pc) is :fault(:poison(cause, place, _)) {
    decide(second, pc) is :fault(:poison(other_cause, other_place, _))
      and cause == other_cause
      and place == other_place
  } else {
    decide(first, pc) == decide(second, pc)
  }
}

inline fn plan(words: Storage, pc: Counter) -> Action fails Fault {
  bits = consume(words, address(pc), :fetch)
  instruction = isa.decode(bits) else fail Fault.mistake(:not_an_instruction(bits))
  Instruction { a, b, number, .. } = instruction

  match instruction.op {
    :halt => :halt
    :set => :write(a, number)
    :move => :transfer(register(b), register(a))
    :load => :transfer(address(operand(words, instruction, :addressing)), register(a))
    :store => :transfer(register(a), address(operand(words, instruction, :addressing)))
    :out => :output(consume(words, register(a), :output))
    :add => compute(words, instruction, (x, y) => x +% y)
    :subtract => compute(words, instruction, (x, y) => x -% y)
    :multiply => compute(words, instruction, (x, y) => x *% y)
    :bit_and => compute(words, instruction, (x, y) => x & y)
    :bit_or => compute(words, instruction, (x, y) => x | y)
    :bit_xor => compute(words, instruction, (x, y) => x ^ y)
    :shift_left => compute(words, instruction, (x, y) => x <<% (y % 32))
    :shift_right => compute(words, instruction, (x, y) => x >> (y % 32))
    :less => compute(words, instruction, (x, y) => if x < y { 1 } else { 0 })
    :jump => :jump(address(operand(words, instruction, :branch)))
    :jump_if_zero => if consume(words, register(a), :branch) == 0 { :jump(number) } else { :go_on }
    :jump_unless_zero => if consume(words, register(a), :branch) != 0 {
      :jump(number)
    } else {
      :go_on
    }
    :call => :call(a, address(operand(words, instruction, :branch)))
    :handler => :set_handler(address(operand(words, instruction, :addressing)))
    :retry => :retry
    :skip => :skip
    :severity => :read_field(a, slot(words, instruction), :severity)
    :cause => :read_field(a, slot(words, instruction), :cause)
    :site => :read_field(a, slot(words, instruction), :site)
    :place => :read_field(a, slot(words, instruction), :place)
    :clear => :clear_slot(slot(words, instruction))
    :lost => :read_lost_flag(a)
  }
}

// Returns a word's value, for a use that depends on it.
inline fn consume(words: Storage, place: Place, cause: Cause) -> u32 fails Fault {
  match words.get(place) {
    :clean(value) => value
    :poison(tag) => fail Fault.poison(cause, place, tag)
  }
}

inline fn operand(words: Storage, instruction: Instruction, cause: Cause) -> u32 fails Fault {
  if not instruction.adds_b { return instruction.number }
  consume(words, register(instruction.b), cause) +% u32(instruction.number)
}

inline fn compute(
  words: Storage,
  instruction: Instruction,
  operation: fn(u32, u32) -> u32,
) -> Action fails Fault {
  left = consume(words, register(instruction.a), :arithmetic)
  right = operand(words, instruction, :arithmetic)
  :write(instruction.a, operation(left, right))
}

inline fn address(number: Int) -> Address fails Fault {
  u16.of(number) else fail Fault.mistake(:bad_address(number))
}

inline fn slot(words: Storage, instruction: Instruction) -> Slot fails Fault {
  number = operand(words, instruction, :addressing)
  Slot.of(number) else fail Fault.mistake(:bad_slot(number))
}
