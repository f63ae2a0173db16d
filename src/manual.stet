// The README's table of instructions, restated for the claims. It reads an instruction's raw bits
// and calls neither isa nor decide, so that a slip in one of those can't change the claims too.
import ./storage { Place, Storage }

const r0 = 65536

// An instruction word, taken apart. `a` and `b` are the places of its two registers.
pub spec data Fields { opcode: Int, a: Int, b: Int, number: Int, has_base: Bool }

pub spec fn fields_of(bits: u32) -> Fields {
  Fields {
    opcode: bits / 0x100_0000 % 0x80,
    a: r0 + bits / 0x10_0000 % 16,
    b: r0 + bits / 0x1_0000 % 16,
    number: bits % 0x1_0000,
    has_base: bits >= 0x8000_0000,
  }
}

pub spec fn Fields.is_valid(self) -> Bool {
  match @opcode {
    0x04 | 0x05 | 0x10..=0x18 | 0x20 | 0x23 | 0x30 | 0x33..=0x37 => true
    0x01..=0x03 | 0x06 | 0x21 | 0x22 | 0x31 | 0x32 | 0x38 => not @has_base
    else => false
  }
}

spec fn Fields.uses_a(self) -> Bool { @opcode is 0x06 | 0x10..=0x18 | 0x21 | 0x22 }

// The instruction at pc, if there's a clean and valid one.
pub spec fn fetch(words: Storage, pc: Int) -> Fields? {
  if not 0 <= pc < r0 { return none }
  :clean(bits) = words.get(pc) else return none
  if fields_of(bits).is_valid() { fields_of(bits) } else { none }
}

// An instruction depends on its own word, on the register in its operand, and on a register that it
// computes with, tests or prints. It doesn't depend on what it copies or overwrites.
pub spec fn depends_on(words: Storage, pc: Int, place: Place) -> Bool {
  if pc < r0 and place == pc { return true }
  fields = fetch(words, pc) else return false
  (fields.uses_a() and place == fields.a) or (fields.has_base and place == fields.b)
}

// An instruction that's carried out. `x` is the value of its operand.
pub spec data Running { opcode: Int, a: Int, b: Int, x: Int }

// The instruction at pc, unless it depends on poison, or names an address or a slot that there
// isn't.
pub spec fn running(words: Storage, pc: Int) -> Running? {
  fields = fetch(words, pc) else return none
  if fields.uses_a() and words.get(fields.a) is :poison(_) { return none }
  var x = fields.number
  if fields.has_base {
    :clean(base) = words.get(fields.b) else return none
    x = (x + base) % 0x1_0000_0000
  }

  if fields.opcode is 0x04 | 0x05 | 0x20 | 0x23 | 0x30 and x > 65535 { return none }
  if fields.opcode is 0x33..=0x37 and x > 3 { return none }
  Running { opcode: fields.opcode, a: fields.a, b: fields.b, x }
}

// The word that a `move`, a `load` or a `store` copies.
pub spec fn source(words: Storage, pc: Int) -> Int? {
  instruction = running(words, pc) else return none
  match instruction.opcode {
    0x03 => instruction.b
    0x04 => instruction.x
    0x05 => instruction.a
    else => none
  }
}

// An instruction reads what it depends on, and what it copies.
pub spec fn reads(words: Storage, pc: Int, place: Place) -> Bool {
  depends_on(words, pc, place) or source(words, pc) == place
}

// The word that an instruction writes.
pub spec fn target(words: Storage, pc: Int) -> Int? {
  instruction = running(words, pc) else return none
  match instruction.opcode {
    0x02..=0x04 | 0x10..=0x18 | 0x23 | 0x33..=0x36 | 0x38 => instruction.a
    0x05 => instruction.x
    else => none
  }
}

// The opcode of the instruction that's carried out, or 0 if none is.
pub spec fn opcode(words: Storage, pc: Int) -> Int { running(words, pc)?.opcode else 0 }

// The slot that a `clear` empties.
pub spec fn cleared_slot(words: Storage, pc: Int) -> Int? {
  instruction = running(words, pc) else return none
  if instruction.opcode == 0x37 { instruction.x } else { none }
}

// The code of the cause that's recorded if the instruction at pc depends on poison.
pub spec fn cause(words: Storage, pc: Int) -> Int {
  fields = fetch(words, pc) else return 6
  match fields.opcode {
    0x10..=0x18 => 2
    0x20..=0x23 => 4
    0x06 => 5
    else => 3
  }
}
