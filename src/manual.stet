// The README's table of instructions, restated for the claims. It reads an instruction's raw bits
// and calls neither isa nor decide, so that a slip in one of those can't change the claims too.
import ./storage { Place, Storage }

const r0 = 65536

// An instruction word, taken apart. `a` and `b` are the places of its two registers.
pub spec data Fields { opcode: Int, a: Int, b: Int, number: Int, has_base: Bool }

pub spec fn fields_of(bits: u32) -> Fields {
  Fields {
    opcode: bits / 0x100_0000 % 0x80,
    a: r0 + bits / 0x10_0000 % 16,
    b: r0 + bits / 0x1_0000 % 16,
    number: bits % 0x1_0000,
    has_base: bits >= 0x8000_0000,
  }
}

pub spec fn Fields.is_valid(self) -> Bool {
  match @opcode {
    0x04 | 0x05 | 0x10..=0x18 | 0x20 | 0x23 | 0x30 | 0x33..=0x37 => true
    0x01..=0x03 | 0x06 | 0x21 | 0x22 | 0x31 | 0x32 | 0x38 => not @has_base
    else => false
  }
}

// The instruction at pc, if there's a clean and valid one.
pub spec fn fetch(words: Storage, pc: Int) -> Fields? {
  if not 0 <= pc < r0 { return none }
  :clean(bits) = words.get(pc) else return none
  if fields_of(bits).is_valid() { fields_of(bits) } else { none }
}

// An instruction depends on its own word, on the register in its operand, and on a register that it
// computes with, tests or prints. It doesn't depend on what it copies or overwrites.
pub spec fn depends_on(words: Storage, pc: Int, place: Place) -> Bool {
  if pc < r0 and place == pc { return true }
  fields = fetch(words, pc) else return false
  uses_a = fields.opcode is 0x06 | 0x10..=0x18 | 0x21 | 0x22
  (uses_a and place == fields.a) or (fields.has_base and place == fields.b)
}
