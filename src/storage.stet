// The words of memory and of the registers, each with one extra bit that marks it as poison.
//
// A poisoned word's 32 bits are worthless as data, so they hold a Tag, which says which damage the
// poison came from. A copy carries the tag along, and so the report needs no other state for a
// word.

pub const memory_words = 1 << 16
pub const register_count = 16
pub const place_count = memory_words + register_count

const marks_per_group = 16

pub type Address = u16
pub type Register = u8 where it < register_count

// Any word of the machine. Memory comes first, and the registers follow it.
pub type Place = Int where 0 <= it < place_count

// It's distinct so that no code can compute with it or print it as if it were a word's value.
pub type Tag = distinct u32

pub type Word = clean(u32) | poison(Tag)

pub fn register(number: Register) -> Place { memory_words + Int(number) }

pub fn place_name(place: Place) -> Text {
  if place < memory_words { "word {place}" } else { "r{place - memory_words}" }
}

pub type Storage { bits: Box<[u32; place_count]>, marks: Box<[u16; place_count / marks_per_group]> }

// Returns storage in which every word is a clean zero.
pub fn Storage.new() -> Storage {
  Storage {
    bits: Box.of([u32(0); place_count]),
    marks: Box.of([u16(0); place_count / marks_per_group]),
  }
}

pub inline fn Storage.get(self, place: Place) -> Word {
  bits = @bits[place]
  if @is_marked(place) { :poison(Tag(bits)) } else { :clean(bits) }
}

pub inline fn Storage.set(edit self, place: Place, word: Word) {
  // The word reads back as it was written, whatever was there before, and no other word changes.
  claim @get(place) == word
  claim every other in 0..place_count {
    if other != place { @get(other) == (old self).get(other) }
  }

  // Marks seldom change, and not storing them keeps one instruction from waiting for the last.
  if @is_marked(place) != (word is :poison(_)) {
    @marks[place / marks_per_group] ^= mask(place % marks_per_group)
  }

  @bits[place] = match word {
    :clean(value) => value
    :poison(tag) => u32(tag)
  }
}

// Returns the first word that differs, looking from `start` to the end and then from the beginning.
pub fn Storage.find_difference(self, other: Storage, start: Place) -> Place? {
  claim (result is none) == (self == other)

  // This is several times as quick as a search that finds nothing.
  if self == other { return none }
  proof words_tell_all(self, other)
  @find_difference_in(other, start, place_count) else @find_difference_in(other, 0, start)
}

fn Storage.find_difference_in(self, other: Storage, start: Place, end: Int) -> Place? {
  claim if result is none {
    every at in start..end { @get(at) == other.get(at) }
  }

  var place: Int = start
  while place < end {
    if place % marks_per_group == 0 and @has_same_group(other, place / marks_per_group) {
      place += marks_per_group
    } else if @get(place) == other.get(place) {
      place += 1
    } else {
      return place
    }
  }

  none
}

fn Storage.has_same_group(self, other: Storage, group: Int) -> Bool {
  first = group * marks_per_group
  end = first + marks_per_group
  @marks[group] == other.marks[group] and @bits[first..end] == other.bits[first..end]
}

// Storage has no bit that isn't part of some word.
proof fn words_tell_all(first: Storage, second: Storage) {
  spec has_same_words = every place in 0..place_count { first.get(place) == second.get(place) }
  claim if has_same_words { first == second }

  prove every group in 0..place_count / marks_per_group {
    if has_same_words { first.marks[group] == second.marks[group] }
  } by {
    prove every bit in 0..marks_per_group {
      first.get(group * marks_per_group + bit) == second.get(group * marks_per_group + bit)
    }

    prove every bit in 0..marks_per_group {
      first.is_marked(group * marks_per_group + bit)
        == second.is_marked(group * marks_per_group + bit)
    }
  }
}

inline fn Storage.is_marked(self, place: Place) -> Bool {
  @marks[place / marks_per_group] & mask(place % marks_per_group) != 0
}

inline fn mask(bit: Int) -> u16 {
  require 0 <= bit < marks_per_group

  u16(1) << bit
}
