// A byte program is its words in order, each as four bytes with the most significant first.
import ./machine { Program }
import ./storage { memory_words }

const bytes_per_word = 4
pub const max_bytes = memory_words * bytes_per_word

pub table ImageError | message: Str {
  too_large          | "the program doesn't fit in memory"
  partial_word       | "a byte program's size has to be a multiple of 4 (assembly's name ends in .asm)"
}

pub fn decode(bytes: [u8]) -> Program fails ImageError {
  if bytes.size > max_bytes { fail :too_large }
  if bytes.size % bytes_per_word != 0 { fail :partial_word }
  List.filled_by(bytes.size / bytes_per_word, index => bytes.load_be32(index * bytes_per_word))
}

pub fn encode(program: Program) -> List<u8> {
  var bytes = List<u8>()
  for word in program { bytes.put_be32(word) }
  bytes
}

expect decode([1, 2, 3, 4]) == [0x01020304]
expect decode([1, 2, 3]) fails :partial_word
expect decode(List.filled(max_bytes, u8(0))).size == memory_words
expect decode(List.filled(max_bytes + 4, u8(0))) fails :too_large

test "decoding undoes encoding" (program: Program) { expect decode(encode(program)) == program }
