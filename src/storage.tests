test "a mark belongs to one word, even at the edge of a group of marks" {
  place = each(0, 15, 16, memory_words - 1, register(0), register(15))
  var storage = Storage.new()
  storage.set(place, :poison(Tag(7)))
  expect storage.get(place) == :poison(Tag(7))
  expect every other in 0..place_count { other == place or storage.get(other) == :clean(0) }

  storage.set(place, :clean(7))
  expect storage.get(place) == :clean(7)
}

test "there's exactly one extra bit for each word" {
  storage = Storage.new()
  expect storage.marks.size * 16 == storage.bits.size
}

expect place_name(65535) == "word 65535" and place_name(register(3)) == "r3"

test "the search for a difference goes around from its start, and sees bits and marks" {
  places = [0, 15, 16, 17, memory_words - 1, memory_words, place_count - 1]
  (first, second, start) = (each(places), each(places), each(places))
  blank = Storage.new()
  var changed = Storage.new()
  expect changed.find_difference(blank, start) is none

  changed.set(first, :clean(1))
  changed.set(second, :poison(Tag(0)))
  expect changed.find_difference(blank, start)
    == [first, second].min_by(place => (place - start).floor_mod(place_count))
}
