// Small numbers share their paths, and large ones go deep.
type Number = small(u8) | large(Size)

type Step = put(Number, Int) | remove(Number) | keep_copy

fn Number.value(self) -> Size {
  match self {
    :small(number) => Int(number)
    :large(number) => number
  }
}

test "a trie agrees with a Map, and no change reaches an earlier copy" (steps: List<Step>) {
  var trie = Trie<Int>.new(), model = Map<Size, Int>(), copies = List<(Trie<Int>, Map<Size, Int>)>()
  for step in steps {
    match step {
      :put(at, item) => expect trie.exchange(at.value(), item) == model.put(at.value(), item)
      :remove(at) => expect trie.exchange(at.value(), none) == model.swap_remove(at.value())
      :keep_copy => copies.push((trie, model))
    }
  }

  for (kept, expected) in copies + [(trie, model)] {
    numbers = kept.numbers()
    expect numbers.sorted() == expected.keys().sorted()
    for number in numbers + [0, 1, 8, 9, 72, 73] { expect kept.get(number) == expected.get(number) }
  }
}

test "a full trie keeps each item apart" {
  var trie = Trie<Int>.new()
  for number in 0..1000 { expect trie.exchange(number, -number) is none }
  for number in 0..1000 { expect trie.get(number) == -number }
  expect trie.get(1000) is none and trie.numbers().sorted() == List.filled_by(1000, i => i)
}
