fn Spellings.add_one(edit self, word: Str) -> Key {
  var keys = [no_key]
  @add([word], edit keys)
  keys[0]
}

test "a word's key changes with each of its bytes, and with its size" {
  var spellings = Spellings(), words = Set<Text>()
  for size in 0..=20 {
    for filler in ["\0", "a"] {
      words.add(filler.repeat(size))
      for at in 0..size {
        for other in ["\0", "a", "b"] {
          words.add(filler.repeat(at) + other + filler.repeat(size - at - 1))
        }
      }
    }
  }

  keys = words.keys().map(word => spellings.add_one(word))
  expect Set.of(keys).size == words.size
  expect keys.all(key => key.high & 0xff != 0)
  for i, word in words.keys() { expect spellings.get(word) == keys[i] }
  expect spellings.words_for(keys).sorted() == words.keys().sorted()
  expect spellings.get("a long word that was never added") is none
}

test "only equal words have equal keys" (a: Text, b: Text) {
  var spellings = Spellings()
  first = spellings.add_one(a)
  expect (first == spellings.add_one(b)) == (a == b)
  expect spellings.words_for([first]).has(a)
}

// With one home, every key collides, and most don't fit in the slots.
test "a table finds its keys and no others, however many share a home" {
  keys = List.filled_by(200, i => Key.of_short("word{i}"))
  numbers = KeyTable<Int>.of(keys[..100], each(0, 1, 90, 400), 0, i => i)
  for i, key in keys {
    expect numbers.get(key) == if i < 100 { i } else { none }
  }

  expect Set.of(numbers.keys()) == Set.of(keys[..100])
}
