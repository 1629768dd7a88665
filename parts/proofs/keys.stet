// How a word is read back from its key.

part of keys

spec fn Key.spells(self, word: [u8]) -> Bool {
  byte_of(@high, 0) == word.size and every at, byte in word { @letter(at, word.size) == byte }
}

spec fn Key.letter(self, at: Int, size: Int) -> u8 {
  require 0 <= at < size <= 255

  if size < 4 {
    return byte_of(@low, if at == size - 1 { 2 } else { at })
  }

  if at < 4 { return byte_of(@low, at) }
  if at >= size - 4 { return byte_of(@low, at + 8 - size) }
  byte_of(@high, min(at - min(3, size - 8), 7))
}

spec fn are_taken<V: Plain>(slots: [Slot<V>], start: Int, end: Int) -> Bool {
  every at in start..end { 0 <= at < slots.size and slots[at].key.high != 0 }
}
