// Words as keys of a fixed size, and a hash table of them whose slots can be fetched ahead of time.

part proofs/keys

// Two words have the same key only if they're the same word. The low byte of high is never 0.
pub data Key { low: u64, high: u64 }

// This is `==` without a branch.
inline fn Key.is_same_as(self, other: Key) -> Bool {
  claim result == (self == other)

  (@low ^ other.low) | (@high ^ other.high) == 0
}

pub const no_key = Key { low: 0, high: 0 }
const longest_short_word = 15
const zeros: [u8; 8] = [0; 8]

pub inline fn is_short(word: Str) -> Bool { 1 <= word.size <= longest_short_word }

// Packs a short word's bytes and its size. Sizes can't be predicted, so this has no branch on one.
// It reads overlapping pieces, and zeros in place of a piece that the word is too short for.
pub inline fn Key.of_short(word: Str) -> Key {
  require is_short(word)

  // The word can be read back from its key.
  claim result.spells(word)

  (bytes, size) = (word.bytes, word.size)
  four = if size >= 4 { bytes } else { zeros[..4] }
  eight = if size >= 8 { bytes } else { zeros[..8] }
  ends = u64(four.load_le32(0)) | (u64(four.load_le32(four.size - 4)) << 32)
  three = u64(bytes[0]) | (u64(bytes[size / 2]) << 8) | (u64(bytes[size - 1]) << 16)

  // The middle's first byte is one of the word's first four, so the size can take its place.
  middle = eight.load_le64(min(3, eight.size - 8))
  Key { low: ends | (three * u64(Int(size < 4))), high: (middle & ~0xff) | u64(size) }
}

// Undoes of_short.
fn Key.short_word(self) -> Text {
  claim every word: Text {
    if is_short(word) and Key.of_short(word) == self { result == word }
  }

  size = Int(u8.wrap(@high))
  bytes = List.filled_by(size, at => @byte_at(at, size))
  prove every word: Text {
    if is_short(word) and Key.of_short(word) == self { word.bytes == bytes }
  }

  bytes.utf8() else panic("a key is made from text")
}

inline fn Key.byte_at(self, at: Size, size: Size) -> u8 {
  require at < size <= longest_short_word

  claim result == @letter(at, size)

  if size < 4 and at == size - 1 { return u8.wrap(@low >> 16) }
  if at < 4 { return u8.wrap(@low >> (8 * at)) }
  if at >= size - 4 { return u8.wrap(@low >> (8 * (at + 8 - size))) }
  u8.wrap(@high >> (8 * (at - min(3, size - 8))))
}

// Gives each word a key. One that's empty or too long to pack gets a serial number instead.
pub type Spellings { others: Map<Text, Key> }
  claim every _, key in @others {
    key.high == longest_short_word + 1 and key.low < @others.size
  }
  claim every a, key_a in @others {
    every b, key_b in @others { key_a != key_b or a == b }
  }

pub fn Spellings.new() -> Spellings { Spellings { others: Map() } }

// Two different words never share a key.
pub proof fn keys_differ(spellings: Spellings, a: Str, b: Str) {
  claim if spellings.get(a) is some(key) { key.high != 0 and (spellings.get(b) != key or a == b) }
}

// Fills keys with those of the words. The rare ones get a loop of their own, to keep the first
// small.
pub inline fn Spellings.add(edit self, words: [Str], edit keys: [Key]) {
  require keys.size == words.size

  claim every i, word in words { @get(word) == keys[i] and keys[i].high != 0 }
  claim @keeps_keys_of(old self)

  var are_all_short = true
  for i, word in words {
    invariant every k in 0..i {
      if is_short(words[k]) {
        @get(words[k]) == keys[k] and keys[k].high != 0
      } else {
        not are_all_short
      }
    }

    if is_short(word) { keys[i] = Key.of_short(word) } else { are_all_short = false }
  }

  if are_all_short { return }
  for i, word in words {
    invariant every k in 0..words.size {
      if k < i or is_short(words[k]) { @get(words[k]) == keys[k] and keys[k].high != 0 }
    }

    if is_short(word) { continue }
    keys[i] =
      @others.get_or_insert(word, Key { low: u64(@others.size), high: longest_short_word + 1 })
  }
}

pub spec fn Spellings.keeps_keys_of(self, earlier: Spellings) -> Bool {
  every word: Text { earlier.get(word) is none or @get(word) == earlier.get(word) }
}

// Returns none only for a word that was never added.
pub inline fn Spellings.get(self, word: Str) -> Key? {
  if is_short(word) { Key.of_short(word) } else { @others.get(word) }
}

// Returns at least the words that have one of some keys.
pub fn Spellings.words_for(self, keys: [Key]) -> List<Text> {
  claim every word: Text {
    if @get(word) is some(key) and keys.has(key) { result.has(word) }
  }

  var words = @others.keys()
  for key in keys {
    if u8.wrap(key.high) <= longest_short_word { words.push(key.short_word()) }
  }

  words
}

// A key is in one of this many slots from its home, or else in crowded. Anyone can write an ad, so
// words that were chosen to share a home mustn't make lookups slow.
const max_probes = 32

data Slot<V: Plain> { key: Key, value: V }

// entries is all that has been added.
pub type KeyTable<V: Plain> {
  pub readonly home_count: Size,
  pub readonly entries: ProofOnly<SpecMap<Key, V>>,
  slots: List<Slot<V>>,
  crowded: Map<Key, V>,
}
  claim every key, _ in @entries {
    key.high != 0 and (@crowded.has(key) or any slot in @slots { slot.key == key })
  }

  // No empty slot comes between a key and its home.
  claim every at, slot in @slots {
    if slot.key.high != 0 {
      identical(@entries.get(slot.key), some(slot.value))
        and home_of(slot.key, @home_count) <= at < home_of(slot.key, @home_count) + max_probes
        and are_taken(@slots, home_of(slot.key, @home_count), at)
    }
  }

  claim every key, value in @crowded {
    identical(@entries.get(key), some(value))
      and are_taken(@slots, home_of(key, @home_count), home_of(key, @home_count) + max_probes)
  }

// The table works with any number of keys, and is quick with up to two thirds of home_count.
pub fn KeyTable.new(home_count: Size, blank: V) -> KeyTable<V> {
  claim every key: Key { not result.entries.has(key) }

  slots = List.filled(home_count + max_probes, Slot { key: no_key, value: blank })
  KeyTable { home_count, entries: proof_only(SpecMap<Key, V>()), slots, crowded: Map() }
}

pub inline fn KeyTable.home(self, key: Key) -> Size { home_of(key, @home_count) }

inline fn home_of(key: Key, home_count: Size) -> Size {
  mixed = (key.low ^ (key.high *% 0xd6e8_feb8_6659_fd93)) *% 0x9e37_79b9_7f4a_7c15
  Int(mixed.mul_high(u64(home_count)))
}

pub inline fn KeyTable.prefetch(self, home: Size) { @slots.prefetch(home) }

// Fetches the first few slots that a key could be in.
pub inline fn KeyTable.prefetch_run(self, key: Key) {
  home = @home(key)
  @slots.prefetch(home)
  @slots.prefetch(home + 2)
}

// The value in a key's home slot, and whether it's that key's.
pub inline fn KeyTable.peek(self, home: Size, key: Key) -> (V, Bool) {
  claim if result.1 and key.high != 0 { identical(@entries.get(key), some(result.0)) }

  (@slots[home].value, @slots[home].key.is_same_as(key))
}

pub inline fn KeyTable.get(self, key: Key) -> V? {
  claim if key.high != 0 { identical(result, @entries.get(key)) }

  home = @home(key)
  for done, slot in @slots[home..home + max_probes] {
    invariant every at in home..home + done { @slots[at].key != key and @slots[at].key.high != 0 }

    if slot.key.is_same_as(key) { return slot.value }
    if slot.key.high == 0 { return none }
  }

  @crowded.get(key)
}

pub fn KeyTable.keys(self) -> List<Key> {
  claim every key, _ in @entries { result.has(key) }

  var keys = @crowded.keys()
  for done, slot in @slots {
    invariant every at in 0..done { @slots[at].key.high == 0 or keys.has(@slots[at].key) }

    if slot.key.high != 0 { keys.push(slot.key) }
  }

  keys
}

// Adds a key that isn't in the table yet. Earlier keys get the better slots.
pub fn KeyTable.add(edit self, key: Key, value: V) {
  proved require key.high != 0 and not @entries.has(key)

  claim identical(@entries, (old @entries).with_entry(key, value))

  home = @home(key)
  for edit slot in @slots[home..home + max_probes] {
    if slot.key.high == 0 {
      slot = Slot { key, value }
      @entries = proof_only(@entries.with_entry(key, value))
      return
    }
  }

  @crowded.put(key, value)
  @entries = proof_only(@entries.with_entry(key, value))
}

pub spec fn are_keys(keys: [Key]) -> Bool {
  keys.all_distinct(key => key) and every key in keys { key.high != 0 }
}

// Returns a table of different keys, each with the value for its position.
pub fn KeyTable.of(
  keys: [Key],
  home_count: Size,
  blank: V,
  value_at: fn(Size) -> V,
) -> KeyTable<V> {
  proved require are_keys(keys)

  claim every i, key in keys { identical(result.entries.get(key), some(value_at(i))) }
  claim every key, _ in result.entries { keys.has(key) }

  var filled = KeyTable(home_count, blank)
  for i, key in keys {
    invariant every known, _ in filled.entries {
      any k in 0..i { keys[k] == known }
    }

    if keys.get(i + 16) is some(later) { filled.prefetch(filled.home(later)) }
    filled.add(key, value_at(i))
  }

  filled
}
