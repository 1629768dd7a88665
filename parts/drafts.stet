// Holds batches of ads' words as keys, and looks those up to give each word a number.

part proofs/drafts

import ./keys { Key, KeyTable, Spellings, no_key }

pub const ads_per_batch = 1024

// An ad with up to this many words is checked for repeats by comparing each with all of them. So a
// draft's numbers have this many to spare at their end.
pub const window_size = 32

// A batch of ads as they were added. ends says where each ad's keys end, and any past the last
// are left from an earlier round. Once they've been looked up, numbers has their words' numbers,
// apart from those at the positions in unknown.
pub type Draft {
  pub readonly ends: List<u32> = [],
  pub readonly keys: List<Key> = [],
  pub readonly numbers: List<u32> = [],
  pub readonly unknown: List<u32> = [],
}
  claim every j, end in @ends {
    end <= @keys.size and every i in 0..j { @ends[i] <= end }
  }
  claim every end in @ends {
    every at in 0..end { @keys.get(at) is some(key) and key.high != 0 }
  }

pub fn Draft.new() -> Draft {
  claim result.ends.size == 0

  Draft {}
}

pub fn Draft.key_count(self) -> Size { @ends.last() else 0 }

// Drops the ads, and keeps their memory for the next round.
pub inline fn Draft.clear(edit self) {
  claim @ends.size == 0

  @ends.clear()
}

// A cache line has room for this many keys.
const keys_per_line = 4

// Adding an ad fetches room for later keys. It looks about twenty usual ads ahead, so that the room
// arrives in time, and takes four lines, which is about as much as one such ad fills.
const room_ahead = 256
const room_size = 4 * keys_per_line

pub inline fn Draft.add(edit self, words: [Str], edit spellings: Spellings) {
  claim @ends.size == old @ends.size + 1 and spellings.keeps_keys_of(old spellings)
  claim every ad in 0..old @ends.size { @keys_of(ad) == (old self).keys_of(ad) }
  claim are_keys_of(words, @keys_of(old @ends.size), spellings)

  (start, end) = (@key_count(), @key_count() + words.size)
  @keys.grow_to(end, no_key)
  edit keys = @keys[start..end]

  // Other cores read this memory last, so it takes a while to get it back.
  for at in room_ahead..room_ahead + room_size by keys_per_line { keys.prefetch(at) }
  spellings.add(words, edit keys)
  @ends.push(u32(end))
}

// Words are numbered in the order that they were first used.
pub type Vocabulary { pub readonly keys: List<Key>, numbers: KeyTable<u32> }
  claim every number, key in @keys {
    @numbers.entries.get(key) is some(found) and found == number and key.high != 0
  }
  claim every key, number in @numbers.entries { @keys.get(number) == key }

pub fn Vocabulary.new() -> Vocabulary {
  claim result.keys.size == 0

  Vocabulary { keys: [], numbers: KeyTable(0, 0) }
}

pub fn Vocabulary.into_keys(take self) -> List<Key> {
  claim result == @keys

  take @keys
}

fn Vocabulary.add(edit self, key: Key) -> u32 {
  proved require key.high != 0

  claim @keys.get(result) == key and (old @keys).is_prefix_of(@keys)

  if @numbers.get(key) is some(number) { return number }
  if 3 * @keys.size >= 2 * @numbers.home_count {
    // Common words tend to come first, so in this order they stay in their home slots.
    @numbers = KeyTable.of(@keys, max(2 * @numbers.home_count, 64), 0, number => u32(number))
  }

  number = u32(@keys.size)
  @keys.push(key)
  @numbers.add(key, number)
  number
}

// How many words ahead each loop fetches a slot. A fetch has to start about as long before its use
// as memory takes to answer, so the more work a loop does for a word, the fewer it looks ahead. The
// first reads one slot, the second searches a run of them, and the third adds a word as well.
const homes_ahead = 128
const missed_ahead = 24
const unknown_ahead = 8

// Numbers the words that the vocabulary has, and notes where the others are.
pub simd fn Draft.look_up(edit self, vocabulary: Vocabulary) {
  claim @has_ads_of(old self) and @is_looked_up(vocabulary.keys, 0)

  known = vocabulary.numbers
  count = @key_count()
  @numbers.grow_to(count + window_size, 0)
  @unknown.grow_to(count, 0)
  keys = @keys[..count]
  edit numbers = @numbers[..keys.size]
  edit missed = @unknown[..]

  // Most words are in their home slots. The rest are put off, so that this loop needs no branch.
  var homes = [Size(0); homes_ahead], missed_count = 0
  for i, key in keys.first_items(homes_ahead) { homes[i] = known.home(key) }
  for i, key in keys {
    invariant 0 <= missed_count <= i and every j in 0..missed_count { missed[j] < count }
    invariant every k in 0..i {
      vocabulary.keys.get(numbers[k]) == keys[k] or any j in 0..missed_count { missed[j] == k }
    }

    (number, is_home) = known.peek(homes[i % homes_ahead], key)
    numbers[i] = number
    missed[missed_count] = u32(i)
    missed_count += Int(not is_home)
    if keys.get(i + homes_ahead) is some(later) {
      homes[i % homes_ahead] = known.home(later)
      known.prefetch(homes[i % homes_ahead])
    }
  }

  var unknown_count = 0
  for i in 0..missed_count {
    invariant 0 <= unknown_count <= i and every j in 0..missed_count { missed[j] < count }
    invariant every k in 0..count {
      vocabulary.keys.get(numbers[k]) == keys[k]
        or (any j in 0..unknown_count { missed[j] == k })
        or any j in i..missed_count { missed[j] == k }
    }

    if i + missed_ahead < missed_count { known.prefetch_run(keys[missed[i + missed_ahead]]) }
    at = missed[i]
    if known.get(keys[at]) is some(number) {
      numbers[at] = number
    } else {
      missed[unknown_count] = at
      unknown_count += 1
    }
  }

  @unknown.truncate(unknown_count)
}

// Numbers the words that weren't known when the draft was looked up.
pub inline fn Draft.add_unknown(edit self, edit vocabulary: Vocabulary) {
  proved require @is_looked_up(vocabulary.keys, 0)

  claim @has_ads_of(old self) and @is_numbered(vocabulary.keys)
  claim (old vocabulary.keys).is_prefix_of(vocabulary.keys)

  for i, at in @unknown {
    invariant @is_looked_up(vocabulary.keys, i)

    if @unknown.get(i + unknown_ahead) is some(later) {
      vocabulary.numbers.prefetch_run(@keys[later])
    }

    @numbers[at] = vocabulary.add(@keys[at])
  }
}
