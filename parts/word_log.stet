// Keeps each ad's words, as numbers, until the index is built.
//
// Looking a word up usually misses the cache, so that isn't done as each ad is added. Its keys go
// into a draft, and several drafts are then looked up together, on all cores.

import masks
import parallel
import sorted/numbers { sort_u32s }
import ./keys { Key, KeyTable, Spellings }

const ads_per_batch = 1024
const drafts_per_round = 16

// A batch of ads as they were added. ends says where each ad's keys end. Once they've been looked
// up, numbers has their words' numbers, apart from those at the positions in unknown.
type Draft {
  ends: List<u32> = [],
  keys: List<Key> = [],
  numbers: List<u32> = [],
  unknown: List<u32> = [],
}

type NumberSize = Int where 1 <= it <= 4

// A batch of ads whose words are numbers of number_size bytes, with no repeats within an ad. There
// is a start for each ad, and one for the end.
type Batch { starts: List<u32>, bytes: List<u8>, number_size: NumberSize }

// Words are numbered in the order that they were first used.
type Vocabulary { keys: List<Key>, numbers: KeyTable<u32> }

// The drafts before filling are full.
pub type WordLog {
  spellings: Spellings,
  vocabulary: Vocabulary,
  batches: List<Batch>,
  drafts: List<Draft>,
  filling: Size,
}

pub fn WordLog.new() -> WordLog {
  vocabulary = Vocabulary { keys: [], numbers: KeyTable(0, 0) }
  WordLog { spellings: Spellings(), vocabulary, batches: [], drafts: [Draft {}], filling: 0 }
}

// Adds the next ad's words.
pub fn WordLog.add(edit self, words: [Str]) {
  edit draft = @drafts[@filling]
  for word in words { draft.keys.push(@spellings.add(word)) }
  draft.ends.push(u32(draft.keys.size))
  if draft.ends.size < ads_per_batch { return }
  @filling += 1
  if @filling == drafts_per_round {
    @settle()
  } else if @filling == @drafts.size {
    @drafts.push(Draft {})
  }
}

// Turns the drafts into batches, and empties them.
fn WordLog.settle(edit self) {
  edit drafts = @drafts.first_items(@filling + 1)
  drafts.parallel_each((_, edit draft) => draft.look_up(@vocabulary.numbers))
  for edit draft in drafts {
    for i, at in draft.unknown {
      if draft.unknown.get(i + 8) is some(later) { @vocabulary.prefetch(draft.keys[later]) }
      draft.numbers[at] = @vocabulary.add(draft.keys[at])
    }
  }

  number_size = max(u32(@vocabulary.keys.size).bit_width().ceil_div(8), 1)
  @batches.append(parallel.map(drafts, draft => draft.packed(number_size)))
  for edit draft in drafts {
    draft.ends.clear()
    draft.keys.clear()
  }

  @filling = 0
}

// How many words ahead a slot is fetched.
const lead = 32

fn Draft.look_up(edit self, known: KeyTable<u32>) {
  @unknown.clear()
  @numbers.grow_to(@keys.size + window_size, 0)
  var homes = [Size(0); lead]
  for i, key in @keys.first_items(lead) { homes[i] = known.home(key) }
  for i, key in @keys {
    home = homes[i % lead]
    if @keys.get(i + lead) is some(later) {
      homes[i % lead] = known.home(later)
      known.prefetch(homes[i % lead])
    }

    if known.get_from(home, key) is some(number) {
      @numbers[i] = number
    } else {
      @unknown.push(u32(i))
    }
  }
}

// An ad with up to this many words is checked for repeats by comparing each with all of them.
const window_size = 32

simd fn Draft.packed(self, number_size: NumberSize) -> Batch {
  // Each number is stored and loaded as four bytes, so there are some to spare at the end.
  var bytes = List.filled(@keys.size * number_size + 4, u8(0)), starts = List<u32>()
  var start: u32 = 0, count = 0
  starts.reserve_exact(@ends.size + 1)
  starts.push(0)
  for end in @ends {
    if end - start <= window_size {
      window = @numbers[start..][..window_size]
      for i, number in @numbers[start..end] {
        bytes.store_le32(count * number_size, number)
        count += Int(masks.bitmask_x32(k => window[k] == number).trailing_zeros() == i)
      }
    } else {
      var numbers = copy @numbers[start..end]
      sort_u32s(edit numbers)
      numbers.dedup()
      for number in numbers {
        bytes.store_le32(count * number_size, number)
        count += 1
      }
    }

    starts.push(u32(count))
    start = end
  }

  Batch { starts, bytes, number_size }
}

fn Vocabulary.prefetch(self, key: Key) { @numbers.prefetch(@numbers.home(key)) }

fn Vocabulary.add(edit self, key: Key) -> u32 {
  if @numbers.get(key) is some(number) { return number }
  if 3 * @keys.size >= 2 * @numbers.home_count {
    // Common words tend to come first, so in this order they stay in their home slots.
    @numbers = KeyTable(max(2 * @numbers.home_count, 64), 0)
    @numbers.add_all(@keys, number => u32(number))
  }

  number = u32(@keys.size)
  @keys.push(key)
  @numbers.add(key, number)
  number
}

// Every ad's words. An ad's position is how many were added before it.
pub type AdWords { batches: List<Batch> }

// keys has the key for each word's number.
pub data Logged { words: AdWords, keys: List<Key>, spellings: Spellings }

pub fn WordLog.finish(take self) -> Logged {
  @settle()
  Logged {
    words: AdWords { batches: take @batches },
    keys: take @vocabulary.keys,
    spellings: take @spellings,
  }
}

// Visits the number of each of an ad's words, once.
pub inline fn AdWords.each_of(self, position: u32, visit: fn(u32)) {
  batch = @batches[position / ads_per_batch]
  at = Int(position % ads_per_batch)
  mask = u32.max_value() >> (32 - 8 * batch.number_size)
  for i in batch.starts[at]..batch.starts[at + 1] {
    visit(batch.bytes.load_le32(i * batch.number_size) & mask)
  }
}
