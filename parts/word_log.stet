// Keeps each ad's words, as numbers, until the index is built.
//
// Looking a word up usually misses the cache, so that isn't done as each ad is added. Its keys go
// into a draft, and several drafts are then looked up together, on all cores.

import masks
import parallel
import sorted/numbers { sort_u32s }
import ./keys { Key, KeyTable, Spellings }

const ads_per_batch = 1024
const drafts_per_round = 16

// A batch of ads as they were added. ends says where each ad's keys end. Once they've been looked
// up, numbers has their words' numbers, apart from those at the positions in unknown.
type Draft {
  ends: List<u32> = [],
  keys: List<Key> = [],
  numbers: List<u32> = [],
  unknown: List<u32> = [],
}

type NumberSize = Int where 1 <= it <= 4

// A batch of ads whose words are numbers of number_size bytes, with no repeats within an ad. There
// is a start for each ad, and one for the end.
type Batch { starts: List<u32>, bytes: List<u8>, number_size: NumberSize }

// Words are numbered in the order that they were first used.
type Vocabulary { keys: List<Key>, numbers: KeyTable<u32> }

// The drafts before filling are full.
pub type WordLog {
  spellings: Spellings,
  vocabulary: Vocabulary,
  batches: List<Batch>,
  drafts: List<Draft>,
  filling: Size,
}

pub fn WordLog.new() -> WordLog {
  vocabulary = Vocabulary { keys: [], numbers: KeyTable(0, 0) }
  WordLog { spellings: Spellings(), vocabulary, batches: [], drafts: [Draft {}], filling: 0 }
}

// Adds the next ad's words.
pub fn WordLog.add(edit self, words: [Str]) {
  edit draft = @drafts[@filling]
  for word in words { draft.keys.push(@spellings.add(word)) }
  draft.ends.push(u32(draft.keys.size))
  if draft.ends.size < ads_per_batch { return }
  @filling += 1
  if @filling == drafts_per_round {
    @settle()
  } else if @filling == @drafts.size {
    @drafts.push(Draft {})
  }
}

// Turns the drafts into batches, and empties them.
fn WordLog.settle(edit self) {
  edit drafts = @drafts.first_items(@filling + 1)
  drafts.parallel_each((_, edit draft) => draft.look_up(@vocabulary.numbers))
  for edit draft in drafts {
    for i, at in draft.unknown {
      if draft.unknown.get(i + 8) is some(later) { @vocabulary.prefetch(draft.keys[later]) }
      draft.numbers[at] = @vocabulary.add(draft.keys[at])
    }
  }

  number_size = max(u32(@vocabulary.keys.size).bit_width().ceil_div(8), 1)
  @batches.append(parallel.map(drafts, draft => draft.packed(number_size)))
  for edit draft in drafts {
    draft.ends.clear()
    draft.keys.clear()
  }

  @filling = 0
}

// How many words ahead a slot is fetched.
const lead = 32

fn Draft.look_up(edit self, known: KeyTable<u32>) {
  @unknown.clear()
  @numbers.grow_to(@keys.size + window_size, 0)
  var homes = [Size(0); lead]
  for i, key in @keys.first_items(lead) { homes[i] = known.home(key) }
  for i, key in @keys {
    home = homes[i % lead]
    if @keys.get(i + lead) is some(later) {
      homes[i % lead] = known.home(later)
      known.prefetch(homes[i % lead])
    }

    if known.get_from(home, key) is some(number) {
      @numbers[i] = number
    } else {
      @unknown.push(u32(i))
    }
  }
}

// An ad with up to this many words is checked for repeats by comparing each with all of them.
const window_size = 32

simd fn Draft.packed(self, number_size: NumberSize) -> Batch {
  // Each number is stored and loaded as four bytes, so there are some to spare at the end.
  var bytes = List.filled(@keys.size * number_size + 4, u8(0)), starts = List<u32>()
  var start: u32 = 0, count = 0
  starts.reserve_exact(@ends.size + 1)
  starts.push(0)
  for end in @ends {
    if end - start <= window_size {
      window = @numbers[start..][..window_size]
      for i, number in @numbers[start..end] {
        bytes.store_le32(count * number_size, number)
        count += Int(masks.bitmask_x32(k => window[k] == number).trailing_zeros() == i)
      }
    } else {
      var numbers = copy @numbers[start..end]
      sort_u32s(edit numbers)
      numbers.dedup()
      for number in numbers {
        bytes.store_le32(count * number_size, number)
        count += 1
      }
    }

    starts.push(u32(count))
    start = end
  }

  Batch { starts, bytes, number_size }
}

fn Vocabulary.prefetch(self, key: Key) { @numbers.prefetch(@numbers.home(key)) }

fn Vocabulary.add(edit self, key: Key) -> u32 {
  if @numbers.get(key) is some(number) { return number }
  if 3 * @keys.size >= 2 * @numbers.home_count {
    // Common words tend to come first, so in this order they stay in their home slots.
    @numbers = KeyTable(max(2 * @numbers.home_count, 64), 0)
    @numbers.add_all(@keys, number => u32(number))
  }

  number = u32(@keys.size)
  @keys.push(key)
  @numbers.add(key, number)
  number
}

// Every ad's words. An ad's position is how many were added before it.
pub type AdWords { batches: List<Batch> }

// keys has the key for each word's number.
pub data Logged { words: AdWords, keys: List<Key>, spellings: Spellings }

pub fn WordLog.finish(take self) -> Logged {
  @settle()
  Logged {
    words: AdWords { batches: take @batches },
    keys: take @vocabulary.keys,
    spellings: take @spellings,
  }
}

// Returns how many ads use each word.
pub fn AdWords.count_uses(self, word_count: Size) -> List<u32> {
  parallel.fold(
    @batches.size,
    1 + min(@batches.size / drafts_per_round, 3),
    List.filled(word_count, u32(0)),
    (edit uses, at) => @batches[at].count_uses(edit uses),
    (edit uses, take more) => {
      for word, count in more { uses[word] += count }
    },
  )
}

fn Batch.count_uses(self, edit uses: [u32]) {
  count = Int(@starts[@starts.size - 1])
  for i in 0..count {
    if i + lead < count { uses.prefetch(@number(i + lead)) }
    uses[@number(i)] += 1
  }
}

inline fn Batch.number(self, at: Size) -> u32 {
  @bytes.load_le32(at * @number_size) & (u32.max_value() >> (32 - 8 * @number_size))
}

// Returns the words of the ads at some positions, and beside each one, which of those ads it's in.
pub fn AdWords.gather(self, positions: [u32]) -> (List<u32>, List<u16>) {
  require positions.size <= 1 << 16

  // The ads are scattered through memory, so each of the two reads is started well ahead.
  spans = List.filled_by(positions.size, i => {
    if positions.get(i + lead) is some(later) {
      @batches[later / ads_per_batch].starts.prefetch(later % ads_per_batch)
    }

    starts = @batches[positions[i] / ads_per_batch].starts[positions[i] % ads_per_batch..]
    (starts[0], starts[1])
  })

  total = spans.sum(((start, end)) => Int(end - start))
  var words = List.filled(total, u32(0)), ads = List.filled(total, u16(0)), count = 0
  for i, (start, end) in spans {
    if spans.get(i + 16) is some((later_start, later_end)) {
      later = @batches[positions[i + 16] / ads_per_batch]
      later.bytes.prefetch(later_start * later.number_size)
      later.bytes.prefetch(later_end * later.number_size)
    }

    batch = @batches[positions[i] / ads_per_batch]
    for at in start..end {
      words[count] = batch.number(at)
      ads[count] = u16(i)
      count += 1
    }
  }

  (words, ads)
}
