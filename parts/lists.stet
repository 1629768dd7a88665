// Every word's list of ads, packed into one run of bytes.

import ./bits
import ./dense { DenseList }
import ./keys { KeyTable, Spellings }
import ./span { Span }
import ./sparse { SparseList }
import ./word_log { Logged }

// A word gets a bitmap if at least one ad in this many has it. That takes up to 18 bits an entry,
// where Elias-Fano would take 7, but it lets a search test 64 ads at once.
const dense_ratio = 16

pub type AdList = sparse(SparseList) | dense(DenseList)

pub fn AdList.count_in(self, span: Span) -> Size {
  match self {
    :sparse(list) => list.count_in(span)
    :dense(list) => list.count_in(span)
  }
}

pub fn AdList.has(self, number: u32) -> Bool {
  match self {
    :sparse(list) => list.has(number)
    :dense(list) => list.has(number)
  }
}

data Entry { offset: Size, count: u32 }

pub type WordLists {
  ad_count: u32,
  spellings: Spellings,
  entries: KeyTable<Entry>,
  storage: List<u8>,
}

// order has the position in the log of each ad, by its number.
pub fn WordLists.new(take logged: Logged, order: [u32]) -> WordLists {
  Logged { words, keys, spellings } = take logged
  var numbers_by_word = List.filled(keys.size, List<u32>())
  for number, position in order {
    words.each_of(position, word => numbers_by_word[word].push(u32(number)))
  }

  var lists = WordLists {
    ad_count: u32(order.size),
    spellings,
    entries: KeyTable(keys.size * 3 / 2, Entry { offset: 0, count: 0 }),
    storage: List.filled(bits.padding, u8(0)),
  }

  entries = numbers_by_word.map(numbers => lists.store(numbers))
  lists.entries.add_all(keys, word => entries[word])
  lists
}

// Stores a word's list. The numbers must rise.
fn WordLists.store(edit self, numbers: [u32]) -> Entry {
  require numbers.last() is some(last) and last < @ad_count

  // The new list starts in the padding, and the padding moves to the new end.
  entry = Entry { offset: @storage.size - bits.padding, count: u32(numbers.size) }
  if @is_dense(entry) {
    @storage.grow_by(DenseList.size_for(@ad_count), 0)
    DenseList.write(edit @storage[entry.offset..], numbers, @ad_count)
  } else {
    @storage.grow_by(SparseList.size_for(entry.count, @ad_count), 0)
    SparseList.write(edit @storage[entry.offset..], numbers, @ad_count)
  }

  entry
}

// Returns none if no ad has the word.
pub fn WordLists.get(self, word: Str) -> AdList? {
  from self

  entry = try @entries.get(try @spellings.get(word))
  if @is_dense(entry) {
    :dense(DenseList(@storage[entry.offset..], @ad_count))
  } else {
    :sparse(SparseList(@storage[entry.offset..], entry.count, @ad_count))
  }
}

pub fn WordLists.byte_count(self) -> Size { @storage.size }

fn WordLists.is_dense(self, entry: Entry) -> Bool { Int(entry.count) * dense_ratio >= @ad_count }
