// Plans how to find the ads that have all of some words, and none of some others: which word's list
// leads, which columns narrow it, and which lists each candidate is then looked up in. scanner.stet
// carries the plan out.

part proofs/filter

import ./bits { bit_at }
import ./catalog { Time }
import ./checks { Check, passes }
import ./columns { Column, is_picked }
import ./contents { Contents }
import ./lists { AdList, Word, WordLists, is_rank_of }
import ./signatures { bits_per_word, is_exact, sets_bit, shared_bit }
import ./sparse { SparseList }

// The candidates are the entries of lead that the columns pick. With no lead, every ad is an entry.
// density is the share of all ads that would match if the words were unrelated. Unless times is
// empty, it has the time at which each ad was placed, and those after began are left out.
pub type Filter {
  pub readonly lead: SparseList?,
  pub readonly columns: List<Column>,
  pub readonly checks: List<Check>,
  pub readonly times: [Time] = [],
  pub readonly began: Time = 0,
  pub readonly density: F32,
  pub readonly ad_count: u32,
}
  claim if @lead is some(lead) { lead.ad_count == @ad_count }
  claim every check in @checks { check.list.is_of(@ad_count) }
  claim @times.size == 0 or @times.size == @ad_count

// Whether a scan finds the ad with some number.
pub spec fn Filter.accepts(self, number: u32) -> Bool {
  opaque
  @is_candidate(number) and passes(@checks, number) and (@times.get(number) else 0) <= @began
}

pub spec fn Filter.is_candidate(self, number: u32) -> Bool {
  lead = @lead else return is_picked(@columns, number)
  any entry, listed in lead.numbers { listed == number and is_picked(@columns, entry) }
}

// Returns none if a required word is in no ad at all.
pub fn Filter.new(lists: WordLists, words: [Str], without: [Str]) -> Filter? {
  from lists

  claim match result {
    some(filter) => {
      filter.ad_count == lists.ads.size
        and filter.has_no_times()
        and every number, ad in lists.ads {
          filter.accepts(u32(number)) == ad.matches(words, without)
        }
    }

    none => every ad in lists.ads { not ad.matches(words, without) }
  }

  for word in words { lists.prefetch(word) }
  for word in without { lists.prefetch(word) }
  required = try required_words(lists, words)

  // The rarest word leads, and the likeliest to rule a candidate out is asked first.
  var filter = Filter {
    lead: none,
    columns: [],
    checks: [],
    density: 1.0,
    ad_count: lists.ad_count,
  }

  var signed: Word? = none
  for i, word in required {
    invariant filter.is_led_by(signed, lists) and (signed is none or required.first() == signed)
    invariant i > 0
      or signed is none
        and filter.lead is none
        and filter.columns.size == 0
        and filter.checks.size == 0
    invariant every number in 0..lists.ads.size {
      filter.accepts(u32(number)) == has_all(lists.contents, number, required[..i])
    }

    prove every number in 0..lists.ads.size {
      has_all(lists.contents, number, required[..i + 1])
        == (has_all(lists.contents, number, required[..i])
          and lists.contents.has(number, word.rank))
    }

    filter.density *= lists.share_of(word)
    if i == 0 and lists.list_of(word) is :sparse(lead) {
      filter.lead = lead
      if lists.is_signed(word) { signed = word }
      prove every number in 0..lists.ads.size {
        filter.accepts(u32(number)) == lead.numbers.has(u32(number))
      }
    } else {
      filter.add(lists, signed, word, is_required: true)
    }
  }

  if signed is some(lead) { filter.add_shared_columns(lists, lead, required[1..]) }
  excluded = excluded_words(lists, without)
  for i, word in excluded {
    invariant every number, ad in lists.ads {
      filter.accepts(u32(number))
        == (ad.matches(words, []) and has_none(lists.contents, number, excluded[..i]))
    }

    prove every number in 0..lists.ads.size {
      has_none(lists.contents, number, excluded[..i + 1])
        == (has_none(lists.contents, number, excluded[..i])
          and not lists.contents.has(number, word.rank))
    }

    filter.density *= 1.0 - lists.share_of(word)
    filter.add(lists, signed, word, is_required: false)
  }

  filter
}

// Looks required words up, and returns them rarest first. Returns none if one is in no ad.
inline fn required_words(lists: WordLists, texts: [Str]) -> List<Word>? {
  claim match result {
    some(words) => {
      (every j, word in words {
        lists.has(word) and every i in 0..j { words[i].rank > word.rank }
      })
        and every number, ad in lists.ads {
          has_all(lists.contents, number, words) == ad.matches(texts, [])
        }
    }

    none => every ad in lists.ads { not ad.matches(texts, []) }
  }

  var words = List<Word>()
  for i, text in texts {
    invariant words.size == i and every k in 0..i {
      lists.has(words[k]) and is_rank_of(words[k].rank, texts[k], lists.ads, lists.contents)
    }

    words.push(try lists.get(text))
  }

  rarest_first(words)
}

// Looks excluded words up, and returns those that are in some ad, commonest first.
inline fn excluded_words(lists: WordLists, texts: [Str]) -> List<Word> {
  claim every word in result { lists.has(word) }
  claim every number, ad in lists.ads {
    has_none(lists.contents, number, result) == ad.matches([], texts)
  }

  var words = List<Word>()
  for i, text in texts {
    invariant every word in words { lists.has(word) }
    invariant every number, ad in lists.ads {
      has_none(lists.contents, number, words) == ad.matches([], texts[..i])
    }

    if lists.get(text) is some(word) { words.push(word) }
  }

  var excluded = rarest_first(words)
  excluded.reverse()
  excluded
}

// Sorts words and drops their repeats, so that how a query is written doesn't change its cost.
inline fn rarest_first(take given: List<Word>) -> List<Word> {
  claim every j, word in result {
    every i in 0..j { result[i].rank > word.rank }
  }

  claim every word in given {
    any kept in result { kept.rank == word.rank }
  }

  claim every kept in result {
    any word in given { kept == word }
  }

  var words = given
  words.sort_with((a, b) => a.rank > b.rank)
  proof repeats_are_dropped(words)
  words.dedup_by(word => word.rank)
  words
}

// Tests a word by a column if one says exactly which entries have it, and otherwise by its list.
// signed is the lead's word, if its list has signatures.
inline fn Filter.add(
  edit self,
  take lists: read WordLists,
  signed: Word?,
  word: Word,
  is_required: Bool,
) {
  proved require @is_led_by(signed, lists) and lists.has(word)

  claim @is_led_by(signed, lists)
  claim every number in 0..lists.ads.size {
    @accepts(u32(number))
      == ((old self).accepts(u32(number)) and lists.contents.has(number, word.rank) == is_required)
  }

  if signed is some(lead) and is_exact(word.rank) and word.rank < lead.rank {
    column = Column(lists.column(lead, word.rank), is_required)

    @columns.push(column)
    return
  }

  @add_list(lists.list_of(word), is_required)
}

// Narrows the filter to the ads that are in a list, or to those that aren't.
pub inline fn Filter.add_list(edit self, take list: AdList, is_required: Bool) {
  proved require list.is_of(@ad_count)

  claim @ad_count == old @ad_count and identical(@lead, old @lead) and @times == old @times
  claim every number in 0..@ad_count {
    @accepts(number) == ((old self).accepts(number) and list.has(number) == is_required)
  }

  if @lead is none and list is :dense(dense) {
    @columns.push(Column(dense.bitmap, is_required))
  } else {
    @checks.push(Check { list, is_required })
  }
}

// Narrows the filter to the ads that were in place when a search began.
pub inline fn Filter.add_times(edit self, take times: [Time], began: Time) {
  proved require @has_no_times() and times.size == @ad_count

  claim @ad_count == old @ad_count
  claim every number in 0..@ad_count {
    @accepts(number) == ((old self).accepts(number) and times[number] <= began)
  }

  (@times, @began) = (times, began)
}

pub spec fn Filter.has_no_times(self) -> Bool { @times.size == 0 }

// Past this many columns, another costs more to read than the candidates that it rules out.
const max_columns = 8

// Adds columns that rule out most of the entries that lack a word.
inline fn Filter.add_shared_columns(
  edit self,
  take lists: read WordLists,
  lead: Word,
  others: [Word],
) {
  proved require @is_led_by(lead, lists) and every word in others { word.rank < lead.rank }
  proved require every number in 0..lists.ads.size {
    if @accepts(u32(number)) { has_all(lists.contents, number, others) }
  }

  claim @is_led_by(lead, lists)
  claim every number in 0..lists.ads.size {
    @accepts(u32(number)) == (old self).accepts(u32(number))
  }

  if others.is_empty() or is_exact(others[0].rank) { return }
  var used: u64 = 0
  for which in 0..bits_per_word {
    for word in others {
      invariant @is_led_by(lead, lists)
      invariant every number in 0..lists.ads.size {
        @accepts(u32(number)) == (old self).accepts(u32(number))
      }

      if is_exact(word.rank) or @columns.size >= max_columns { break }
      bit = shared_bit(word.rank, which)
      if (used >> bit) & 1 == 0 {
        column = Column(lists.column(lead, bit), true)
        proof picks_one_more(@columns, column)
        prove every entry, number in lists.contents.numbers(lead.rank) {
          if @accepts(number) { bit_at(column.bits, entry) }
        }

        @columns.push(column)
      }

      used |= u64(1) << bit
    }
  }
}
