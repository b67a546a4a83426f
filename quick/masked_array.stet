// Sums the terms that a mask's row wants, in a dense array with a bit for each column.
//
// Each word of bits also records how many wanted columns come before it. That gives a column's
// position in the mask's row, so the sums themselves take no more room than the row does.
part proofs/masked_array

import ../basics/bitmap { rank_in }
import ../matrix { Entry }
import ../specs/ordinary { sum_at }
import ../specs/sparse { value_at }
import ../specs/terms { is_rising }
import ./packed { Packed, ValueBits, Word, column_in, column_of, value_in, value_of }

// This many terms are filtered by the mask before those that passed are added.
const batch_size = 256

pub type MaskedArray { bits: List<u64> = [], ranks: List<u32> = [], passed: List<Word> = [] }

pub fn MaskedArray.new() -> MaskedArray { MaskedArray {} }

pub spec fn MaskedArray.is_clear(self) -> Bool {
  every word in @bits { word == 0 }
}

// Returns the number of slots that the array needs, each of which covers 64 columns.
pub fn slot_count_for(width: Size) -> Size { width.ceil_div(64) }

// Makes room for a row of the given width. Nothing else allocates.
pub fn MaskedArray.prepare(edit self, width: Size) {
  claim if (old self).is_clear() { @is_clear() }

  @bits.grow_to(slot_count_for(width), 0)
  @ranks.grow_to(slot_count_for(width), 0)
  @passed.grow_to(batch_size, 0)
}

// Adds the scaled rows' terms to the sums for the wanted columns, and drops the others.
pub fn MaskedArray.add(edit self, wanted: [u32], scales: [Entry], right: Packed, edit sums: [i32]) {
  require wanted.size == sums.size
  proved require @is_clear() and right.holds_all(scales) and is_rising(wanted)
  claim @is_clear()
  claim every at, sum in sums {
    sum == (old sums)[at] + sum_at(scales, right.rows, wanted[at])
  }

  claim never allocates

  mark_wanted(wanted, edit @bits, edit @ranks)
  for index, scale in scales {
    if index + 4 < scales.size { right.prefetch_start(scales[index + 4].column) }
    upcoming = right.row(scales[min(index + 2, scales.size - 1)].column)
    words = right.row(scale.column)
    @add_row(words, upcoming, i32(scale.value), right.value_bits, edit sums, proof_only(wanted))
    proof {
      ordinary.sum_of_prefix(scales, index, right.rows)
      words_give_values(words, right.rows[scale.column], right.value_bits, words.size)
    }
  }

  spec marked = @bits
  for at, column in wanted {
    invariant @bits.size == marked.size
      and every i, word in @bits { word == 0 or word == marked[i] }
    invariant every i in 0..at { @bits[Int(wanted[i]) / 64] == 0 }

    @bits[column >> 6] = 0
  }
}

inline fn mark_wanted(wanted: [u32], edit bits: [u64], edit ranks: [u32]) {
  proved require is_rising(wanted) and every word in bits { word == 0 }
  claim gives_positions(bits, ranks, wanted)

  for position, column in reverse wanted {
    bitmap.set(edit bits, column)
    ranks[column >> 6] = u32(position)
  }

  prove every at, column in wanted { position_of(column, bits, ranks) == at } by {
    rank_is_position(bits, ranks, wanted, at)
  }
}

inline fn MaskedArray.add_row(
  edit self,
  words: [Word],
  upcoming: [Word],
  factor: i32,
  value_bits: ValueBits,
  edit sums: [i32],
  wanted: ProofOnly<List<u32>>,
) {
  proved require wanted.size == sums.size and gives_positions(@bits, @ranks, wanted)
  claim has_added(sums, old sums, wanted, factor, words, value_bits)

  var first = 0
  while first < words.size {
    end = min(first + batch_size, words.size)
    count = filter_words(
      words[first..end],
      upcoming[min(first, upcoming.size)..],
      value_bits,
      @bits,
      edit @passed,
    )
    add_wanted(@passed[..count], factor, value_bits, @bits, @ranks, edit sums, wanted)
    proof total_splits(words, first, end, value_bits)

    first = end
  }
}

// Copies the words whose bits are set to the front of `passed`, with no branch to mispredict.
// Meanwhile it asks for as many of the upcoming words.
simd fn filter_words(
  words: [Word],
  upcoming: [Word],
  value_bits: ValueBits,
  bits: [u64],
  edit passed: [Word],
) -> Size {
  require words.size <= passed.size
  claim result <= words.size and is_filtered(passed[..result], words, value_bits, bits)

  var count = 0, at = 0
  while at + 8 <= words.size {
    upcoming.prefetch(at)
    count = filter_more(words, at, 8, value_bits, bits, edit passed, count)
    at += 8
  }

  filter_more(words, at, words.size - at, value_bits, bits, edit passed, count)
}

// Filters `size` words from `at` on, and returns the new count of those that have passed.
inline fn filter_more(
  words: [Word],
  at: Int,
  size: Size,
  value_bits: ValueBits,
  bits: [u64],
  edit passed: [Word],
  count: Int,
) -> Int {
  proved require 0 <= count <= at and at + size <= words.size <= passed.size
  proved require is_filtered(passed[..count], words[..at], value_bits, bits)
  claim count <= result <= count + size
    and is_filtered(passed[..result], words[..at + size], value_bits, bits)

  edit to = passed[count..count + size]
  var kept = 0
  spec from = words[at..at + size]
  for k in 0..size {
    invariant 0 <= kept <= k and is_filtered(to[..kept], from[..k], value_bits, bits)

    word = words[at + k]
    to[kept] = word
    proof {
      total_of_prefix(to, kept, value_bits)
      total_of_prefix(from, k, value_bits)
    }

    kept += bit_for(word, value_bits, bits)
  }

  proof {
    prove passed[..count] == (old passed)[..count]
    total_splits(passed, count, count + kept, value_bits)
    total_splits(words, at, at + size, value_bits)
  }

  count + kept
}

inline fn bit_for(word: Word, value_bits: ValueBits, bits: [u64]) -> Int {
  claim result == Int(bitmap.has(bits, column_in(word, value_bits)))

  Int((bits[word >> (value_bits + 6)] >> (column_of(word, value_bits) & 63)) & 1)
}

simd fn add_wanted(
  words: [Word],
  factor: i32,
  value_bits: ValueBits,
  bits: [u64],
  ranks: [u32],
  edit sums: [i32],
  wanted: ProofOnly<List<u32>>,
) {
  require bits.size == ranks.size
  proved require wanted.size == sums.size and gives_positions(bits, ranks, wanted)
  proved require every word in words { bitmap.has(bits, column_in(word, value_bits)) }
  claim has_added(sums, old sums, wanted, factor, words, value_bits)

  for at, word in words {
    invariant has_added(sums, old sums, wanted, factor, words[..at], value_bits)

    column = Int(column_of(word, value_bits))
    below = bits[column >> 6] & ((u64(1) << (column & 63)) - 1)
    position = Int(ranks[column >> 6]) + below.count_ones()
    proof {
      bitmap.rank_is_count(bits[column >> 6], column & 63)
      total_of_prefix(words, at, value_bits)
      prove position == position_of(column, bits, ranks)
      prove every i, each in wanted { (each == column) == (i == position) }
    }

    sums[position] += factor * value_of(word, value_bits)
  }
}
