// Why a column's bit and rank lead to its own sum.
part of masked_array

spec fn position_of(column: Int, bits: [u64], ranks: [u32]) -> Int {
  (ranks.get(column / 64) else 0) + rank_in(bits.get(column / 64) else 0, column % 64)
}

// Whether just the wanted columns from a position on have their bits set.
spec fn has_bits_from(first: Int, bits: [u64], wanted: [u32]) -> Bool {
  (every at, column in wanted { at < first or bitmap.has(bits, column) })
    and every column in 0..64 * bits.size {
      if bitmap.has(bits, column) {
        any each in wanted { each == column }
      }
    }
}

// Whether each of their words also has the position of its first one.
spec fn is_marked_from(first: Int, bits: [u64], ranks: [u32], wanted: [u32]) -> Bool {
  0 <= first and has_bits_from(first, bits, wanted) and every at in first..wanted.size {
    if at == first or Int(wanted[at - 1]) / 64 != Int(wanted[at]) / 64 {
      (ranks.get(Int(wanted[at]) / 64) else 0) == at
    }
  }
}

spec fn gives_positions(bits: [u64], ranks: [u32], wanted: [u32]) -> Bool {
  has_bits_from(0, bits, wanted)
    and every at, column in wanted { position_of(column, bits, ranks) == at }
}

proof fn rank_is_position(bits: [u64], ranks: [u32], wanted: [u32], at: Int) {
  require 0 <= at < wanted.size, is_rising(wanted), is_marked_from(0, bits, ranks, wanted)
  decreases at
  claim position_of(wanted[at], bits, ranks) == at

  (index, bit) = (Int(wanted[at]) / 64, Int(wanted[at]) % 64)
  is_first = at == 0 or Int(wanted[at - 1]) / 64 != index
  from = if is_first { 0 } else { Int(wanted[at - 1]) % 64 + 1 }

  bitmap.rank_grows(bits[index], from, bit)
  if not is_first { rank_is_position(bits, ranks, wanted, at - 1) }
}

// What some words add to a column.
spec fn total_in(words: [Word], value_bits: ValueBits, column: Int) -> Int {
  opaque

  claim if words.size == 0 { result == 0 }

  words.sum(word => share_of(word, value_bits, column))
}

spec fn share_of(word: Word, value_bits: ValueBits, column: Int) -> Int {
  if column_in(word, value_bits) == column { value_in(word, value_bits) } else { 0 }
}

proof fn total_splits(words: [Word], middle: Int, end: Int, value_bits: ValueBits) {
  require 0 <= middle <= end <= words.size
  claim every column: Int {
    total_in(words[..end], value_bits, column)
      == total_in(words[..middle], value_bits, column)
        + total_in(words[middle..end], value_bits, column)
  }
}

proof fn total_of_prefix(words: [Word], at: Int, value_bits: ValueBits) {
  require 0 <= at < words.size
  claim every column: Int {
    total_in(words[..at + 1], value_bits, column)
      == total_in(words[..at], value_bits, column) + share_of(words[at], value_bits, column)
  }
}

proof fn words_give_values(words: [Word], entries: [Entry], value_bits: ValueBits, count: Int) {
  require packed.encodes(words, entries, value_bits), 0 <= count <= words.size
  decreases count
  claim every column: Int {
    total_in(words[..count], value_bits, column) == value_at(entries[..count], column)
  }

  if count > 0 { words_give_values(words, entries, value_bits, count - 1) }
}

// Whether the words that passed are all wanted, and add as much to each wanted column.
spec fn is_filtered(passed: [Word], words: [Word], value_bits: ValueBits, bits: [u64]) -> Bool {
  (every word in passed { bitmap.has(bits, column_in(word, value_bits)) }) and every column: Int {
    if bitmap.has(bits, column) {
      total_in(passed, value_bits, column) == total_in(words, value_bits, column)
    }
  }
}

spec fn has_added(
  sums: [i32],
  before: [i32],
  wanted: [u32],
  factor: Int,
  words: [Word],
  value_bits: ValueBits,
) -> Bool {
  sums.size == before.size == wanted.size and every at, sum in sums {
    sum == before[at] + factor * total_in(words, value_bits, wanted[at])
  }
}
