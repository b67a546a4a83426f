// A list of words, as a row of bits.
import masks

pub spec fn has(words: [u64], position: Int) -> Bool {
  0 <= position < 64 * words.size and has_bit(words[position / 64], position % 64)
}

pub proof fn sets_one_bit(word: u64, bit: Int) {
  require 0 <= bit < 64
  claim every k in 0..64 {
    has_bit(word | (u64(1) << bit), k) == (has_bit(word, k) or k == bit)
  }
}

pub inline fn set(edit words: [u64], position: Int) {
  claim every other: Int {
    has(words, other) == (other == position or has(old words, other))
  }

  edit word = words[position >> 6]
  word |= u64(1) << (position & 63)
}

pub inline fn is_set(words: [u64], position: Int) -> Bool {
  claim result == has(words, position)

  (words[position >> 6] & (u64(1) << (position & 63))) != 0
}

// Whether `rest` has the bits of one of the words, from a bit on.
pub spec fn is_rest(rest: u64, words: [u64], index: Int, from: Int) -> Bool {
  0 <= from <= 64
    and 0 <= index < words.size
    and every k in 0..64 { has_bit(rest, k) == (k >= from and has_bit(words[index], k)) }
}

pub proof fn takes_next(rest: u64, words: [u64], index: Int, from: Int) {
  spec bit = masks.first_set_bit(rest)

  require rest != 0, is_rest(rest, words, index, from)

  claim from <= bit < 64 and has(words, index * 64 + bit)
  claim every position in index * 64 + from..index * 64 + bit { not has(words, position) }
  claim is_rest(masks.clear_first_set_bit(rest), words, index, bit + 1)
}

// The number of a word's bits that are set below this one.
pub spec fn rank_in(word: u64, bit: Int) -> Int {
  decreases bit
  claim 0 <= result <= max(bit, 0)

  if bit <= 0 { 0 } else { rank_in(word, bit - 1) + Int(has_bit(word, bit - 1)) }
}

pub proof fn rank_grows(word: u64, low: Int, high: Int) {
  require 0 <= low <= high
  decreases high
  claim rank_in(word, low) + Int(low < high and has_bit(word, low)) <= rank_in(word, high)
  claim if every k in low..high { not has_bit(word, k) } {
    rank_in(word, low) == rank_in(word, high)
  }

  if low < high { rank_grows(word, low, high - 1) }
}

proof fn counts_one_more(word: u64, bit: Int) {
  require 0 < bit < 64
  claim (word & ((u64(1) << bit) - 1)).count_ones()
    == (word & ((u64(1) << (bit - 1)) - 1)).count_ones() + Int(has_bit(word, bit - 1))
}

pub proof fn rank_is_count(word: u64, bit: Int) {
  require 0 <= bit < 64
  decreases bit
  claim (word & ((u64(1) << bit) - 1)).count_ones() == rank_in(word, bit)

  if bit > 0 {
    rank_is_count(word, bit - 1)
    counts_one_more(word, bit)
  }
}

pub proof fn last_rank_is_count(word: u64) { claim word.count_ones() == rank_in(word, 64) }
