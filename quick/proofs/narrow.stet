// Why the list of used slots is in order, and leaves out no sum.
part of narrow

spec fn sum_in(sums: [i32], slot: Int) -> Int {
  if 0 <= slot < sums.size { sums[slot] } else { 0 }
}

spec fn are_marked(sums: [i32], marks: [u64]) -> Bool {
  every slot, sum in sums { sum == 0 or bitmap.has(marks, slot) }
}

// Whether the sums have grown by the first `count` terms.
spec fn has_added(
  sums: [i32],
  before: [i32],
  slots: [i32],
  terms: [i32],
  count: Int,
  lowest: Int,
) -> Bool {
  every column: Int {
    sum_in(sums, column - lowest)
      == sum_in(before, column - lowest) + total_at(slots, terms, count, column - lowest)
  }
}

spec fn is_among(slot: Int, slots: [u32]) -> Bool {
  any each in slots { each == slot }
}

// Whether the sums of the `done` slots have moved to the row.
spec fn has_drained(row: [Entry], sums: [i32], gathered: [i32], done: [u32], lowest: Int) -> Bool {
  sparse.is_tidy(row)
    and sums.size == gathered.size
    and (every entry in row {
      done.size > 0 and entry.column <= lowest + done[done.size - 1]
    })
    and (every slot in done { sum_in(sums, slot) == 0 })
    and (every slot, sum in sums { sum == 0 or sum == gathered[slot] })
    and every column: Int {
      value_at(row, column) + sum_in(sums, column - lowest) == sum_in(gathered, column - lowest)
    }
}

// Whether the first `count` slots list the marks in the words before `end`, in order.
spec fn lists_marks(slots: [u32], count: Int, marks: [u64], end: Int) -> Bool {
  0 <= count <= slots.size
    and is_rising(slots[..count])
    and (every slot in slots[..count] { slot < end * word_width })
    and every slot in 0..end * word_width {
      if bitmap.has(marks, slot) { is_among(slot, slots[..count]) }
    }
}

// Whether each of a word's bits before `end` is listed at its rank.
spec fn lists_bits(slots: [u32], word: u64, base: Int, end: Int) -> Bool {
  every bit in 0..end {
    if has_bit(word, bit) {
      rank_in(word, bit) < slots.size and slots[rank_in(word, bit)] == base + bit
    }
  }
}

// The set bit before `end` that has this many below it.
spec fn bit_of_rank(word: u64, end: Int, rank: Int) -> Int {
  decreases end
  claim if 0 <= rank < rank_in(word, end) {
    0 <= result < end and has_bit(word, result) and rank_in(word, result) == rank
  }

  if end <= 0 or rank_in(word, end - 1) <= rank {
    end - 1
  } else {
    bit_of_rank(word, end - 1, rank)
  }
}

proof fn lists_one_more_word(slots: [u32], before: [u32], count: Int, marks: [u64], index: Int) {
  require 0 <= index < marks.size,
    lists_marks(before, count, marks, index),
    count + word_width <= slots.size
  require slots[..count] == before[..count]
  require lists_bits(slots[count..count + word_width], marks[index], index * word_width, 64)
  claim lists_marks(slots, count + marks[index].count_ones(), marks, index + 1)

  (word, base) = (marks[index], index * word_width)
  end = count + rank_in(word, 64)
  bitmap.last_rank_is_count(word)
  prove every at in count..end {
    base <= slots[at] < base + 64 and rank_in(word, slots[at] - base) == at - count
  } by {
    prove slots[at] == base + bit_of_rank(word, 64, at - count)
  }

  prove every slot in base..base + 64 {
    if bitmap.has(marks, slot) { is_among(slot, slots[..end]) }
  } by {
    bitmap.rank_grows(word, slot - base, 64)
  }

  prove is_rising(slots[..end])
}

proof fn lists_next_bit(
  slots: [u32],
  before: [u32],
  word: u64,
  base: Int,
  k: Int,
  from: Int,
  bit: Int,
) {
  require 0 <= from <= bit <= 64,
    0 <= k < slots.size == before.size,
    lists_bits(before, word, base, from)
  require rank_in(word, from) == k or (from == 64 and rank_in(word, from) < k)
  require bit == 64 or has_bit(word, bit), every i in from..bit { not has_bit(word, i) }
  require slots[k] == base + bit, every i in 0..k { slots[i] == before[i] }
  claim lists_bits(slots, word, base, min(bit + 1, 64))
  claim rank_in(word, min(bit + 1, 64)) == rank_in(word, from) + Int(bit < 64)

  bitmap.rank_grows(word, from, bit)
  prove every i in 0..from {
    if has_bit(word, i) { rank_in(word, i) < k }
  } by {
    bitmap.rank_grows(word, i, from)
  }
}

proof fn byte_has_ranks(word: u64, index: Int, byte: u8, bit: Int) {
  require 0 <= index < 8,
    0 <= bit <= 8,
    every k in 0..8 { has_bit(byte, k) == has_bit(word, 8 * index + k) }
  decreases bit
  claim rank_in(word, 8 * index + bit) == rank_in(word, 8 * index) + rank_in(byte, bit)

  if bit > 0 { byte_has_ranks(word, index, byte, bit - 1) }
}

proof fn lists_next_byte(
  slots: [u32],
  before: [u32],
  word: u64,
  base: Int,
  index: Int,
  byte: u8,
  positions: [u8; 8],
) {
  spec count = rank_in(word, 8 * index)

  require 0 <= index < 8,
    byte == u8.wrap(word >> (8 * index)),
    slots.size == before.size == word_width
  require lists_bits(before, word, base, 8 * index), every i in 0..count { slots[i] == before[i] }
  require every k in 0..8 { slots[count + k] == base + 8 * index + positions[k] }
  require every k in 0..8 {
    if has_bit(byte, k) { positions[rank_in(byte, k)] == k }
  }

  claim lists_bits(slots, word, base, 8 * (index + 1))
  claim rank_in(word, 8 * (index + 1)) == count + byte.count_ones()

  prove every i in 0..8 * index {
    if has_bit(word, i) { rank_in(word, i) < count }
  } by {
    bitmap.rank_grows(word, i, 8 * index)
  }

  prove every i in 8 * index..8 * index + 8 {
    if has_bit(word, i) { slots[rank_in(word, i)] == base + i }
  } by {
    byte_has_ranks(word, index, byte, i - 8 * index)
  }
}
