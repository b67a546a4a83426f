// Sums the terms that a mask's row wants, in a dense array with a bit for each column.
//
// Each word of bits also records how many wanted columns come before it. That gives a column's
// position in the mask's row, so the sums themselves take no more room than the row does.
import ./matrix { Entry }
import ./packed { Packed, ValueBits, Word, column_of, value_of }

// This many terms are sifted before those that passed are added.
const batch_size = 256

pub type RankedArray { bits: List<u64> = [], ranks: List<u32> = [], passed: List<Word> = [] }

pub fn RankedArray.new() -> RankedArray { RankedArray {} }

// Returns the number of slots that the array needs, each of which covers 64 columns.
pub fn slot_count_for(width: Size) -> Size { width.ceil_div(64) }

// Makes room for a row of the given width. Nothing else allocates.
pub fn RankedArray.prepare(edit self, width: Size) {
  @bits.grow_to(slot_count_for(width), 0)
  @ranks.grow_to(slot_count_for(width), 0)
  @passed.grow_to(batch_size, 0)
}

// Adds the scaled rows' terms to the sums for the wanted columns, and drops the others.
pub fn RankedArray.add(edit self, wanted: [u32], scales: [Entry], right: Packed, edit sums: [i32]) {
  require wanted.size == sums.size
  claim never allocates

  for position, column in reverse wanted {
    @bits[column >> 6] |= u64(1) << (column & 63)
    @ranks[column >> 6] = u32(position)
  }

  for index, scale in scales {
    if index + 4 < scales.size { right.prefetch_start(scales[index + 4].column) }
    var upcoming = right.row(scales[min(index + 2, scales.size - 1)].column)
    for words in right.row(scale.column).chunks(batch_size) {
      count = sift(words, upcoming, right.value_bits, @bits, edit @passed)
      add_wanted(@passed[..count], i32(scale.value), right.value_bits, @bits, @ranks, edit sums)
      upcoming = upcoming[min(batch_size, upcoming.size)..]
    }
  }

  for column in wanted { @bits[column >> 6] = 0 }
}

// Copies the words whose bits are set to the front of `passed`, with no branch to mispredict.
// Meanwhile it asks for as many of the upcoming words.
simd fn sift(
  words: [Word],
  upcoming: [Word],
  value_bits: ValueBits,
  bits: [u64],
  edit passed: [Word],
) -> Size {
  require words.size <= passed.size

  var count = 0, at = 0
  while at + 8 <= words.size {
    upcoming.prefetch(at)
    edit to = passed[count..count + 8]
    var kept = 0
    for k in 0..8 {
      word = words[at + k]
      to[kept] = word
      kept += bit_for(word, value_bits, bits)
    }

    count += kept
    at += 8
  }

  for word in words[at..] {
    passed[count] = word
    count += bit_for(word, value_bits, bits)
  }

  count
}

inline fn bit_for(word: Word, value_bits: ValueBits, bits: [u64]) -> Int {
  Int((bits[word >> (value_bits + 6)] >> (column_of(word, value_bits) & 63)) & 1)
}

simd fn add_wanted(
  words: [Word],
  factor: i32,
  value_bits: ValueBits,
  bits: [u64],
  ranks: [u32],
  edit sums: [i32],
) {
  require bits.size == ranks.size

  for word in words {
    column = Int(column_of(word, value_bits))
    below = bits[column >> 6] & ((u64(1) << (column & 63)) - 1)
    sums[Int(ranks[column >> 6]) + below.count_ones()] += factor * value_of(word, value_bits)
  }
}
