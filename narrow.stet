// Sums a row in a dense array of 32-bit numbers, with a slot for each column of the row's span.
import masks
import ./matrix { Entry, output_lead }
import ./packed { Outline, Packed, lanes }

// The slots that one word of the bitmap covers, and the words that are searched at once.
const word_width = 64
const words_per_search = 16

// This many terms are unpacked by vector code before a plain loop adds them.
const batch_size = 256

// With a term for every few columns, it's quicker to search the sums than to mark each term.
const max_columns_per_unmarked_term = 8

// The positions of the bits that are set in each byte.
const bit_positions: List<[u8; 8]> = List.filled_by(256, byte => positions_in(byte))

fn positions_in(byte: Int) -> [u8; 8] {
  var positions = [u8(0); 8], count = 0
  for bit in 0..8 {
    positions[count] = u8(bit)
    count += (byte >> bit) & 1
  }

  positions
}

pub type NarrowArray {
  sums: List<i32> = [],

  // A bit for each slot that's in use.
  marks: List<u64> = [],

  // Terms that are waiting to be added, and the slots that they go in.
  terms: List<i32> = [],
  term_slots: List<i32> = [],

  // The slots that the row used, in order, with room for list_bits to overshoot.
  used: List<u32> = [],
}

pub fn NarrowArray.new() -> NarrowArray { NarrowArray {} }

inline fn word_count_for(span: Size) -> Size {
  span.ceil_div(word_width).round_up(words_per_search)
}

// Makes room for a row. Nothing else allocates.
pub inline fn NarrowArray.prepare(edit self, outline: Outline) {
  @term_slots.grow_to(batch_size + lanes, 0)
  @terms.grow_to(batch_size + lanes, 0)
  @marks.grow_to(word_count_for(outline.span), 0)
  @sums.grow_to(@marks.size * word_width, 0)
  @used.grow_to(min(outline.term_count, outline.span) + word_width, 0)
}

// Sums the scaled rows, and returns the number of slots that have to be drained.
pub simd fn NarrowArray.gather(
  edit self,
  scales: [Entry],
  right: Packed,
  outline: Outline,
) -> Size {
  claim never allocates

  edit marks = @marks[..word_count_for(outline.span)]
  edit sums = @sums[..marks.size * word_width]
  is_crowded = outline.term_count * max_columns_per_unmarked_term >= outline.span
  lowest = i32(outline.lowest)
  edit slots = @term_slots[..batch_size + lanes]
  edit terms = @terms[..batch_size + lanes]
  var count = 0
  right.each_block(scales, reads_ahead: true, visit: block => {
    edit to_slots = slots[count..count + lanes]
    for k in 0..lanes { to_slots[k] = i32(block.columns[k]) - lowest }
    edit to_terms = terms[count..count + lanes]
    for k in 0..lanes { to_terms[k] = block.values[k] }
    count += block.size
    if count >= batch_size {
      add_terms(slots[..count], terms[..count], is_crowded, edit sums, edit marks)
      count = 0
    }
  })

  add_terms(slots[..count], terms[..count], is_crowded, edit sums, edit marks)
  if is_crowded {
    word_count = outline.span.ceil_div(word_width)
    mark_nonzero(sums[..word_count * word_width], edit marks[..word_count])
  }

  take_marks(edit marks, edit @used)
}

fn add_terms(slots: [i32], terms: [i32], is_crowded: Bool, edit sums: [i32], edit marks: [u64]) {
  require slots.size == terms.size, sums.size == marks.size * word_width

  if is_crowded {
    unrolled(slots.size, at => { sums[slots[at]] += terms[at] })
  } else {
    unrolled(slots.size, at => {
      slot = Int(slots[at])
      sums[slot] += terms[at]
      marks[slot >> 6] |= u64(1) << (slot & 63)
    })
  }
}

// The compiler unrolls only a loop whose count it knows.
inline fn unrolled(count: Size, visit: fn(Int)) {
  var at = 0
  while at + 8 <= count {
    for k in 0..8 { visit(at + k) }
    at += 8
  }

  for rest in at..count { visit(rest) }
}

inline fn mark_nonzero(sums: [i32], edit marks: [u64]) {
  require sums.size == marks.size * word_width

  for index, edit word in marks {
    group = sums[index * word_width..(index + 1) * word_width]
    word = masks.bitmask_x64(k => group[k] != 0)
  }
}

// Lists the bits that are set, clears them, and returns how many there were.
inline fn take_marks(edit marks: [u64], edit slots: [u32]) -> Size {
  var count = 0
  for first in 0..marks.size by words_per_search {
    edit words = marks[first..first + words_per_search]
    var busy = u64(masks.bitmask_x16(k => words[k] != 0))
    while busy != 0 {
      index = masks.first_set_bit(busy)
      busy = masks.clear_first_set_bit(busy)
      word = replace(edit words[index], 0)
      list_bits(word, u32((first + index) * word_width), edit slots[count..count + word_width])
      count += word.count_ones()
    }
  }

  count
}

// Writes base plus the position of each set bit to the front of `slots`, and garbage after them.
// A loop that stopped at the last bit would mispredict for nearly every word.
inline fn list_bits(word: u64, base: u32, edit slots: [u32]) {
  require slots.size == word_width, base < 1 << 31

  if word.count_ones() <= 6 {
    var rest = word
    for k in 0..6 {
      slots[k] = base + u32(masks.first_set_bit(rest))
      rest = masks.clear_first_set_bit(rest)
    }
  } else {
    var count = 0
    for index in 0..8 {
      byte = u8.wrap(word >> (8 * index))
      positions = bit_positions[byte]
      edit to = slots[count..count + 8]
      for k in 0..8 { to[k] = base + u32(8 * index) + positions[k] }
      count += byte.count_ones()
    }
  }
}

// Clears as many used slots as `out` has room for, from the given one on. Their sums that aren't
// zero go to the front of `out`, and it returns how many there are.
pub fn NarrowArray.drain(edit self, first: Size, lowest: Size, edit out: [Entry]) -> Size {
  claim never allocates

  edit sums = @sums[..]
  var count = 0
  for at, slot in @used[first..first + out.size] {
    out.prefetch(at + output_lead)
    value = replace(edit sums[slot], 0)
    if value == 0 { continue }
    out[count] = Entry { column: lowest + slot, value }
    count += 1
  }

  count
}
