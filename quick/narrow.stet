// Sums a row in a dense array of 32-bit numbers, with a slot for each column of the row's span.
part proofs/narrow

import masks
import ../basics/bitmap { rank_in }
import ../basics/prefetching { output_lead }
import ../matrix { Entry }
import ../specs/ordinary { sum_at }
import ../specs/sparse { value_at }
import ../specs/terms as term_lists { Terms, is_rising, total_at }
import ./packed { Block, Outline, Packed, lanes }

// The slots that one word of the bitmap covers, and the words that are searched at once.
const word_width = 64
const words_per_search = 16

// This many terms are unpacked by vector code before a plain loop adds them.
const batch_size = 256

// A long row is written this many entries at a time.
const piece_size = 128

// With a term for every few columns, it's quicker to search the sums than to mark each term.
const max_columns_per_unmarked_term = 8

// The positions of the bits that are set in each byte.
const bit_positions: List<[u8; 8]> = List.filled_by(256, byte => positions_in(byte))

fn positions_in(byte: Int) -> [u8; 8] {
  var positions = [u8(0); 8], count = 0
  for bit in 0..8 {
    positions[count] = u8(bit)
    count += (byte >> bit) & 1
  }

  positions
}

pub type NarrowArray {
  sums: List<i32> = [],

  // A bit for each slot that's in use.
  marks: List<u64> = [],

  // Terms that are waiting to be added, and the slots that they go in.
  terms: List<i32> = [],
  term_slots: List<i32> = [],

  // The slots that the row used, in order, with room for list_bits to overshoot.
  used: List<u32> = [],
}

pub fn NarrowArray.new() -> NarrowArray { NarrowArray {} }

pub spec fn NarrowArray.is_clear(self) -> Bool {
  every sum in @sums { sum == 0 }
}

pub spec fn NarrowArray.sum(self, slot: Int) -> Int { sum_in(@sums, slot) }

// Whether the first `count` used slots are in order, and take in every sum that isn't zero.
pub spec fn NarrowArray.has_listed(self, count: Int) -> Bool {
  0 <= count <= @used.size
    and is_rising(@used[..count])
    and every slot, sum in @sums { sum == 0 or is_among(slot, @used[..count]) }
}

inline fn word_count_for(span: Size) -> Size {
  span.ceil_div(word_width).round_up(words_per_search)
}

// Makes room for a row. Nothing else allocates.
pub inline fn NarrowArray.prepare(edit self, outline: Outline) {
  claim if (old self).is_clear() { @is_clear() }

  @term_slots.grow_to(batch_size + lanes, 0)
  @terms.grow_to(batch_size + lanes, 0)
  @marks.grow_to(word_count_for(outline.span), 0)
  @sums.grow_to(@marks.size * word_width, 0)
  @used.grow_to(min(outline.term_count, outline.span) + word_width, 0)
}

// Sums the scaled rows, and returns the number of slots that have to be drained.
pub simd fn NarrowArray.gather(
  edit self,
  scales: [Entry],
  right: Packed,
  outline: Outline,
) -> Size {
  proved require @is_clear() and right.holds_all(scales) and right.fits_32_bits(scales)
  claim @has_listed(result)
  claim every column: Int {
    @sum(column - outline.lowest) == sum_at(scales, right.rows, column)
  }

  claim never allocates

  word_count = outline.span.ceil_div(word_width)
  is_crowded = outline.term_count * max_columns_per_unmarked_term >= outline.span
  add_rows(
    scales,
    right,
    i32(outline.lowest),
    is_crowded,
    edit @term_slots[..batch_size + lanes],
    edit @terms[..batch_size + lanes],
    edit @sums[..word_count * word_width],
    edit @marks[..word_count],
  )
  take_marks(edit @marks[..word_count_for(outline.span)], edit @used)
}

// Sums the scaled rows and marks their slots. Terms wait in `slots` and `terms` on the way.
inline fn add_rows(
  scales: [Entry],
  right: Packed,
  lowest: i32,
  is_crowded: Bool,
  edit slots: [i32],
  edit terms: [i32],
  edit sums: [i32],
  edit marks: [u64],
) {
  proved require right.holds_all(scales) and every sum in sums { sum == 0 }
  claim are_marked(sums, marks)
  claim every column: Int {
    sum_in(sums, column - lowest) == sum_at(scales, right.rows, column)
  }

  var count = 0
  for index in 0..scales.size {
    invariant every column: Int {
      sum_in(sums, column - lowest) + total_at(slots, terms, count, column - lowest)
        == sum_at(scales[..index], right.rows, column)
    }

    run = right.run(scales, index, reads_ahead: true)
    var at = run.start
    while at < run.end {
      invariant every column: Int {
        sum_in(sums, column - lowest) + total_at(slots, terms, count, column - lowest)
          == sum_at(scales[..index], right.rows, column)
            + right.total_to(run, min(at, run.end), column)
      }

      block = right.block(run, at, reads_ahead: true)
      put_block(edit slots, edit terms, count, block, lowest)
      count += block.size
      if count >= batch_size {
        add_terms(
          slots[..count],
          terms[..count],
          is_crowded,
          edit sums,
          edit marks,
          proof_only(lowest),
        )
        count = 0
      }

      at += lanes
    }
  }

  add_terms(slots[..count], terms[..count], is_crowded, edit sums, edit marks, proof_only(lowest))
  if is_crowded { mark_nonzero(sums, edit marks) }
}

// Each block is written whole, and the next one overwrites the lanes that weren't real.
inline fn put_block(edit slots: [i32], edit terms: [i32], count: Int, block: Block, lowest: i32) {
  claim every column: Int {
    total_at(slots, terms, count + block.size, column - lowest)
      == total_at(old slots, old terms, count, column - lowest)
        + total_at(block.columns, block.values, block.size, column)
  } by {
    term_lists.appending_adds(
      Terms { columns: slots, values: terms, count: count + block.size },
      Terms { columns: old slots, values: old terms, count },
      Terms { columns: block.columns, values: block.values, count: block.size },
      lowest,
      column,
    )
  }

  edit to_slots = slots[count..count + lanes]
  for k in 0..lanes { to_slots[k] = i32(block.columns[k]) - lowest }
  edit to_terms = terms[count..count + lanes]
  for k in 0..lanes { to_terms[k] = block.values[k] }
}

// Adds a batch of terms to their slots, and marks those unless the row is crowded.
fn add_terms(
  slots: [i32],
  terms: [i32],
  is_crowded: Bool,
  edit sums: [i32],
  edit marks: [u64],
  lowest: ProofOnly<i32>,
) {
  require slots.size == terms.size, sums.size == marks.size * word_width
  proved require is_crowded or are_marked(sums, marks)
  claim (is_crowded or are_marked(sums, marks))
    and has_added(sums, old sums, slots, terms, slots.size, lowest)

  // Each branch is compiled without the other's work.
  if is_crowded {
    add_unrolled(slots, terms, true, edit sums, edit marks, lowest)
  } else {
    add_unrolled(slots, terms, false, edit sums, edit marks, lowest)
  }
}

// The compiler unrolls only a loop whose count it knows.
inline fn add_unrolled(
  slots: [i32],
  terms: [i32],
  is_crowded: Bool,
  edit sums: [i32],
  edit marks: [u64],
  lowest: ProofOnly<i32>,
) {
  proved require is_crowded or are_marked(sums, marks)
  claim (is_crowded or are_marked(sums, marks))
    and has_added(sums, old sums, slots, terms, slots.size, lowest)

  var at = 0
  while at + 8 <= slots.size {
    invariant 0 <= at <= slots.size
    invariant (is_crowded or are_marked(sums, marks))
      and has_added(sums, old sums, slots, terms, at, lowest)

    for k in 0..8 {
      add_term(slots[at + k], terms[at + k], is_crowded, edit sums, edit marks)
    }

    at += 8
  }

  for rest in at..slots.size {
    invariant (is_crowded or are_marked(sums, marks))
      and has_added(sums, old sums, slots, terms, rest, lowest)

    add_term(slots[rest], terms[rest], is_crowded, edit sums, edit marks)
  }
}

inline fn add_term(slot: Int, term: i32, is_crowded: Bool, edit sums: [i32], edit marks: [u64]) {
  proved require is_crowded or are_marked(sums, marks)
  claim is_crowded or are_marked(sums, marks)
  claim 0 <= slot < sums.size and every other, sum in sums {
    sum == (old sums)[other] + if other == slot { term } else { 0 }
  }

  sums[slot] += term
  if not is_crowded { bitmap.set(edit marks, slot) }
}

inline fn mark_nonzero(sums: [i32], edit marks: [u64]) {
  require sums.size == marks.size * word_width
  claim are_marked(sums, marks)

  for index, edit word in marks {
    group = sums[index * word_width..(index + 1) * word_width]
    word = masks.bitmask_x64(k => group[k] != 0)
  }
}

// Lists the bits that are set, clears them, and returns how many there were.
inline fn take_marks(edit marks: [u64], edit slots: [u32]) -> Size {
  claim lists_marks(slots, result, old marks, marks.size)

  var count = 0, first = 0
  while first < marks.size {
    invariant 0 <= first <= marks.size and lists_marks(slots, count, old marks, first)
    invariant every i in first..marks.size { marks[i] == (old marks)[i] }

    edit words = marks[first..first + words_per_search]
    var busy = u64(masks.bitmask_x16(k => words[k] != 0))
    spec var from = 0
    while busy != 0 {
      invariant 0 <= from <= words_per_search and lists_marks(slots, count, old marks, first + from)
      invariant every k in from..words_per_search { words[k] == (old marks)[first + k] }
      invariant every k in 0..64 {
        has_bit(busy, k) == (from <= k < words_per_search and (old marks)[first + k] != 0)
      }

      index = masks.first_set_bit(busy)
      prove from <= index < words_per_search
      prove every i in first + from..first + index { (old marks)[i] == 0 }

      busy = masks.clear_first_set_bit(busy)
      word = replace(edit words[index], 0)
      spec before = slots
      list_bits(word, u32((first + index) * word_width), edit slots[count..count + word_width])
      proof lists_one_more_word(slots, before, count, old marks, first + index)
      count += word.count_ones()
      spec from = index + 1
    }

    first += words_per_search
  }

  count
}

// Writes base plus the position of each set bit to the front of `slots`, and garbage after them.
// A loop that stopped at the last bit would mispredict for nearly every word.
inline fn list_bits(word: u64, base: u32, edit slots: [u32]) {
  require slots.size == word_width, base < 1 << 31
  claim lists_bits(slots, word, base, 64)

  if word.count_ones() <= 6 {
    var rest = word
    spec var from = 0
    for k in 0..6 {
      invariant bitmap.is_rest(rest, [word], 0, from) and lists_bits(slots, word, base, from)

      bit = masks.first_set_bit(rest)
      spec before = slots
      slots[k] = base + u32(bit)
      proof lists_next_bit(slots, before, word, base, k, from, bit)
      rest = masks.clear_first_set_bit(rest)
      spec from = min(bit + 1, 64)
    }

    proof bitmap.last_rank_is_count(word)
    prove every k in from..64 { not has_bit(word, k) } by {
      bitmap.rank_grows(word, from, k)
      bitmap.rank_grows(word, k, 64)
    }
  } else {
    var count = 0
    for index in 0..8 {
      invariant count == rank_in(word, 8 * index) and lists_bits(slots, word, base, 8 * index)

      byte = u8.wrap(word >> (8 * index))
      positions = positions_of(byte)
      spec before = slots
      edit to = slots[count..count + 8]
      for k in 0..8 { to[k] = base + u32(8 * index) + positions[k] }
      proof lists_next_byte(slots, before, word, base, index, byte, positions)
      count += byte.count_ones()
    }
  }
}

inline fn positions_of(byte: u8) -> [u8; 8] {
  claim every k in 0..8 {
    if has_bit(byte, k) { result[rank_in(byte, k)] == k }
  } by {
    prove is_table_right
  }

  bit_positions[byte]
}

// The build works this out, for the proof above.
const is_table_right: Bool = lists_each_bit(bit_positions)

fn lists_each_bit(positions: [[u8; 8]]) -> Bool {
  positions.size == 256 and every byte in 0..256 {
    every k in 0..8 {
      (u64(byte) >> k) & 1 == 0
        or positions[byte].get((u64(byte) & ((u64(1) << k) - 1)).count_ones()) == u8(k)
    }
  }
}

// Clears the used slots, and appends their sums that aren't zero. It goes a piece at a time, since
// a slice has to be zeroed before it's written, and a short one is then still in the cache.
pub inline fn NarrowArray.drain(edit self, slot_count: Size, lowest: Size, edit list: List<Entry>) {
  spec start = old list.size

  proved require @has_listed(slot_count)
  claim @is_clear() and (old list).is_prefix_of(list) and sparse.is_tidy(list[start..])
  claim every column: Int {
    value_at(list[start..], column) == (old self).sum(column - lowest)
  }

  var first = 0
  spec var row = List<Entry>()
  while first < slot_count {
    invariant 0 <= first <= slot_count and list == old list + row

    size = min(slot_count - first, piece_size)
    end = list.size
    list.grow_by(size, Entry(0, 0))
    count = drain_piece(
      edit @sums,
      @used[..first + size],
      first,
      lowest,
      edit list[end..],
      proof_only(row),
      proof_only(old @sums),
    )
    spec row = row + list[end..][..count]
    list.truncate(end + count)
    first += size
  }
}

// Clears the used slots from the given one on. Their sums that aren't zero go to the front of
// `out`, and it returns how many there are.
fn drain_piece(
  edit sums: [i32],
  used: [u32],
  first: Size,
  lowest: Size,
  edit out: [Entry],
  earlier: ProofOnly<List<Entry>>,
  gathered: ProofOnly<List<i32>>,
) -> Size {
  require first + out.size == used.size
  proved require is_rising(used) and has_drained(earlier, sums, gathered, used[..first], lowest)
  claim result <= out.size and has_drained(earlier + out[..result], sums, gathered, used, lowest)
  claim never allocates

  var count = 0
  spec var row: List<Entry> = earlier
  for at, slot in used[first..] {
    invariant 0 <= count <= at and row == earlier + out[..count]

    out.prefetch(at + output_lead)
    value = replace(edit sums[slot], 0)
    if value == 0 { continue }
    out[count] = Entry { column: lowest + slot, value }
    proof sparse.value_with_one_more(row, out[count])
    spec row = row + [out[count]]
    count += 1
  }

  count
}
