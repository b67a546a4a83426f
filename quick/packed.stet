// A copy of the right matrix at four bytes an entry, a quarter of its size. A product reads the
// same rows over and over, in no order, so it's worth a copy that stays in the cache.
part proofs/packed

import parallel
import ../matrix { Entry, Matrix }
import ../matrix/pages { Place }
import ../specs/layout
import ../specs/ordinary { term_at }
import ../specs/sparse { value_at }
import ../specs/terms { total_at }

// Vector code may read this many words at the start of any row.
pub const lanes = 16

// How many rows lie between asking for one and using it, and how many words within a row.
const prefetch_distance = 16
const word_lead = 256

// A value gets the bits that the column leaves over, within these limits.
pub type ValueBits = Int where 4 <= it <= 16

// An entry's column is in the high bits, and its value in the low ones.
pub type Word = u32

pub type Packed {
  pub readonly value_bits: ValueBits,

  // No word's value is further from zero than this.
  magnitude: Int where 1 <= it <= 1 << 15,

  // Row r is words[starts[r]..starts[r + 1]].
  starts: List<u32>,
  words: List<Word>,

  // Marks the rows that have a value that doesn't fit in a word. It's empty if none has.
  oversized: List<Bool>,

  // The rows of the matrix that was packed.
  pub readonly rows: ProofOnly<List<List<Entry>>>,
}
  // Each row's words give back its columns and values, unless it's marked as oversized.
  claim @starts.size == @rows.size + 1
  claim every row, entries in @rows {
    sparse.is_tidy(entries)
      and @starts[row] + entries.size == @starts[row + 1] <= @words.size
      and if not (@oversized.get(row) else false) {
        encodes(@words[@starts[row]..@starts[row + 1]], entries, @value_bits)
          and every entry in entries { -@magnitude <= entry.value <= @magnitude }
      }
  }

// Whether each word gives back its entry's column and value.
pub spec fn encodes(words: [Word], entries: [Entry], value_bits: ValueBits) -> Bool {
  words.size == entries.size
    and every at, entry in entries { is_word_for(words[at], entry, value_bits) }
}

pub spec fn is_word_for(word: Word, entry: Entry, value_bits: ValueBits) -> Bool {
  column_in(word, value_bits) == entry.column and value_in(word, value_bits) == entry.value
}

pub spec fn column_in(word: Word, value_bits: ValueBits) -> Int {
  opaque

  word >> value_bits
}

pub spec fn value_in(word: Word, value_bits: ValueBits) -> Int {
  opaque

  i32.wrap(word <<% (32 - value_bits)) >> (32 - value_bits)
}

// Returns none if the matrix is too wide or too long for 32 bits.
pub fn Packed.of(matrix: Matrix) -> Packed? {
  claim if result is some(packed) { packed.rows == matrix.rows() }

  value_bits = try value_bits_for(matrix.column_count)
  if u32.of(matrix.entry_count()) is none { return none }

  all_pages = matrix.all_pages()
  page_starts = starts_of_pages(all_pages)
  var words = List.filled(matrix.entry_count() + lanes, Word(0))
  reaches = pack_pages(all_pages, page_starts, value_bits, edit words)

  places = matrix.all_places()
  starts = starts_of_rows(places, page_starts)

  limit = (1 << (value_bits - 1)) - 1
  reach = reaches.max() else 0
  oversized = parallel.filled_by(if reach > limit { places.size } else { 0 }, row => {
    reaches[places[row].page] > limit and has_larger_value(matrix.row(row), limit)
  })

  magnitude = min(reach, limit) + 1
  prove every row, entries in matrix.rows() {
    starts[row] + entries.size == starts[row + 1] <= words.size
  } by {
    layout.row_of_rows(places, all_pages, row)
  }

  prove every row, entries in matrix.rows() {
    every at, entry in entries {
      if not (oversized.get(row) else false) {
        is_word_for(words[starts[row] + at], entry, value_bits)
          and -magnitude <= entry.value <= magnitude
      }
    }
  } by {
    layout.row_of_rows(places, all_pages, row)
  }

  Packed { value_bits, magnitude, starts, words, oversized, rows: proof_only(matrix.rows()) }
}

fn value_bits_for(width: Size) -> ValueBits? {
  claim if result is some(bits) { width <= 1 << (32 - bits) }

  ValueBits.of(min(32 - max(width - 1, 0).bit_width(), 16))
}

fn starts_of_pages(all_pages: [List<Entry>]) -> List<Int> {
  claim are_page_starts(result, all_pages)

  var starts: List<Int> = [0]
  for at, page in all_pages { starts.push(starts[at] + page.size) }

  starts
}

fn starts_of_rows(places: [Place], page_starts: [Int]) -> List<u32> {
  require page_starts.size > 0
  claim result.size == places.size + 1 and result[places.size] == page_starts[page_starts.size - 1]
  claim every row, place in places {
    place.page < page_starts.size and result[row] == page_starts[place.page] + place.start
  }

  var starts = List.filled(places.size + 1, u32(0))
  starts[places.size] = u32(page_starts[page_starts.size - 1])
  starts[..places.size].parallel_chunks(1 << 14, (first, edit chunk) => {
    for at, place in places[first..first + chunk.size] {
      chunk[at] = u32(page_starts[place.page] + place.start)
    }
  })

  starts
}

// Packs all the pages, and returns for each the bound that `pack` gives.
fn pack_pages(
  all_pages: [List<Entry>],
  starts: [Int],
  value_bits: ValueBits,
  edit words: [Word],
) -> List<Int> {
  proved require are_page_starts(starts, all_pages)
  claim result.size == all_pages.size
  claim every at, page in all_pages {
    starts[at + 1] <= words.size
      and is_packed(words[starts[at]..starts[at + 1]], page, value_bits, result[at])
  }

  parallel.map_parts(
    edit words,
    starts,
    (at, edit part) => pack(all_pages[at], value_bits, edit part),
  )
}

inline fn has_larger_value(entries: [Entry], limit: Int) -> Bool {
  claim result or every entry in entries { -limit - 1 <= entry.value <= limit }

  entries.any(it => reach_of(it.value) > limit)
}

// Returns a value that isn't negative as it is, and -1 - value otherwise. So it fits in as many
// bits.
inline fn reach_of(value: Int) -> Int {
  claim result == max(value, -1 - value)

  value ^ (value >> 63)
}

// Packs the entries, and returns a bound on their values' reach. That has the bits of all the
// reaches, so it may be above the greatest, but is no longer. Values that don't fit lose their high
// bits.
simd fn pack(entries: [Entry], value_bits: ValueBits, edit words: [Word]) -> Int {
  require words.size == entries.size
  claim is_packed(words, entries, value_bits, result)

  var reach = 0
  for at, entry in entries {
    invariant reach >= 0 and is_packed(words[..at], entries[..at], value_bits, reach)

    words[at] = word_of(entry, value_bits)
    reach |= reach_of(entry.value)
  }

  reach
}

inline fn word_of(entry: Entry, value_bits: ValueBits) -> Word {
  // A word gives back its column and its value.
  claim if fits_word(entry, value_bits) { is_word_for(result, entry, value_bits) }

  Word.wrap((entry.column <<% value_bits) | (entry.value & ((1 << value_bits) - 1)))
}

pub inline fn column_of(word: Word, value_bits: ValueBits) -> u32 {
  claim result == column_in(word, value_bits)

  word >> value_bits
}

pub inline fn value_of(word: Word, value_bits: ValueBits) -> i32 {
  claim result == value_in(word, value_bits)

  i32.wrap(word <<% (32 - value_bits)) >> (32 - value_bits)
}

pub inline fn Packed.row(self, row: Int) -> [Word] {
  claim 0 <= row < @rows.size and sparse.is_ascending(@rows[row]) and result.size == @rows[row].size
  claim if @is_held(row) { encodes(result, @rows[row], @value_bits) }

  @words[@starts[row]..@starts[row + 1]]
}

pub inline fn Packed.row_size(self, row: Int) -> Int {
  claim 0 <= row < @rows.size and result == @rows[row].size

  Int(@starts[row + 1]) - @starts[row]
}

// A vector of terms, of which only the first `size` are real.
pub data Block { columns: [u32; lanes], values: [i32; lanes], size: Int where 1 <= it <= lanes }

// Where a scaled row's words are, and where those of the next one begin.
pub data Run { factor: i32, start: Int, end: Int, next_start: Int }

// Begins the terms of one of the scales of a row that has an Outline. If they're many, the rows
// that the outline asked for may have left the cache, and it's best to read ahead.
pub inline fn Packed.run(self, scales: [Entry], index: Int, reads_ahead: Bool) -> Run {
  proved require 0 <= index < scales.size and @is_held(scales[index].column)
  claim result.start <= result.end
  claim if scales[index].value != 0 { @has_no_zero(result) }

  claim every column: Int {
    @total_to(result, result.end, column) == term_at(scales[index], @rows, column)
  } by {
    run_is_row(self, result, scales[index].column, result.end - result.start, column)
  }

  if reads_ahead and index + 4 < scales.size { @prefetch_row(scales[index + 4].column) }
  scale = scales[index]
  Run {
    factor: i32(scale.value),
    start: @starts[scale.column],
    end: @starts[scale.column + 1],
    next_start: @starts[scales[min(index + 1, scales.size - 1)].column],
  }
}

pub spec fn Packed.has_no_zero(self, run: Run) -> Bool {
  run.factor != 0
    and every at in run.start..run.end { value_in(@words.get(at) else 0, @value_bits) != 0 }
}

// What a run's terms before a word add to a column.
pub spec fn Packed.total_to(self, run: Run, end: Int, column: Int) -> Int {
  decreases end - run.start

  if end <= run.start { return 0 }
  word = @words.get(end - 1) else 0
  @total_to(run, end - 1, column)
    + if column_in(word, @value_bits) == column {
      run.factor * value_in(word, @value_bits)
    } else {
      0
    }
}

// Returns a run's terms from a word on.
pub inline fn Packed.block(self, run: Run, at: Int, reads_ahead: Bool) -> Block {
  proved require run.start <= at
  claim result.size == min(run.end - at, lanes)
  claim if @has_no_zero(run) {
    every k in 0..result.size { result.values[k] != 0 }
  }

  claim every column: Int {
    total_at(result.columns, result.values, result.size, column)
      == @total_to(run, at + result.size, column) - @total_to(run, at, column)
  } by {
    block_is_part(self, run, at, result, result.size, column)
  }

  if reads_ahead {
    past_end = at + word_lead - run.end
    @words.prefetch(past_end + (if past_end < 0 { run.end } else { run.next_start }))
  }

  from = @words[at..at + lanes]
  var columns = [u32(0); lanes], values = [i32(0); lanes]
  for k in 0..lanes { columns[k] = column_of(from[k], @value_bits) }

  if i16.of(run.factor) is some(small) {
    for k in 0..lanes { values[k] = i32(small) * value_of(from[k], @value_bits) }
  } else {
    // This is slower, as each product is checked. A lane past the row's end passes too, since
    // the outline allowed for the largest value in any word.
    for k in 0..lanes { values[k] = run.factor * value_of(from[k], @value_bits) }
  }

  Block { columns, values, size: min(run.end - at, lanes) }
}

// Whether a row's words hold its true values.
pub inline fn Packed.holds(self, row: Int) -> Bool {
  claim result == @is_held(row)

  @oversized.is_empty() or not @oversized[row]
}

pub spec fn Packed.is_held(self, row: Int) -> Bool { not (@oversized.get(row) else false) }

pub spec fn Packed.holds_all(self, scales: [Entry]) -> Bool {
  every scale in scales { @is_held(scale.column) }
}

// Asks the processor to load where a row starts, which prefetch_row will need.
pub inline fn Packed.prefetch_start(self, row: Int) { @starts.prefetch(row) }

// Asks the processor to load the beginning of a row.
pub inline fn Packed.prefetch_row(self, row: Int) {
  start = Int(@starts[row])
  @words.prefetch(start)
  @words.prefetch(start + lanes - 1)
}

// Whether each column's terms fit in 32 bits in any order, since they do even if none cancel.
pub spec fn Packed.fits_32_bits(self, scales: [Entry]) -> Bool {
  opaque

  every column: Int { ordinary.reach_at(scales, @rows, column) <= i32.max_value() }
}

// Whether the words hold the rows that `scales` name, and every sum of their terms fits in 32 bits.
pub inline fn Packed.is_narrow(self, scales: [Entry]) -> Bool {
  claim if result { @holds_all(scales) }

  claim if result { @fits_32_bits(scales) }

  var reach = 0
  for at, scale in scales {
    invariant every column: Int { ordinary.reach_at(scales[..at], @rows, column) <= reach }

    proof if @is_held(scale.column) { ordinary.term_is_bounded(scale, @rows, @magnitude) }
    factor = i32.of(scale.value) else return false
    reach += Int(factor).abs() * @magnitude
    if reach > i32.max_value() or not @holds(scale.column) { return false }
  }

  true
}

// What's known about a row of the product before it's summed. Its columns are in
// lowest..lowest + span.
pub data Outline { term_count: Size, lowest: Size, span: Size }

// Outlines the sum of the rows that the first `count` of `scales` name, or returns none if a sum
// might pass 32 bits. Rows are scattered through memory, so it asks for later ones ahead of time.
pub inline fn Packed.outline(self, scales: [Entry], count: Size) -> Outline? {
  claim if result is not none {
    count <= scales.size and @holds_all(scales[..count]) and @fits_32_bits(scales[..count])
  }

  claim if result is some(outline) and outline.term_count == 0 {
    every column: Int { ordinary.sum_at(scales[..count], @rows, column) == 0 }
  }

  var term_count = 0, lowest = Word.max_value(), highest = Word(0)
  for at, scale in scales[..count] {
    invariant term_count >= 0
    invariant term_count > 0
      or every column: Int { ordinary.sum_at(scales[..at], @rows, column) == 0 }

    if at + 2 * prefetch_distance < scales.size {
      @prefetch_start(scales[at + 2 * prefetch_distance].column)
      @prefetch_row(scales[at + prefetch_distance].column)
    }

    words = @row(scale.column)
    if words.is_empty() { continue }
    term_count += words.size
    (lowest, highest) = (min(lowest, words[0]), max(highest, words[words.size - 1]))
  }

  if not @is_narrow(scales[..count]) { return none }
  if term_count == 0 { return Outline { term_count, lowest: 0, span: 0 } }
  first = Int(column_of(lowest, @value_bits))
  Outline { term_count, lowest: first, span: Int(column_of(highest, @value_bits)) - first + 1 }
}
