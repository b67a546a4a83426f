// A copy of the right matrix at four bytes an entry, a quarter of its size. A product reads the
// same rows over and over, in no order, so it's worth a copy that stays in the cache.
import parallel
import ./matrix { Entry, Matrix }

// Vector code may read this many words at the start of any row.
pub const lanes = 16

// How many rows lie between asking for one and using it.
const prefetch_distance = 16

// A value gets the bits that the column leaves over, within these limits.
pub type ValueBits = Int where 4 <= it <= 16

// An entry's column is in the high bits, and its value in the low ones.
pub type Word = u32

pub type Packed {
  pub readonly value_bits: ValueBits,

  // Row r is words[starts[r]..starts[r + 1]].
  starts: List<u32>,
  words: List<Word>,

  // Marks the rows that have a value that doesn't fit in a word. It's empty if none has.
  oversized: List<Bool>,
}

// Returns none if the matrix is too wide or too long for 32 bits.
pub fn Packed.of(matrix: Matrix) -> Packed? {
  value_bits = try ValueBits.of(min(32 - max(matrix.column_count - 1, 0).bit_width(), 16))
  if u32.of(matrix.entry_count()) is none { return none }

  pages = matrix.all_pages()
  var page_starts: List<Int> = [0]
  for at, page in pages { page_starts.push(page_starts[at] + page.size) }

  var words = List.filled(matrix.entry_count() + lanes, Word(0))
  pages_fit = parallel.map_parts(edit words, page_starts, (at, edit part) => {
    pack(pages[at], value_bits, edit part)
  })

  places = matrix.all_places()
  var starts = List.filled(places.size + 1, u32(0))
  starts[places.size] = u32(matrix.entry_count())
  starts[..places.size].parallel_chunks(1 << 14, (first, edit chunk) => {
    for at, place in places[first..first + chunk.size] {
      chunk[at] = u32(page_starts[place.page] + place.start)
    }
  })

  oversized = parallel.filled_by(if pages_fit.has(false) { places.size } else { 0 }, row => {
    not pages_fit[places[row].page] and not matrix.row(row).all(it => fits(it.value, value_bits))
  })

  Packed { value_bits, starts, words, oversized }
}

inline fn fits(value: Int, value_bits: ValueBits) -> Bool {
  half = 1 << (value_bits - 1)
  (-half <= value) & (value < half)
}

// Returns whether every value fits.
simd fn pack(entries: [Entry], value_bits: ValueBits, edit words: [Word]) -> Bool {
  require words.size == entries.size

  var misfits = 0
  for at, entry in entries {
    words[at] = Word.wrap((entry.column <<% value_bits) | (entry.value & ((1 << value_bits) - 1)))
    misfits |= Int(not fits(entry.value, value_bits))
  }

  misfits == 0
}

pub inline fn column_of(word: Word, value_bits: ValueBits) -> u32 { word >> value_bits }

pub inline fn value_of(word: Word, value_bits: ValueBits) -> i16 {
  i16.wrap(i32.wrap(word <<% (32 - value_bits)) >> (32 - value_bits))
}

pub inline fn Packed.row(self, row: Int) -> [Word] { @words[@starts[row]..@starts[row + 1]] }

// Returns a row, and at least `lanes` words that follow it.
pub inline fn Packed.padded_row(self, row: Int) -> [Word] {
  @words[@starts[row]..Int(@starts[row + 1]) + lanes]
}

// Whether a row's words hold its true values.
pub inline fn Packed.holds(self, row: Int) -> Bool { @oversized.is_empty() or not @oversized[row] }

// Asks the processor to load where a row starts, which prefetch_row will need.
pub inline fn Packed.prefetch_start(self, row: Int) { @starts.prefetch(row) }

// Asks the processor to load the beginning of a row.
pub inline fn Packed.prefetch_row(self, row: Int) {
  start = Int(@starts[row])
  @words.prefetch(start)
  @words.prefetch(start + lanes - 1)
}

// What's known about a row of the product before it's summed. Its columns are in
// lowest..lowest + span.
pub data Outline { term_count: Size, lowest: Size, span: Size }

// Outlines the sum of the rows that the first `count` of `scales` name, or returns none if one of
// them is oversized. Rows are scattered through memory, so it asks for later ones ahead of time.
pub inline fn Packed.outline(self, scales: [Entry], count: Size) -> Outline? {
  var term_count = 0, lowest = Word.max_value(), highest = Word(0)
  for at, scale in scales[..count] {
    if at + 2 * prefetch_distance < scales.size {
      @prefetch_start(scales[at + 2 * prefetch_distance].column)
      @prefetch_row(scales[at + prefetch_distance].column)
    }

    if not @holds(scale.column) { return none }
    words = @row(scale.column)
    if words.is_empty() { continue }
    term_count += words.size
    (lowest, highest) = (min(lowest, words[0]), max(highest, words[words.size - 1]))
  }

  if term_count == 0 { return Outline { term_count, lowest: 0, span: 0 } }
  first = Int(column_of(lowest, @value_bits))
  Outline { term_count, lowest: first, span: Int(column_of(highest, @value_bits)) - first + 1 }
}
