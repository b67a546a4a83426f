// A copy of the right matrix at four bytes an entry, a quarter of its size. A product reads the
// same rows over and over, in no order, so it's worth a copy that stays in the cache.
import parallel
import ./matrix { Entry, Matrix }

// Vector code may read this many words at the start of any row.
pub const lanes = 16

// How many rows lie between asking for one and using it, and how many words within a row.
const prefetch_distance = 16
const word_lead = 256

// A value gets the bits that the column leaves over, within these limits.
pub type ValueBits = Int where 4 <= it <= 16

// An entry's column is in the high bits, and its value in the low ones.
pub type Word = u32

pub type Packed {
  pub readonly value_bits: ValueBits,

  // No word's value is further from zero than this.
  magnitude: Int where 1 <= it <= 1 << 15,

  // Row r is words[starts[r]..starts[r + 1]].
  starts: List<u32>,
  words: List<Word>,

  // Marks the rows that have a value that doesn't fit in a word. It's empty if none has.
  oversized: List<Bool>,
}

// Returns none if the matrix is too wide or too long for 32 bits.
pub fn Packed.of(matrix: Matrix) -> Packed? {
  value_bits = try ValueBits.of(min(32 - max(matrix.column_count - 1, 0).bit_width(), 16))
  if u32.of(matrix.entry_count()) is none { return none }

  pages = matrix.all_pages()
  var page_starts: List<Int> = [0]
  for at, page in pages { page_starts.push(page_starts[at] + page.size) }

  var words = List.filled(matrix.entry_count() + lanes, Word(0))
  reaches = parallel.map_parts(edit words, page_starts, (at, edit part) => {
    pack(pages[at], value_bits, edit part)
  })

  places = matrix.all_places()
  var starts = List.filled(places.size + 1, u32(0))
  starts[places.size] = u32(matrix.entry_count())
  starts[..places.size].parallel_chunks(1 << 14, (first, edit chunk) => {
    for at, place in places[first..first + chunk.size] {
      chunk[at] = u32(page_starts[place.page] + place.start)
    }
  })

  limit = (1 << (value_bits - 1)) - 1
  pages_fit = reaches.map(reach => reach <= limit)
  oversized = parallel.filled_by(if pages_fit.has(false) { places.size } else { 0 }, row => {
    not pages_fit[places[row].page] and matrix.row(row).any(it => reach_of(it.value) > limit)
  })

  Packed { value_bits, magnitude: min(reaches.max() else 0, limit) + 1, starts, words, oversized }
}

// Returns a value that isn't negative as it is, and -1 - value otherwise. So it fits in as many
// bits.
inline fn reach_of(value: Int) -> Int { value ^ (value >> 63) }

// Returns the values' greatest reach. Any that don't fit lose their high bits.
simd fn pack(entries: [Entry], value_bits: ValueBits, edit words: [Word]) -> Int {
  require words.size == entries.size

  var reach = 0
  for at, entry in entries {
    words[at] = Word.wrap((entry.column <<% value_bits) | (entry.value & ((1 << value_bits) - 1)))
    reach |= reach_of(entry.value)
  }

  reach
}

pub inline fn column_of(word: Word, value_bits: ValueBits) -> u32 { word >> value_bits }

pub inline fn value_of(word: Word, value_bits: ValueBits) -> i32 {
  i32.wrap(word <<% (32 - value_bits)) >> (32 - value_bits)
}

pub inline fn Packed.row(self, row: Int) -> [Word] { @words[@starts[row]..@starts[row + 1]] }

pub inline fn Packed.row_size(self, row: Int) -> Int { Int(@starts[row + 1]) - @starts[row] }

// A vector of terms, of which only the first `size` are real.
pub data Block { columns: [u32; lanes], values: [i32; lanes], size: Int where 1 <= it <= lanes }

// Visits the terms of a row that has an Outline. If they're many, the rows that the outline asked
// for may have left the cache, and it's best to read ahead.
pub inline fn Packed.each_block(self, scales: [Entry], reads_ahead: Bool, visit: fn(Block)) {
  value_bits = @value_bits
  for index, scale in scales {
    if reads_ahead and index + 4 < scales.size { @prefetch_row(scales[index + 4].column) }
    factor = i32(scale.value)
    end = Int(@starts[scale.column + 1])
    next_start = Int(@starts[scales[min(index + 1, scales.size - 1)].column])
    for at in Int(@starts[scale.column])..end by lanes {
      if reads_ahead {
        past_end = at + word_lead - end
        @words.prefetch(past_end + (if past_end < 0 { end } else { next_start }))
      }

      from = @words[at..at + lanes]
      var columns = [u32(0); lanes], values = [i32(0); lanes]
      for k in 0..lanes { columns[k] = column_of(from[k], value_bits) }
      if i16.of(factor) is some(small) {
        for k in 0..lanes { values[k] = i32(small) * value_of(from[k], value_bits) }
      } else {
        // This is slower, as each product is checked. A lane past the row's end passes too, since
        // the outline allowed for the largest value in any word.
        for k in 0..lanes { values[k] = factor * value_of(from[k], value_bits) }
      }

      visit(Block { columns, values, size: min(end - at, lanes) })
    }
  }
}

// Whether a row's words hold its true values.
pub inline fn Packed.holds(self, row: Int) -> Bool { @oversized.is_empty() or not @oversized[row] }

// Asks the processor to load where a row starts, which prefetch_row will need.
pub inline fn Packed.prefetch_start(self, row: Int) { @starts.prefetch(row) }

// Asks the processor to load the beginning of a row.
pub inline fn Packed.prefetch_row(self, row: Int) {
  start = Int(@starts[row])
  @words.prefetch(start)
  @words.prefetch(start + lanes - 1)
}

// Whether the words hold the rows that `scales` name, and every sum of their terms fits in 32 bits.
pub inline fn Packed.is_narrow(self, scales: [Entry]) -> Bool {
  var reach = 0
  for scale in scales {
    factor = i32.of(scale.value) else return false
    reach += Int(factor).abs() * @magnitude
    if reach > i32.max_value() or not @holds(scale.column) { return false }
  }

  true
}

// What's known about a row of the product before it's summed. Its columns are in
// lowest..lowest + span.
pub data Outline { term_count: Size, lowest: Size, span: Size }

// Outlines the sum of the rows that the first `count` of `scales` name, or returns none if a sum
// might pass 32 bits. Rows are scattered through memory, so it asks for later ones ahead of time.
pub inline fn Packed.outline(self, scales: [Entry], count: Size) -> Outline? {
  var term_count = 0, lowest = Word.max_value(), highest = Word(0)
  for at, scale in scales[..count] {
    if at + 2 * prefetch_distance < scales.size {
      @prefetch_start(scales[at + 2 * prefetch_distance].column)
      @prefetch_row(scales[at + prefetch_distance].column)
    }

    words = @row(scale.column)
    if words.is_empty() { continue }
    term_count += words.size
    (lowest, highest) = (min(lowest, words[0]), max(highest, words[words.size - 1]))
  }

  if not @is_narrow(scales[..count]) { return none }
  if term_count == 0 { return Outline { term_count, lowest: 0, span: 0 } }
  first = Int(column_of(lowest, @value_bits))
  Outline { term_count, lowest: first, span: Int(column_of(highest, @value_bits)) - first + 1 }
}
