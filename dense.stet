// Sums a row in an array with a slot for every column. A bitmap of the slots in use gives the
// columns in order, so there's nothing to sort.
import masks
import ./accumulator { Accumulator, SumTooLarge }
import ./matrix { Entry }
import ./sums { Carries }

pub type DenseArray { sums: List<Int> = [], carries: Carries = Carries(), used: List<u64> = [] }

pub fn DenseArray.new() -> DenseArray { DenseArray {} }

// Makes room for a row of the given width. Nothing else allocates.
pub fn DenseArray.prepare(edit self, width: Size) {
  @sums.grow_to(width, 0)
  @carries.grow_to(width)
  @used.grow_to(width.ceil_div(64), 0)
}

inline fn bit_of(column: Int) -> u64 { u64(1) << (column & 63) }

pub DenseArray is Accumulator {
  fn add(edit self, scale: Int, entries: [Entry]) {
    for entry in entries {
      @used[entry.column >> 6] |= bit_of(entry.column)
      @carries.add_product(entry.column, edit @sums[entry.column], scale, entry.value)
    }
  }

  fn admit(edit self, entries: [Entry]) {
    for entry in entries { @used[entry.column >> 6] |= bit_of(entry.column) }
  }

  fn add_admitted(edit self, scale: Int, entries: [Entry]) {
    for entry in entries {
      if (@used[entry.column >> 6] & bit_of(entry.column)) == 0 { continue }
      @carries.add_product(entry.column, edit @sums[entry.column], scale, entry.value)
    }
  }

  fn get(self, column: Int) -> Int? {
    if @carries.fits(column) { @sums[column] } else { none }
  }

  fn clear(edit self) {
    take_columns(edit @used, column => {
      @sums[column] = 0
      @carries.clear(column)
    })

    @carries.finish_row()
  }

  fn size(self) -> Size { count_bits(@used) }

  fn drain(edit self, edit out: [Entry]) -> Size fails SumTooLarge {
    var count = 0
    take_columns(edit @used, column => {
      if not @carries.fits(column) { fail SumTooLarge { column } }
      out[count] = Entry { column, value: replace(edit @sums[column], 0) }
      count += Int(out[count].value != 0)
    })

    @carries.finish_row()
    count
  }
}

// Visits the columns whose bits are set, in order, and clears those bits.
inline fn take_columns<E>(edit words: [u64], visit: fn(Int) fails E) fails E {
  for index, edit word in words {
    if word == 0 { continue }
    var rest = replace(edit word, 0)
    while rest != 0 {
      visit(index * 64 + masks.first_set_bit(rest))
      rest = masks.clear_first_set_bit(rest)
    }
  }
}

simd fn count_bits(words: [u64]) -> Size { words.sum(word => word.count_ones()) }

spec fn DenseArray.is_empty(self) -> Bool {
  @carries.is_empty() and (every sum in @sums { sum == 0 }) and every word in @used { word == 0 }
}
