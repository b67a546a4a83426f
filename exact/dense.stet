// Sums a row in an array with a slot for every column. A bitmap of the slots in use gives the
// columns in order, so there's nothing to sort.
part proofs/dense

import masks
import ../basics/bitmap
import ../matrix { Entry }
import ../specs/sparse { fits_int, value_at }
import ./accumulator { Accumulator, SumTooLarge }
import ./sums { Carries, Sum, has_column }

pub type DenseArray { sums: List<Int> = [], carries: Carries = Carries(), used: List<u64> = [] }

pub fn DenseArray.new() -> DenseArray { DenseArray {} }

// Makes room for a row of the given width. Nothing else allocates, except `list`.
pub fn DenseArray.prepare(edit self, width: Size) {
  proved require @is_clear()
  claim @is_valid() and every column: Int { @sum(column) == 0 }

  @sums.grow_to(width, 0)
  @carries.grow_to(width)
  @used.grow_to(width.ceil_div(64), 0)
}

pub DenseArray is Accumulator {
  spec fn is_valid(self) -> Bool {
    @carries.is_valid() and every column: Int {
      bitmap.has(@used, column) or is_zero(@sums, @carries, column)
    }
  }

  spec fn is_clear(self) -> Bool {
    @carries.is_empty() and (every sum in @sums { sum == 0 }) and every word in @used { word == 0 }
  }

  spec fn is_admitted(self, column: Int) -> Bool { bitmap.has(@used, column) }

  spec fn sum(self, column: Int) -> Int { sum_in(@sums, @carries, column) }

  fn add(edit self, scale: Int, entries: [Entry]) {
    for entry in entries {
      bitmap.set(edit @used, entry.column)
      @carries.add_product(entry.column, edit @sums[entry.column], scale, entry.value)
    }
  }

  fn admit(edit self, entries: [Entry]) {
    for entry in entries { bitmap.set(edit @used, entry.column) }
  }

  fn add_admitted(edit self, scale: Int, entries: [Entry]) {
    for at, entry in entries {
      invariant every column: Int {
        if @is_admitted(column) {
          @sum(column) == (old self).sum(column) + scale * value_at(entries[..at], column)
        }
      }

      if not bitmap.is_set(@used, entry.column) { continue }
      @carries.add_product(entry.column, edit @sums[entry.column], scale, entry.value)
    }
  }

  fn get(self, column: Int) -> Int? {
    if @carries.fits(column) { @sums[column] } else { none }
  }

  fn has_carries(self) -> Bool { @carries.is_in_use }

  fn list(self) -> List<Sum> {
    var listed = List<Sum>()
    listed.reserve_exact(@size())
    for index, word in @used {
      var rest = word
      spec var from = 0
      while rest != 0 {
        invariant bitmap.is_rest(rest, @used, index, from)
        invariant is_listed_to(index * 64 + from, listed, self)

        column = index * 64 + masks.first_set_bit(rest)
        prove is_listed_to(column, listed, self)
        listed.push(@carries.sum_of(column, column, @sums[column]))
        spec from = column - index * 64 + 1
        rest = masks.clear_first_set_bit(rest)
      }
    }

    listed
  }

  fn clear(edit self) {
    for index, edit word in @used {
      invariant every i, each in @used {
        each == if i < index { 0 } else { (old @used)[i] }
      }

      invariant is_cleared_to(index * 64, @sums, @carries, old self)

      if word == 0 { continue }
      var rest = replace(edit word, 0)
      spec var from = 0
      while rest != 0 {
        invariant bitmap.is_rest(rest, old @used, index, from)
        invariant is_cleared_to(index * 64 + from, @sums, @carries, old self)

        column = index * 64 + masks.first_set_bit(rest)
        proof bitmap.takes_next(rest, old @used, index, from)
        @sums[column] = 0
        @carries.clear(column)
        spec from = column - index * 64 + 1
        rest = masks.clear_first_set_bit(rest)
      }
    }

    @carries.finish_row()
  }

  fn size(self) -> Size { count_bits(@used) }

  fn drain(edit self, edit out: [Entry]) -> Size fails SumTooLarge {
    var count = 0
    for index, edit word in @used {
      invariant every i, each in @used {
        each == if i < index { 0 } else { (old @used)[i] }
      }

      invariant is_cleared_to(index * 64, @sums, @carries, old self)

      if word == 0 { continue }
      var rest = replace(edit word, 0)
      spec var from = 0
      while rest != 0 {
        invariant bitmap.is_rest(rest, old @used, index, from)
        invariant is_cleared_to(index * 64 + from, @sums, @carries, old self)
        invariant 0 <= count <= out.size
          and is_drained_to(index * 64 + from, out[..count], old self)

        column = index * 64 + masks.first_set_bit(rest)
        prove is_cleared_to(column, @sums, @carries, old self)
          and is_drained_to(column, out[..count], old self)
        prove sum_in(@sums, @carries, column) == (old self).sum(column)
        if not @carries.fits(column) { fail SumTooLarge { column } }
        out[count] = Entry { column, value: replace(edit @sums[column], 0) }
        proof sparse.value_of_prefix(out, count)
        count += Int(out[count].value != 0)
        spec from = column - index * 64 + 1
        rest = masks.clear_first_set_bit(rest)
      }
    }

    @carries.finish_row()
    count
  }
}

simd fn count_bits(words: [u64]) -> Size { words.sum(word => word.count_ones()) }
