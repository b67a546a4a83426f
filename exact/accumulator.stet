// What a product needs from the scratch space in which it sums one row.
import ../matrix { Entry }
import ../specs/sparse { fits_int, value_at }
import ./sums { Sum, are_distinct, has_column }

// The sum in this column doesn't fit in an Int.
pub data SumTooLarge { column: Int }

// An accumulator is empty between rows. After a failure it isn't, and mustn't be used again.
pub trait Accumulator {
  spec is_valid(self) -> Bool
  spec is_clear(self) -> Bool
  spec is_admitted(self, column: Int) -> Bool

  // A column's whole sum, however large it is.
  spec sum(self, column: Int) -> Int

  // Adds each of the entries, multiplied by scale, to the sum for its column.
  add(edit self, scale: Int, entries: [Entry])
    proved require @is_valid() and every entry in entries { entry.column >= 0 }
    claim @is_valid()
    claim every column: Int {
      @sum(column) == (old self).sum(column) + scale * value_at(entries, column)
    }

  // Gives each of the entries' columns a sum of zero, as the first step of a row.
  admit(edit self, entries: [Entry])
    proved require @is_valid() and every entry in entries { entry.column >= 0 }
    claim @is_valid()
    claim every column: Int { @sum(column) == (old self).sum(column) }
    claim every entry in entries { @is_admitted(entry.column) }

  // Does what `add` does, but only in the columns that were admitted. A row uses one or the other.
  add_admitted(edit self, scale: Int, entries: [Entry])
    proved require @is_valid() and every entry in entries { entry.column >= 0 }
    claim @is_valid()
    claim every column: Int {
      if (old self).is_admitted(column) {
        @is_admitted(column)
          and @sum(column) == (old self).sum(column) + scale * value_at(entries, column)
      }
    }

  // Returns a column's sum, which is 0 if nothing was added to it, or none if it's too large.
  get(self, column: Int) -> Int?
    proved require @is_valid() and column >= 0
    claim if result is some(value) { value == @sum(column) } else { not fits_int(@sum(column)) }

  // Returns false only if every sum fits in an Int.
  has_carries(self) -> Bool
    proved require @is_valid()
    claim result or every column: Int { fits_int(@sum(column)) }

  // Returns the whole sum of each column that has one, in any order. Some may be zero.
  list(self) -> List<Sum>
    proved require @is_valid()
    claim are_distinct(result) and every each in result { each.value() == @sum(each.column) }
    claim every column: Int { @sum(column) == 0 or has_column(result, column) }

  // Forgets the sums, touching only the slots that hold one.
  clear(edit self)
    proved require @is_valid()
    claim @is_clear()

  // Returns the number of columns that have a sum, even if it's zero.
  size(self) -> Size

  // Moves the sums that aren't zero to the front of `out`, in order of column, and returns how many
  // there are. If any are too large, it fails with the first of them. `out` needs room for
  // size() entries. It's only for a row that used `add`.
  drain(edit self, edit out: [Entry]) -> Size fails SumTooLarge
    proved require @is_valid()
    claim if succeeds {
      @is_clear()
        and result <= out.size
        and sparse.is_tidy(out[..result])
        and every column: Int { value_at(out[..result], column) == (old self).sum(column) }
    }
    claim if fails SumTooLarge { column } {
      not fits_int((old self).sum(column))
        and every earlier in 0..column { fits_int((old self).sum(earlier)) }
    }
}
