// What a product needs from the scratch space in which it sums one row.
import ./matrix { Entry }

// The sum in this column doesn't fit in an Int.
pub data SumTooLarge { column: Int }

// An accumulator is empty between rows. After a failure it isn't, and mustn't be used again.
pub trait Accumulator {
  // Adds each of the entries, multiplied by scale, to the sum for its column.
  add(edit self, scale: Int, entries: [Entry])

  // Gives each of the entries' columns a sum of zero, as the first step of a row.
  admit(edit self, entries: [Entry])

  // Does what `add` does, but only in the columns that were admitted. A row uses one or the other.
  add_admitted(edit self, scale: Int, entries: [Entry])

  // Returns a column's sum, which is 0 if nothing was added to it, or none if it's too large.
  get(self, column: Int) -> Int?

  // Forgets the sums, touching only the slots that hold one.
  clear(edit self)

  // Returns the number of columns that have a sum, even if it's zero.
  size(self) -> Size

  // Moves the sums that aren't zero to the front of `out`, in order of column, and returns how many
  // there are. If any are too large, it fails with the first of them. `out` needs room for
  // size() entries. It's only for a row that used `add`.
  drain(edit self, edit out: [Entry]) -> Size fails SumTooLarge
}
