// Sums a row whose numbers are small, from the packed right matrix. It gives up on any other row.
import ./buckets { BucketTable }
import ./matrix { Matrix }
import ./narrow { NarrowArray }
import ./packed { Packed }
import ./pages { Writer }
import ./product { Method }

pub type QuickSums { table: BucketTable = BucketTable(), array: NarrowArray = NarrowArray() }

pub fn QuickSums.new() -> QuickSums { QuickSums {} }

// Adds the next row of the product to the writer, or else returns false.
pub fn QuickSums.try_write_row(
  edit self,
  left: Matrix,
  right: Packed,
  choose: pure fn(Size, Size) -> Method,
  edit writer: Writer,
) -> Bool {
  row = writer.next_row()
  scales = left.row(row)
  outline = right.outline(left.entries_from(row), scales.size) else return false
  if outline.term_count == 0 {
    writer.push_row([])
    return true
  }

  match choose(min(outline.term_count, outline.span), outline.span) {
    :hashed => {
      @table.prepare(outline.term_count)
      writer.try_write_row(outline.term_count, (edit out) => {
        @table.sum(scales, right, outline, edit out)
      })
    }
    :dense => {
      @array.prepare(outline)
      slot_count = @array.gather(scales, right, outline)
      writer.write_in_pieces(
        slot_count,
        (first, edit out) => @array.drain(first, outline.lowest, edit out),
      )
      true
    }
  }
}
