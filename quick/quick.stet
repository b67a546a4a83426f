// Sums a row whose numbers are small, from the packed right matrix. It gives up on any other row.
import ../matrix { Matrix }
import ../matrix/sink { RowSink }
import ../product { Method }
import ../specs/ordinary
import ./buckets { BucketTable }
import ./narrow { NarrowArray }
import ./packed { Packed }

pub type QuickSums { table: BucketTable = BucketTable(), array: NarrowArray = NarrowArray() }

pub fn QuickSums.new() -> QuickSums { QuickSums {} }

pub spec fn QuickSums.is_clear(self) -> Bool { @table.is_clear() and @array.is_clear() }

// Adds a row of the product to the sink, or else returns false.
pub fn QuickSums.try_write_row(
  edit self,
  left: Matrix,
  right: Packed,
  row: Size,
  choose: pure fn(Size, Size) -> Method,
  edit sink: any RowSink,
) -> Bool {
  proved require @is_clear() and sink.is_ready()
  claim @is_clear()
  claim if result {
    sink.has_added_to(old sink) and ordinary.is_summed(sink.last_row(), left, right.rows, none, row)
  } else {
    sink.has_same_rows(old sink)
  }

  scales = left.row(row)
  upcoming = left.entries_from(row)
  outline = right.outline(upcoming, scales.size) else return false
  if outline.term_count == 0 {
    sink.push_empty_row()
    return true
  }

  match choose(min(outline.term_count, outline.span), outline.span) {
    :hashed => {
      @table.prepare(outline.term_count)
      sink.try_write_row(outline.term_count, (edit out) => {
        @table.sum(scales, right, outline, edit out)
      })
    }
    :dense => {
      @array.prepare(outline)
      slot_count = @array.gather(scales, right, outline)
      sink.append_row(slot_count, (edit list) => {
        @array.drain(slot_count, outline.lowest, edit list)
        true
      })
    }
  }
}
