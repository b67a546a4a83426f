// Changes one entry of a matrix, and leaves its pages as building it again would.
part of matrix

// Why a change to an entry was refused.
pub type InvalidChange =
  | position_out_of_range(row: Int, column: Int)
  | sum_overflows(row: Int, column: Int)

pub InvalidChange is Shown {
  fn text(self) -> Text {
    match self {
      :position_out_of_range(row, column) => "row {row}, column {column} is outside the matrix"
      :sum_overflows(row, column) => "the sum overflows at row {row}, column {column}"
    }
  }
}

// Adds an amount to the number at a position, which is 0 if nothing is stored there. An entry that
// comes to 0 is removed. It fails if the position is outside the matrix, or if the sum doesn't fit
// in an Int.
pub fn Matrix.add_at(edit self, row: Int, column: Int, amount: Int) fails InvalidChange {
  spec is_inside = 0 <= row < (old self).row_count() and 0 <= column < old @column_count

  claim @row_count() == (old self).row_count() and @column_count == old @column_count

  // That entry changes by just that amount, and no other changes at all.
  claim if succeeds { @at(row, column) == (old self).at(row, column) + amount }
  claim every r: Int {
    every c: Int {
      (r == row and c == column) or @at(r, c) == (old self).at(r, c)
    }
  }

  // It's refused only for one of those two reasons, and then nothing changes.
  claim succeeds == (is_inside and sparse.fits_int((old self).at(row, column) + amount))
  claim if fails { identical(self, old self) }
  claim if fails problem {
    problem
      == if is_inside { :sum_overflows(row, column) } else { :position_out_of_range(row, column) }
  }

  if not (0 <= row < @row_count() and 0 <= column < @column_count) {
    fail :position_out_of_range(row, column)
  }

  sum = @get(row, column).checked_add(amount) else fail :sum_overflows(row, column)
  @set(row, column, sum)

  // A page that has grown too long shows it at its last row, and one that has shrunk at the row
  // after that. The changed row may also fit in the page before.
  next = splicing.page_end(@places, row)
  if @is_misplaced(next - 1) or @is_misplaced(next) or @is_misplaced(row) { @rewrite_band(row) }
}

// Stores a number in the page that its row is in, even if the row no longer belongs there.
fn Matrix.set(edit self, row: Size, column: Size, value: Int) {
  proved require row < @row_count() and column < @column_count
  claim @row_count() == (old self).row_count() and @column_count == old @column_count
  claim every other in 0..@row_count() {
    other == row or @rows()[other] == (old self).rows()[other]
  }

  claim sparse.is_set(@rows()[row], (old self).rows()[row], column, value)

  entries = @row(row)
  first = entries.partition_point(entry => entry.column < column)
  end = first + Int(first < entries.size and entries[first].column == column)
  replacement: List<Entry> = if value == 0 { [] } else { [Entry(column, value)] }
  proof sparse.splice_sets(entries, first, end, replacement, column, value, @column_count)
  @stored_count += replacement.size - (end - first)
  splicing.replace_entries(edit @places, edit @pages, row, first, end, replacement)
}

// Whether a row shares a page with the one before it and shouldn't, or the other way round.
fn Matrix.is_misplaced(self, row: Size) -> Bool {
  if row == 0 or row == @row_count() { return false }
  (previous, place) = (@places[row - 1], @places[row])
  has_joined = place.page == previous.page
  page_size = if has_joined { Int(place.start) } else { @pages[previous.page].size }
  has_joined != pages.joins_page(row, page_size, @row(row).size)
}

// Divides a row's band among pages afresh, as building the matrix would. Otherwise `==` could tell
// two matrices with the same entries apart.
fn Matrix.rewrite_band(edit self, row: Size) {
  proved require row < @row_count()
  claim @rows() == (old self).rows() and @column_count == old @column_count

  (first_row, end_row) = (pages.band_start(row), min(pages.band_end(row), @row_count()))
  ranges = @rows_by_page(first_row, end_row)
  parts = parallel.map(ranges, range => @copy_rows(range))
  var band = PagedRows {}
  for at, part in take parts {
    invariant band.is_valid()
      and band.rows()
        == @rows()[first_row..if at == 0 { first_row } else { ranges[at - 1].end_row }]

    band.append(part)
  }

  splicing.replace_band(edit @places, edit @pages, first_row, band)
}

// Returns the rows of each page that a band ought to have.
fn Matrix.rows_by_page(self, first_row: Size, end_row: Size) -> List<RowRange> {
  claim if first_row < end_row { sharing.covers_from(result, first_row, end_row) }

  var ranges: List<RowRange> = [RowRange { first_row, end_row: first_row + 1 }]
  var size = @row(first_row).size
  for row in first_row + 1..end_row {
    if pages.joins_page(row, size, @row(row).size) {
      ranges[ranges.size - 1].end_row = row + 1
    } else {
      ranges.push(RowRange { first_row: row, end_row: row + 1 })
      size = 0
    }

    size += @row(row).size
  }

  ranges
}

fn Matrix.copy_rows(self, range: RowRange) -> PagedRows {
  require range.end_row <= @row_count()
  claim result.is_valid() and result.rows() == @rows()[range.first_row..range.end_row]

  var writer = Writer(range.first_row, range.end_row)
  for row in range.first_row..range.end_row {
    invariant writer.is_ready() and writer.rows == @rows()[range.first_row..row]

    writer.push_row(@row(row))
  }

  writer.finish()
}
