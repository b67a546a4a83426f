// A sparse matrix of integers, stored as compressed rows. This file has the type and the ways to
// read it. `from_rows` and `push_row` are in matrix/building.stet, and `add_at` is in
// matrix/changing.stet.
part matrix/building, matrix/changing, matrix/internals

import parallel
import ./basics/ordering
import ./basics/prefetching { entries_per_cache_line, max_prefetched_entries }
import ./matrix/pages { PagedRows, Place, Writer }
import ./matrix/sharing { RowRange, all_rows }
import ./matrix/sink { RowSink }
import ./matrix/splicing
import ./specs/layout
import ./specs/sparse { value_at }

// One number of a row, and the column that it's in.
pub data Entry { column: Int, value: Int }

pub fn Entry.new(column: Int, value: Int) -> Entry { Entry { column, value } }

// Each row is sorted by column, and has no repeated column and no zero, so equal matrices are
// stored alike.
pub type Matrix {
  pub readonly column_count: Size,
  places: List<Place> = [],
  pages: List<List<Entry>> = [],
  stored_count: Size = 0,
}
  // Every row is sorted, with no repeated column, no column out of range and no stored zero.
  claim every row in layout.rows_in(@places, @pages) { sparse.is_compact(row, @column_count) }
  // The rows fill the pages exactly, and the count is right.
  claim layout.is_laid_out(@places, @pages)
  claim @stored_count == layout.size_of(@pages)

pub Matrix is Equal

// Returns a matrix that has no rows yet.
pub fn Matrix.new(column_count: Size) -> Matrix {
  claim result.row_count() == 0 and result.column_count == column_count

  Matrix { column_count }
}

// Returns a row's nonzero entries, in order of column.
pub inline fn Matrix.row(self, row: Int) -> [Entry] {
  require 0 <= row < @row_count()
  claim result == @rows()[row]
  claim sparse.is_compact(result, @column_count)
  claim never panics

  place = @places[row]
  page = @pages.get(place.page) else panic("a row's page is proved to exist")
  end = if @places.get(row + 1) is some(next) and next.page == place.page {
    Int(next.start)
  } else {
    page.size
  }

  page.slice(place.start, end) else panic("a row is proved to lie in its page")
}

// Returns the number at a position, which is 0 if nothing is stored there.
pub fn Matrix.get(self, row: Int, column: Int) -> Int {
  require 0 <= row < @row_count(), 0 <= column < @column_count
  claim result == @at(row, column)
  claim never panics

  entries = @row(row)
  at = entries.partition_point(entry => entry.column < column)

  if at < entries.size and entries[at].column == column { entries[at].value } else { 0 }
}

// Returns the number of rows, including those that are empty.
pub fn Matrix.row_count(self) -> Size {
  claim result == @rows().size

  @places.size
}

// Returns the number of entries that aren't zero.
pub fn Matrix.entry_count(self) -> Size {
  claim result == layout.size_of(@rows())

  proof layout.rows_fill_pages(@places, @pages, @places.size)
  @stored_count
}

// Each row's nonzero entries.
pub spec fn Matrix.rows(self) -> [[Entry]] { layout.rows_in(@places, @pages) }

// The number at a position, or 0 if that's outside the matrix.
pub spec fn Matrix.at(self, row: Int, column: Int) -> Int {
  if 0 <= row < @rows().size { value_at(@rows()[row], column) } else { 0 }
}

// Whether every row is sorted, with no repeated column, no column out of range and no stored zero.
pub spec fn Matrix.is_compact(self) -> Bool {
  every row in @rows() { sparse.is_compact(row, @column_count) }
}
