// A sparse matrix of integers, stored as compressed rows.

const entries_per_cache_line = 4

// The processor finds the rest of a longer row by itself.
const max_prefetched_entries = 32

// One number of a row, and the column that it's in.
pub data Entry { column: Int, value: Int }

pub fn Entry.new(column: Int, value: Int) -> Entry { Entry { column, value } }

// Row r is entries[starts[r]..starts[r + 1]]. It's sorted by column, and has no repeated column and
// no zero, so equal matrices are stored alike.
pub type Matrix { pub readonly column_count: Size, starts: List<Size>, entries: List<Entry> }
  where starts.size >= 1

pub Matrix is Equal

// Why a row was refused.
pub type InvalidRow =
  | column_out_of_range(row: Int, column: Int)
  | repeated_column(row: Int, column: Int)

pub InvalidRow is Shown {
  fn text(self) -> Text {
    match self {
      :column_out_of_range(row, column) => "row {row} has column {column}, which is out of range"
      :repeated_column(row, column) => "row {row} has column {column} more than once"
    }
  }
}

// Returns a matrix that has no rows yet.
pub fn Matrix.new(column_count: Size) -> Matrix {
  Matrix { column_count, starts: [0], entries: [] }
}

// Builds a matrix from a list of entries for each row, as push_row does.
pub fn Matrix.from_rows(column_count: Size, rows: [List<Entry>]) -> Matrix fails InvalidRow {
  var matrix = Matrix.new(column_count)
  matrix.reserve(rows.size, rows.sum(row => row.size))
  for row in rows { matrix.push_row(row) }
  matrix
}

// Adds a row at the bottom. Its entries may come in any order, and any zeros are left out.
pub fn Matrix.push_row(edit self, entries: [Entry]) fails InvalidRow {
  claim if fails { identical(self, old self) }
  claim if entries.any(entry => not (0 <= entry.column < @column_count)) { fails }
  claim if succeeds { @row_count() == (old self).row_count() + 1 }

  row = @row_count()
  if entries.first_where(entry => not (0 <= entry.column < @column_count)) is some(stray) {
    fail :column_out_of_range(row, stray.column)
  }

  // A repeat could mean either the sum or the later value, and a guess might give a wrong product.
  sorted = entries.sorted_by(entry => entry.column)
  for at in 1..sorted.size {
    if sorted[at - 1].column == sorted[at].column { fail :repeated_column(row, sorted[at].column) }
  }

  for entry in sorted {
    if entry.value != 0 { @entries.push(entry) }
  }

  @starts.push(@entries.size)
}

// Adds a row of at most `room` entries, which `write` puts straight into the matrix, and counts.
// Nothing checks them, so they have to be compact already.
internal fn Matrix.write_row<E>(edit self, room: Size, write: fn(edit [Entry]) -> Size fails E)
    fails E {
  start = @entries.size
  @entries.grow_by(room, Entry(0, 0))
  count = write(edit @entries[start..])
  @entries.truncate(start + count)
  @starts.push(@entries.size)
}

internal fn Matrix.push_empty_row(edit self) { @starts.push(@entries.size) }

// Sets memory aside for rows that are still to come.
internal fn Matrix.reserve(edit self, row_count: Size, entry_count: Size) {
  @starts.reserve_exact(row_count)
  @entries.reserve_exact(entry_count)
}

// Gives back the memory that was set aside for more rows.
internal fn Matrix.shrink_to_fit(edit self) {
  @starts.shrink_to_fit()
  @entries.shrink_to_fit()
}

pub fn Matrix.row_count(self) -> Size { @starts.size - 1 }

// Returns the number of entries that aren't zero.
pub fn Matrix.entry_count(self) -> Size { @entries.size }

// Returns a row's nonzero entries, in order of column.
pub fn Matrix.row(self, row: Int) -> [Entry] {
  require 0 <= row < @row_count()

  @entries[@starts[row]..@starts[row + 1]]
}

// Returns the entries of this row and of all the later ones.
internal fn Matrix.entries_from(self, row: Int) -> [Entry] { @entries[@starts[row]..] }

// Asks the processor to load where a row starts, which prefetch_row will need.
internal inline fn Matrix.prefetch_start(self, row: Int) { @starts.prefetch(row) }

// Asks the processor to load the beginning of a row.
internal inline fn Matrix.prefetch_row(self, row: Int) {
  start = @starts[row]
  end = min(@starts[row + 1], start + max_prefetched_entries)
  for at in start..end by entries_per_cache_line { @entries.prefetch(at) }
  @entries.prefetch(end - 1)
}

// Returns the number at a position, which is 0 if nothing is stored there.
pub fn Matrix.get(self, row: Int, column: Int) -> Int {
  require 0 <= row < @row_count(), 0 <= column < @column_count

  entries = @row(row)
  at = entries.partition_point(entry => entry.column < column)
  if at < entries.size and entries[at].column == column { entries[at].value } else { 0 }
}

// Whether every row is sorted, with no repeated column, no column out of range and no stored zero.
pub spec fn Matrix.is_compact(self) -> Bool {
  every row in 0..@row_count() {
    every at, entry in @row(row) {
      entry.value != 0
        and 0 <= entry.column < @column_count
        and (at == 0 or @row(row)[at - 1].column < entry.column)
    }
  }
}
