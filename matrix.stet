// A sparse matrix of integers, stored as compressed rows.
import parallel
import ./basics/ordering
import ./basics/prefetching { entries_per_cache_line, max_prefetched_entries }
import ./matrix/pages { PagedRows, Place, Writer }
import ./matrix/sharing { RowRange, all_rows }
import ./matrix/splicing
import ./specs/layout
import ./specs/sparse { value_at }

// One number of a row, and the column that it's in.
pub data Entry { column: Int, value: Int }

pub fn Entry.new(column: Int, value: Int) -> Entry { Entry { column, value } }

// Each row is sorted by column, and has no repeated column and no zero, so equal matrices are
// stored alike.
pub type Matrix {
  pub readonly column_count: Size,
  places: List<Place> = [],
  pages: List<List<Entry>> = [],
  stored_count: Size = 0,
}
  // Every row is sorted, with no repeated column, no column out of range and no stored zero.
  claim every row in layout.rows_in(@places, @pages) { sparse.is_compact(row, @column_count) }
  // The rows fill the pages exactly, and the count is right.
  claim layout.is_laid_out(@places, @pages)
  claim @stored_count == layout.size_of(@pages)

// Each row's nonzero entries.
pub spec fn Matrix.rows(self) -> [[Entry]] { layout.rows_in(@places, @pages) }

// The number at a position, or 0 if that's outside the matrix.
pub spec fn Matrix.at(self, row: Int, column: Int) -> Int {
  if 0 <= row < @rows().size { value_at(@rows()[row], column) } else { 0 }
}

pub Matrix is Equal

// Why a row was refused.
pub type InvalidRow =
  | column_out_of_range(row: Int, column: Int)
  | repeated_column(row: Int, column: Int)

pub InvalidRow is Shown {
  fn text(self) -> Text {
    match self {
      :column_out_of_range(row, column) => "row {row} has column {column}, which is out of range"
      :repeated_column(row, column) => "row {row} has column {column} more than once"
    }
  }
}

// Why a change to an entry was refused.
pub type InvalidChange =
  | position_out_of_range(row: Int, column: Int)
  | sum_overflows(row: Int, column: Int)

pub InvalidChange is Shown {
  fn text(self) -> Text {
    match self {
      :position_out_of_range(row, column) => "row {row}, column {column} is outside the matrix"
      :sum_overflows(row, column) => "the sum overflows at row {row}, column {column}"
    }
  }
}

// Returns a matrix that has no rows yet.
pub fn Matrix.new(column_count: Size) -> Matrix {
  claim result.row_count() == 0 and result.column_count == column_count

  Matrix { column_count }
}

// Builds a matrix from a list of entries for each row, as push_row does.
pub fn Matrix.from_rows(column_count: Size, rows: [List<Entry>]) -> Matrix fails InvalidRow {
  // It accepts exactly the valid lists, and holds the numbers that they give.
  claim succeeds == every row in rows { sparse.is_acceptable(row, column_count) }
  claim if succeeds {
    result.row_count() == rows.size and result.column_count == column_count
  }

  claim if succeeds {
    every at, row in result.rows() { at < rows.size and sparse.is_same_row(row, rows[at]) }
  }

  jobs = sharing.divide_rows(
    rows.size,
    sharing.usual_job_count,
    may_split_bands: false,
    (first, end) => end - first + rows[first..end].sum(row => row.size),
  )
  parts = parallel.map(jobs, job => compact_rows(column_count, rows, job))
  prove every at, job in jobs { holds_job(parts[at], column_count, rows, job) }
  proof sharing.joins_jobs(parts, jobs, rows.size)
  prove every row in 0..rows.size { holds_row(all_rows(parts)[row], rows[row], column_count) }

  Matrix.joined(column_count, parts).with_known_shape(rows.size, column_count)
}

spec fn holds_row(stored: [Entry], given: [Entry], column_count: Int) -> Bool {
  sparse.is_acceptable(given, column_count)
    and sparse.is_compact(stored, column_count)
    and sparse.is_same_row(stored, given)
}

spec fn holds_job(part: PagedRows, column_count: Int, rows: [[Entry]], job: RowRange) -> Bool {
  part.is_valid()
    and part.rows().size == job.end_row - job.first_row
    and job.end_row <= rows.size
    and every at, row in part.rows() { holds_row(row, rows[job.first_row + at], column_count) }
}

fn compact_rows(column_count: Size, rows: [List<Entry>], job: RowRange) -> PagedRows
    fails InvalidRow {
  claim if succeeds { holds_job(result, column_count, rows, job) }
  claim if fails {
    any row in rows { not sparse.is_acceptable(row, column_count) }
  }

  var writer = Writer(job.first_row, job.end_row)
  for row in job.first_row..job.end_row {
    invariant writer.is_ready() and writer.rows.size == row - job.first_row
    invariant row == job.first_row or row <= rows.size
    invariant every at, done in writer.rows {
      holds_row(done, rows[job.first_row + at], column_count)
    }

    entries = rows[row]
    check_range(row, entries, column_count)
    writer.write_row(entries.size, (edit out) => compact_row(row, entries, edit out))
  }

  writer.finish()
}

// Adds a row at the bottom. Its entries may come in any order, and any zeros are left out.
pub fn Matrix.push_row(edit self, entries: [Entry]) fails InvalidRow {
  claim if fails { identical(self, old self) }
  claim succeeds == sparse.is_acceptable(entries, @column_count)
  claim if succeeds { @row_count() == (old self).row_count() + 1 }
  claim @column_count == old @column_count

  // The earlier rows stay as they were, and the new one has the numbers that it was given.
  claim if succeeds {
    @rows().size > 0
      and @rows()[..@rows().size - 1] == (old self).rows()
      and sparse.is_same_row(@rows()[@rows().size - 1], entries)
  }

  row = @row_count()
  check_range(row, entries, @column_count)
  var compact = List.filled(entries.size, Entry(0, 0))
  count = compact_row(row, entries, edit compact)
  spec before = @pages
  if pages.starts_band(row) or not pages.fits_page(@pages[@pages.size - 1].size, count) {
    @pages.push([])
  }

  edit page = @pages[@pages.size - 1]
  start = page.size
  page.extend(compact[..count])
  place = Place { page: u32(@pages.size - 1), start: u32(start) }
  proof if @pages.size > before.size {
    prove @pages == before + [compact[..count]]
    layout.add_page(@places, before, place, compact[..count])
    layout.size_with_page(before, compact[..count])
  } else {
    (full, last) = (before[..before.size - 1], before[before.size - 1])
    prove before == full + [last] and @pages == full + [last + compact[..count]]
    layout.add_to_page(@places, full, last, place, compact[..count])
    layout.size_with_page(full, last)
    layout.size_with_page(full, last + compact[..count])
  }

  @places.push(place)
  @stored_count += count
}

inline fn check_range(row: Int, entries: [Entry], column_count: Size) fails InvalidRow {
  claim succeeds == every entry in entries { 0 <= entry.column < column_count }

  if entries.first_where(entry => not (0 <= entry.column < column_count)) is some(stray) {
    fail :column_out_of_range(row, stray.column)
  }
}

// Writes a row's nonzero entries to the front of `out` in order, and returns how many there are.
fn compact_row(row: Int, entries: [Entry], edit out: [Entry]) -> Size fails InvalidRow {
  require out.size == entries.size
  claim if fails {
    sparse.has_repeat(entries) or any entry in entries { entry.column < 0 }
  }

  claim if succeeds { not sparse.has_repeat(entries) }
  claim if succeeds {
    result <= out.size
      and sparse.is_ascending(out[..result])
      and sparse.is_same_row(out[..result], entries)
      and every kept in out[..result] { kept.value != 0 and entries.has(kept) }
  }

  ordering.sort_into(entries, edit out)
  spec sorted = out
  proof sparse.order_is_ignored(sorted, entries)

  var count = 0, previous = -1
  for at in 0..out.size {
    invariant 0 <= count <= at and every i in at..out.size { out[i] == sorted[i] }
    invariant previous == if at == 0 { -1 } else { sorted[at - 1].column }
    invariant sparse.is_ascending(sorted[..at]) and sparse.is_ascending(out[..count])
    invariant every kept in out[..count] {
      kept.value != 0 and kept.column <= previous and entries.has(kept)
    }

    invariant sparse.is_same_row(out[..count], sorted[..at])

    spec before = out[..count]
    entry = out[at]

    // A repeat could mean either the sum or the later value, and a guess might give a wrong
    // product.
    if entry.column == previous { fail :repeated_column(row, entry.column) }
    previous = entry.column
    out[count] = entry
    count += Int(entry.value != 0)
    proof {
      sparse.value_of_prefix(sorted, at)
      sparse.value_with_one_more(before, entry)
    }
  }

  count
}

// Adds an amount to the number at a position, which is 0 if nothing is stored there. An entry that
// comes to 0 is removed. It fails if the position is outside the matrix, or if the sum doesn't fit
// in an Int.
pub fn Matrix.add_at(edit self, row: Int, column: Int, amount: Int) fails InvalidChange {
  spec is_inside = 0 <= row < (old self).row_count() and 0 <= column < old @column_count

  claim @row_count() == (old self).row_count() and @column_count == old @column_count

  // That entry changes by just that amount, and no other changes at all.
  claim if succeeds { @at(row, column) == (old self).at(row, column) + amount }
  claim every r: Int {
    every c: Int {
      (r == row and c == column) or @at(r, c) == (old self).at(r, c)
    }
  }

  // It's refused only for one of those two reasons, and then nothing changes.
  claim succeeds == (is_inside and sparse.fits_int((old self).at(row, column) + amount))
  claim if fails { identical(self, old self) }
  claim if fails problem {
    problem
      == if is_inside { :sum_overflows(row, column) } else { :position_out_of_range(row, column) }
  }

  if not (0 <= row < @row_count() and 0 <= column < @column_count) {
    fail :position_out_of_range(row, column)
  }

  sum = @get(row, column).checked_add(amount) else fail :sum_overflows(row, column)
  @set(row, column, sum)

  // A page that has grown too long shows it at its last row, and one that has shrunk at the row
  // after that. The changed row may also fit in the page before.
  next = splicing.page_end(@places, row)
  if @is_misplaced(next - 1) or @is_misplaced(next) or @is_misplaced(row) { @rewrite_band(row) }
}

// Stores a number in the page that its row is in, even if the row no longer belongs there.
fn Matrix.set(edit self, row: Size, column: Size, value: Int) {
  proved require row < @row_count() and column < @column_count
  claim @row_count() == (old self).row_count() and @column_count == old @column_count
  claim every other in 0..@row_count() {
    other == row or @rows()[other] == (old self).rows()[other]
  }

  claim sparse.is_set(@rows()[row], (old self).rows()[row], column, value)

  entries = @row(row)
  first = entries.partition_point(entry => entry.column < column)
  end = first + Int(first < entries.size and entries[first].column == column)
  replacement: List<Entry> = if value == 0 { [] } else { [Entry(column, value)] }
  proof sparse.splice_sets(entries, first, end, replacement, column, value, @column_count)
  @stored_count += replacement.size - (end - first)
  splicing.replace_entries(edit @places, edit @pages, row, first, end, replacement)
}

// Whether a row shares a page with the one before it and shouldn't, or the other way round.
fn Matrix.is_misplaced(self, row: Size) -> Bool {
  if row == @row_count() or pages.starts_band(row) { return false }
  previous = @places[row - 1]
  fits = pages.fits_page(previous.start + @row(row - 1).size, @row(row).size)
  fits != (@places[row].page == previous.page)
}

// Divides a row's band among pages afresh, as building the matrix would. Otherwise `==` could tell
// two matrices with the same entries apart.
fn Matrix.rewrite_band(edit self, row: Size) {
  proved require row < @row_count()
  claim @rows() == (old self).rows() and @column_count == old @column_count

  (first_row, end_row) = (pages.band_start(row), min(pages.band_end(row), @row_count()))
  ranges = @rows_by_page(first_row, end_row)
  parts = parallel.map(ranges, range => @copy_rows(range))
  var band = PagedRows {}
  for at, part in take parts {
    invariant band.is_valid()
      and band.rows()
        == @rows()[first_row..if at == 0 { first_row } else { ranges[at - 1].end_row }]

    band.append(part)
  }

  splicing.replace_band(edit @places, edit @pages, first_row, band)
}

// Returns the rows of each page that a band ought to have.
fn Matrix.rows_by_page(self, first_row: Size, end_row: Size) -> List<RowRange> {
  claim if first_row < end_row { sharing.covers_from(result, first_row, end_row) }

  var ranges: List<RowRange> = [RowRange { first_row, end_row: first_row + 1 }]
  var size = @row(first_row).size
  for row in first_row + 1..end_row {
    if pages.fits_page(size, @row(row).size) {
      ranges[ranges.size - 1].end_row = row + 1
    } else {
      ranges.push(RowRange { first_row: row, end_row: row + 1 })
      size = 0
    }

    size += @row(row).size
  }

  ranges
}

fn Matrix.copy_rows(self, range: RowRange) -> PagedRows {
  require range.end_row <= @row_count()
  claim result.is_valid() and result.rows() == @rows()[range.first_row..range.end_row]

  var writer = Writer(range.first_row, range.end_row)
  for row in range.first_row..range.end_row {
    invariant writer.is_ready() and writer.rows == @rows()[range.first_row..row]

    writer.push_row(@row(row))
  }

  writer.finish()
}

// Makes a matrix of what the jobs of divide_rows wrote. Only a band that they split is copied.
internal fn Matrix.joined(column_count: Size, take parts: List<PagedRows>) -> Matrix {
  proved require every part in parts { part.is_valid() }
  proved require every row in all_rows(parts) { sparse.is_compact(row, column_count) }
  claim result.column_count == column_count and result.rows() == all_rows(parts)

  var whole = PagedRows {}, split_bands = List<Size>()
  whole.places.reserve_exact(parts.sum(part => part.places.size))
  for at, part in take parts {
    invariant whole.is_valid() and whole.rows() == all_rows((old parts)[..at])
    invariant every row in split_bands { row < whole.places.size }

    row = whole.places.size
    if not pages.starts_band(row) { split_bands.push_unique(pages.band_start(row)) }
    whole.append(part)
  }

  stored_count = whole.pages.sum(page => page.size)
  var matrix = Matrix {
    column_count,
    places: take whole.places,
    pages: take whole.pages,
    stored_count,
  }

  for row in split_bands { matrix.rewrite_band(row) }

  matrix
}

// Only a claim that's quick to prove removes a caller's guards. This test never fails, but it
// makes a claim about a shape quick.
internal inline fn Matrix.with_known_shape(
  take self,
  row_count: Size,
  column_count: Size,
) -> Matrix {
  proved require @row_count() == row_count and @column_count == column_count

  if @row_count() != row_count or @column_count != column_count { panic("the shape is proved") }
  self
}

pub fn Matrix.row_count(self) -> Size {
  claim result == @rows().size

  @places.size
}

// Returns the number of entries that aren't zero.
pub fn Matrix.entry_count(self) -> Size {
  claim result == layout.size_of(@rows())

  proof layout.rows_fill_pages(@places, @pages, @places.size)
  @stored_count
}

// Returns a row's nonzero entries, in order of column.
pub inline fn Matrix.row(self, row: Int) -> [Entry] {
  require 0 <= row < @row_count()
  claim result == @rows()[row]
  claim sparse.is_compact(result, @column_count)
  claim never panics

  place = @places[row]
  page = @pages.get(place.page) else panic("a row's page is proved to exist")
  end = if @places.get(row + 1) is some(next) and next.page == place.page {
    Int(next.start)
  } else {
    page.size
  }

  page.slice(place.start, end) else panic("a row is proved to lie in its page")
}

// Returns the entries of this row, and of the later ones in its page.
internal inline fn Matrix.entries_from(self, row: Int) -> [Entry] {
  claim 0 <= row < @rows().size and @rows()[row].is_prefix_of(result)

  place = @places[row]
  @pages[place.page][place.start..]
}

internal fn Matrix.all_pages(self) -> [List<Entry>] { @pages }

internal fn Matrix.all_places(self) -> [Place] {
  claim layout.is_laid_out(result, @all_pages()) and layout.rows_in(result, @all_pages()) == @rows()

  @places
}

// Returns the number of entries in some rows.
internal fn Matrix.entry_count_in(self, first_row: Size, end_row: Size) -> Size {
  (first, last) = (@places[first_row], @places[end_row - 1])
  full_pages = @pages[first.page..last.page].sum(page => page.size)
  full_pages + last.start + @row(end_row - 1).size - first.start
}

// Asks the processor to load where a row starts, which prefetch_row will need.
internal inline fn Matrix.prefetch_start(self, row: Int) { @places.prefetch(row) }

// Asks the processor to load the beginning of a row.
internal inline fn Matrix.prefetch_row(self, row: Int) {
  entries = @row(row)
  for at in 0..min(entries.size, max_prefetched_entries) by entries_per_cache_line {
    entries.prefetch(at)
  }

  entries.prefetch(entries.size - 1)
}

// Returns the number at a position, which is 0 if nothing is stored there.
pub fn Matrix.get(self, row: Int, column: Int) -> Int {
  require 0 <= row < @row_count(), 0 <= column < @column_count
  claim result == @at(row, column)
  claim never panics

  entries = @row(row)
  at = entries.partition_point(entry => entry.column < column)

  if at < entries.size and entries[at].column == column { entries[at].value } else { 0 }
}

// Whether every row is sorted, with no repeated column, no column out of range and no stored zero.
pub spec fn Matrix.is_compact(self) -> Bool {
  every row in @rows() { sparse.is_compact(row, @column_count) }
}
