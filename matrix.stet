// A sparse matrix of integers, stored as compressed rows.
import parallel
import ./ordering
import ./pages { Bands, Place, Writer }

// Work is divided into about this many jobs for the cores to share, if there's enough of it.
internal const usual_job_count = 64

// It isn't worth waking another core for fewer entries or terms than this.
const min_job_size = 1 << 14

const entries_per_cache_line = 4

// Code that writes a page asks for the memory this many entries ahead, so that no store waits.
internal const output_lead = 256

// The processor finds the rest of a longer row by itself.
const max_prefetched_entries = 32

// One number of a row, and the column that it's in.
pub data Entry { column: Int, value: Int }

pub fn Entry.new(column: Int, value: Int) -> Entry { Entry { column, value } }

// Each row is sorted by column, and has no repeated column and no zero, so equal matrices are
// stored alike.
pub type Matrix {
  pub readonly column_count: Size,
  places: List<Place> = [],
  pages: List<List<Entry>> = [],
  stored_count: Size = 0,
}

pub Matrix is Equal

// Why a row was refused.
pub type InvalidRow =
  | column_out_of_range(row: Int, column: Int)
  | repeated_column(row: Int, column: Int)

pub InvalidRow is Shown {
  fn text(self) -> Text {
    match self {
      :column_out_of_range(row, column) => "row {row} has column {column}, which is out of range"
      :repeated_column(row, column) => "row {row} has column {column} more than once"
    }
  }
}

// Returns a matrix that has no rows yet.
pub fn Matrix.new(column_count: Size) -> Matrix { Matrix { column_count } }

// Builds a matrix from a list of entries for each row, as push_row does.
pub fn Matrix.from_rows(column_count: Size, rows: [List<Entry>]) -> Matrix fails InvalidRow {
  jobs = divide_rows(
    rows.size,
    usual_job_count,
    (first, end) => end - first + rows[first..end].sum(row => row.size),
  )
  Matrix.joined(column_count, parallel.map(jobs, job => compact_rows(column_count, rows, job)))
}

fn compact_rows(column_count: Size, rows: [List<Entry>], job: Job) -> Bands fails InvalidRow {
  var writer = Writer(job.first_row, job.end_row)
  for row in job.first_row..job.end_row {
    entries = rows[row]
    check_range(row, entries, column_count)
    writer.write_row(entries.size, (edit out) => compact_row(row, entries, edit out))
  }

  writer.finish()
}

// Adds a row at the bottom. Its entries may come in any order, and any zeros are left out.
pub fn Matrix.push_row(edit self, entries: [Entry]) fails InvalidRow {
  claim if fails { identical(self, old self) }
  claim if entries.any(entry => not (0 <= entry.column < @column_count)) { fails }
  claim if succeeds { @row_count() == (old self).row_count() + 1 }

  row = @row_count()
  check_range(row, entries, @column_count)
  var compact = List.filled(entries.size, Entry(0, 0))
  count = compact_row(row, entries, edit compact)
  if pages.starts_band(row) or not pages.fits_page(@pages[@pages.size - 1].size, count) {
    @pages.push([])
  }

  edit page = @pages[@pages.size - 1]
  start = page.size
  page.extend(compact[..count])
  @places.push(Place { page: u32(@pages.size - 1), start: u32(start) })
  @stored_count += count
}

inline fn check_range(row: Int, entries: [Entry], column_count: Size) fails InvalidRow {
  if entries.first_where(entry => not (0 <= entry.column < column_count)) is some(stray) {
    fail :column_out_of_range(row, stray.column)
  }
}

// Writes a row's nonzero entries to the front of `out` in order, and returns how many there are.
fn compact_row(row: Int, entries: [Entry], edit out: [Entry]) -> Size fails InvalidRow {
  require out.size == entries.size

  ordering.sort_into(entries, edit out)
  var count = 0, previous = -1
  for at in 0..out.size {
    entry = out[at]

    // A repeat could mean either the sum or the later value, and a guess might give a wrong
    // product.
    if entry.column == previous { fail :repeated_column(row, entry.column) }
    previous = entry.column
    out[count] = entry
    count += Int(entry.value != 0)
  }

  count
}

// Some whole bands of rows, for one core to write.
internal data Job { first_row: Size, end_row: Size }

// Divides a matrix's rows into jobs of about equal work, given the work in each range of rows.
internal fn divide_rows(
  row_count: Size,
  most_jobs: Size,
  work_in: fn(Size, Size) -> Int,
) -> List<Job> {
  var bands = List<(Job, Int)>(), row = 0
  while row < row_count {
    end_row = min(pages.band_end(row), row_count)
    bands.push((Job { first_row: row, end_row }, work_in(row, end_row)))
    row = end_row
  }

  total = bands.sum(((_, work)) => work)
  job_size = max(min_job_size, total.ceil_div(most_jobs))

  // A band goes to the job whose share of the work its middle falls in.
  var jobs = List<Job>(), done = 0, last_share = -1
  for (band, work) in bands {
    share = (done + work / 2) / job_size
    if share == last_share { jobs[jobs.size - 1].end_row = band.end_row } else { jobs.push(band) }
    (done, last_share) = (done + work, share)
  }

  jobs
}

// Makes a matrix of what the jobs of divide_rows wrote. No entry is copied.
internal fn Matrix.joined(column_count: Size, take parts: List<Bands>) -> Matrix {
  var matrix = Matrix { column_count }
  matrix.places.reserve_exact(parts.sum(part => part.places.size))
  for part in take parts {
    first_page = u32(matrix.pages.size)
    for place in part.places {
      matrix.places.push(Place { ..place, page: first_page + place.page })
    }

    matrix.stored_count += part.pages.sum(page => page.size)
    matrix.pages.append(take part.pages)
  }

  matrix
}

pub fn Matrix.row_count(self) -> Size { @places.size }

// Returns the number of entries that aren't zero.
pub fn Matrix.entry_count(self) -> Size { @stored_count }

// Returns a row's nonzero entries, in order of column.
pub inline fn Matrix.row(self, row: Int) -> [Entry] {
  require 0 <= row < @row_count()

  place = @places[row]
  page = @pages[place.page][..]
  if @places.get(row + 1) is some(next) and next.page == place.page {
    page[place.start..next.start]
  } else {
    page[place.start..]
  }
}

// Returns the entries of this row, and of the later ones in its page.
internal inline fn Matrix.entries_from(self, row: Int) -> [Entry] {
  place = @places[row]
  @pages[place.page][place.start..]
}

internal fn Matrix.all_pages(self) -> [List<Entry>] { @pages }

internal fn Matrix.all_places(self) -> [Place] { @places }

// Returns the number of entries in some whole bands.
internal fn Matrix.entry_count_in(self, first_row: Size, end_row: Size) -> Size {
  @pages[@places[first_row].page..@places[end_row - 1].page + 1].sum(page => page.size)
}

// Visits about `count` evenly spaced entries, or all of them if there are few.
internal fn Matrix.sample_entries(self, count: Size, visit: fn(Entry)) {
  stride = 1 + @stored_count / count
  var at = 0
  for page in @pages {
    while at < page.size {
      visit(page[at])
      at += stride
    }

    at -= page.size
  }
}

// Asks the processor to load where a row starts, which prefetch_row will need.
internal inline fn Matrix.prefetch_start(self, row: Int) { @places.prefetch(row) }

// Asks the processor to load the beginning of a row.
internal inline fn Matrix.prefetch_row(self, row: Int) {
  entries = @row(row)
  for at in 0..min(entries.size, max_prefetched_entries) by entries_per_cache_line {
    entries.prefetch(at)
  }

  entries.prefetch(entries.size - 1)
}

// Returns the number at a position, which is 0 if nothing is stored there.
pub fn Matrix.get(self, row: Int, column: Int) -> Int {
  require 0 <= row < @row_count(), 0 <= column < @column_count

  entries = @row(row)
  at = entries.partition_point(entry => entry.column < column)
  if at < entries.size and entries[at].column == column { entries[at].value } else { 0 }
}

// Whether every row is sorted, with no repeated column, no column out of range and no stored zero.
pub spec fn Matrix.is_compact(self) -> Bool {
  every row in 0..@row_count() {
    every at, entry in @row(row) {
      entry.value != 0
        and 0 <= entry.column < @column_count
        and (at == 0 or @row(row)[at - 1].column < entry.column)
    }
  }
}
