// Builds a matrix: from lists, a row at a time, or from the rows that several jobs wrote.
part of matrix

// Why a row was refused.
pub type InvalidRow =
  | column_out_of_range(row: Int, column: Int)
  | repeated_column(row: Int, column: Int)

pub InvalidRow is Shown {
  fn text(self) -> Text {
    match self {
      :column_out_of_range(row, column) => "row {row} has column {column}, which is out of range"
      :repeated_column(row, column) => "row {row} has column {column} more than once"
    }
  }
}

// Builds a matrix from a list of entries for each row, as push_row does.
pub fn Matrix.from_rows(column_count: Size, rows: [List<Entry>]) -> Matrix fails InvalidRow {
  // It accepts exactly the valid lists, and holds the numbers that they give.
  claim succeeds == every row in rows { sparse.is_acceptable(row, column_count) }
  claim if succeeds {
    result.row_count() == rows.size and result.column_count == column_count
  }

  claim if succeeds {
    every at, row in result.rows() { at < rows.size and sparse.is_same_row(row, rows[at]) }
  }

  jobs = sharing.divide_rows(
    rows.size,
    sharing.usual_job_count,
    may_split_bands: false,
    (first, end) => end - first + rows[first..end].sum(row => row.size),
  )
  parts = parallel.map(jobs, job => compact_rows(column_count, rows, job))
  prove every at, job in jobs { holds_job(parts[at], column_count, rows, job) }
  proof sharing.joins_jobs(parts, jobs, rows.size)
  prove every row in 0..rows.size { holds_row(all_rows(parts)[row], rows[row], column_count) }

  Matrix.joined(column_count, parts).with_known_shape(rows.size, column_count)
}

spec fn holds_row(stored: [Entry], given: [Entry], column_count: Int) -> Bool {
  sparse.is_acceptable(given, column_count)
    and sparse.is_compact(stored, column_count)
    and sparse.is_same_row(stored, given)
}

spec fn holds_job(part: PagedRows, column_count: Int, rows: [[Entry]], job: RowRange) -> Bool {
  part.is_valid()
    and part.rows().size == job.end_row - job.first_row
    and job.end_row <= rows.size
    and every at, row in part.rows() { holds_row(row, rows[job.first_row + at], column_count) }
}

fn compact_rows(column_count: Size, rows: [List<Entry>], job: RowRange) -> PagedRows
    fails InvalidRow {
  claim if succeeds { holds_job(result, column_count, rows, job) }
  claim if fails {
    any row in rows { not sparse.is_acceptable(row, column_count) }
  }

  var writer = Writer(job.first_row, job.end_row)
  for row in job.first_row..job.end_row {
    invariant writer.is_ready() and writer.rows.size == row - job.first_row
    invariant row == job.first_row or row <= rows.size
    invariant every at, done in writer.rows {
      holds_row(done, rows[job.first_row + at], column_count)
    }

    entries = rows[row]
    check_range(row, entries, column_count)
    writer.write_row(entries.size, (edit out) => compact_row(row, entries, edit out))
  }

  writer.finish()
}

// Adds a row at the bottom. Its entries may come in any order, and any zeros are left out.
pub fn Matrix.push_row(edit self, entries: [Entry]) fails InvalidRow {
  claim if fails { identical(self, old self) }
  claim succeeds == sparse.is_acceptable(entries, @column_count)
  claim if succeeds { @row_count() == (old self).row_count() + 1 }
  claim @column_count == old @column_count

  // The earlier rows stay as they were, and the new one has the numbers that it was given.
  claim if succeeds {
    @rows().size > 0
      and @rows()[..@rows().size - 1] == (old self).rows()
      and sparse.is_same_row(@rows()[@rows().size - 1], entries)
  }

  row = @row_count()
  check_range(row, entries, @column_count)
  var compact = List.filled(entries.size, Entry(0, 0))
  count = compact_row(row, entries, edit compact)
  spec before = @pages
  last_size = if row == 0 { 0 } else { @pages[@pages.size - 1].size }
  if not pages.joins_page(row, last_size, count) { @pages.push([]) }
  edit page = @pages[@pages.size - 1]
  start = page.size
  page.extend(compact[..count])
  place = Place { page: u32(@pages.size - 1), start: u32(start) }
  proof if @pages.size > before.size {
    prove @pages == before + [compact[..count]]
    layout.add_page(@places, before, place, compact[..count])
    layout.size_with_page(before, compact[..count])
  } else {
    (full, last) = (before[..before.size - 1], before[before.size - 1])
    prove before == full + [last] and @pages == full + [last + compact[..count]]
    layout.add_to_page(@places, full, last, place, compact[..count])
    layout.size_with_page(full, last)
    layout.size_with_page(full, last + compact[..count])
  }

  @places.push(place)
  @stored_count += count
}

inline fn check_range(row: Int, entries: [Entry], column_count: Size) fails InvalidRow {
  claim succeeds == every entry in entries { 0 <= entry.column < column_count }

  if entries.first_where(entry => not (0 <= entry.column < column_count)) is some(stray) {
    fail :column_out_of_range(row, stray.column)
  }
}

// Writes a row's nonzero entries to the front of `out` in order, and returns how many there are.
fn compact_row(row: Int, entries: [Entry], edit out: [Entry]) -> Size fails InvalidRow {
  require out.size == entries.size
  claim if fails {
    sparse.has_repeat(entries) or any entry in entries { entry.column < 0 }
  }

  claim if succeeds { not sparse.has_repeat(entries) }
  claim if succeeds {
    result <= out.size
      and sparse.is_ascending(out[..result])
      and sparse.is_same_row(out[..result], entries)
      and every kept in out[..result] { kept.value != 0 and entries.has(kept) }
  }

  ordering.sort_into(entries, edit out)
  spec sorted = out
  proof sparse.order_is_ignored(sorted, entries)

  var count = 0, previous = -1
  for at in 0..out.size {
    invariant 0 <= count <= at and every i in at..out.size { out[i] == sorted[i] }
    invariant previous == if at == 0 { -1 } else { sorted[at - 1].column }
    invariant sparse.is_ascending(sorted[..at]) and sparse.is_ascending(out[..count])
    invariant every kept in out[..count] {
      kept.value != 0 and kept.column <= previous and entries.has(kept)
    }

    invariant sparse.is_same_row(out[..count], sorted[..at])

    spec before = out[..count]
    entry = out[at]

    // A repeat could mean either the sum or the later value, and a guess might give a wrong
    // product.
    if entry.column == previous { fail :repeated_column(row, entry.column) }
    previous = entry.column
    out[count] = entry
    count += Int(entry.value != 0)
    proof {
      sparse.value_of_prefix(sorted, at)
      sparse.value_with_one_more(before, entry)
    }
  }

  count
}

// Makes a matrix of what the jobs of divide_rows wrote. Only a band that they split is copied.
internal fn Matrix.joined(column_count: Size, take parts: List<PagedRows>) -> Matrix {
  proved require every part in parts { part.is_valid() }
  proved require every row in all_rows(parts) { sparse.is_compact(row, column_count) }
  claim result.column_count == column_count and result.rows() == all_rows(parts)

  var whole = PagedRows {}, split_bands = List<Size>()
  whole.places.reserve_exact(parts.sum(part => part.places.size))
  for at, part in take parts {
    invariant whole.is_valid() and whole.rows() == all_rows((old parts)[..at])
    invariant every row in split_bands { row < whole.places.size }

    row = whole.places.size
    if not pages.starts_band(row) { split_bands.push_unique(pages.band_start(row)) }
    whole.append(part)
  }

  stored_count = whole.pages.sum(page => page.size)
  var matrix = Matrix {
    column_count,
    places: take whole.places,
    pages: take whole.pages,
    stored_count,
  }

  for row in split_bands { matrix.rewrite_band(row) }

  matrix
}

// Only a claim that's quick to prove removes a caller's guards. This test never fails, but it
// makes a claim about a shape quick.
internal inline fn Matrix.with_known_shape(
  take self,
  row_count: Size,
  column_count: Size,
) -> Matrix {
  proved require @row_count() == row_count and @column_count == column_count

  if @row_count() != row_count or @column_count != column_count { panic("the shape is proved") }
  self
}
