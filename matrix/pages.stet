// Where a matrix keeps its rows: in pages, each of which holds some whole rows, one after another.
//
// One long list would have to be counted before several cores could fill it. Pages can be filled
// separately, and the allocator reuses freed ones, where it would hand a long list back to the
// system. Rows are divided among pages by page_takes alone, so equal matrices are stored alike.
import ../basics/prefetching { entries_per_cache_line, max_prefetched_entries, output_lead }
import ../matrix { Entry }
import ../specs/layout
import ./sink { RowSink }

// A page has at most this many entries, which take 16 MB, unless they're all one row's.
pub const max_page_size = 1 << 20

// The first rows are in short bands, since a matrix of a few long rows needs sharing out too. After
// those, each doubling of the row number is divided into eight, or more if its bands would be too
// long to share out a small part of a graph. Shorter ones would waste memory, as a band's last page
// is seldom full, and new memory is slower to get in small pieces.
const short_band_rows = 1024
pub const short_band_size = 8
const long_band_size = 4096
const bands_per_doubling = 8

// Until a writer has seen this many entries, it can't tell how many are to come.
const sample_size = 1 << 14

// Where a row begins. It ends where the next one begins, or else at the end of its page.
pub data Place { page: u32, start: u32 }

// A band is a run of rows that shares no page with any other, and so can be written by itself. Its
// size depends only on where it is, so matrices of any height have enough bands to share out.
fn band_size(row: Size) -> Size {
  if row < short_band_rows { return short_band_size }
  min((1 << (row.bit_width() - 1)) / bands_per_doubling, long_band_size)
}

pub fn band_start(row: Size) -> Int { row & ~(band_size(row) - 1) }

// Returns the first row of the next band.
pub fn band_end(row: Size) -> Int { (row | (band_size(row) - 1)) + 1 }

pub fn starts_band(row: Size) -> Bool { (row & (band_size(row) - 1)) == 0 }

// Whether a row goes in the same page as the row before it, given that page's number of entries.
pub inline fn joins_page(row: Size, page_size: Size, row_size: Size) -> Bool {
  row > 0 and page_takes(band_end(row - 1), page_size, row, row_size)
}

// Whether a page takes the next row, given where the page's band ends and how many entries it has.
// This is the only place that decides, and `==` on matrices relies on that. Matrix.add_at also
// relies on its shape: if a page refuses a row, it would still do so if either had more entries.
inline fn page_takes(end_of_band: Int, page_size: Size, row: Int, row_size: Size) -> Bool {
  row < end_of_band and (page_size == 0 or page_size + row_size <= max_page_size)
}

// Some rows in pages of their own, which aren't yet part of a matrix. Places count from their own
// first page.
pub data PagedRows { places: List<Place> = [], pages: List<List<Entry>> = [] }

pub spec fn PagedRows.is_valid(self) -> Bool { layout.is_laid_out(@places, @pages) }

pub spec fn PagedRows.rows(self) -> [[Entry]] { layout.rows_in(@places, @pages) }

pub fn PagedRows.append(edit self, take more: PagedRows) {
  proved require @is_valid() and more.is_valid()
  claim @is_valid() and @rows() == (old self).rows() + more.rows()

  first_page = u32(@pages.size)
  spec var moved = List<Place>()
  for at, place in more.places {
    invariant @places == old @places + moved and moved.size == at

    @places.push(Place { ..place, page: first_page + place.page })
    spec moved = moved + [@places[@places.size - 1]]
  }

  proof layout.join(old @places, @pages, more.places, more.pages, moved)
  @pages.append(take more.pages)
}

// Fills pages a row at a time. Nothing checks the rows, so they have to be compact already. Its
// first row begins a page, even if that's inside a band.
pub type Writer {
  first_row: Size,
  end_row: Size,
  written: PagedRows = PagedRows {},
  entry_count: Size = 0,

  // The page that's being filled, and the entries that it has memory for.
  page: List<Entry> = [],
  capacity: Size = 0,

  // Where the page's band ends. Working that out for each row would slow down short ones.
  band_end: Int,

  // For a row that may not fit in the page.
  spare: List<Entry> = [],

  // The rows that have been ended, and their part of the page.
  pub readonly rows: ProofOnly<List<List<Entry>>> = proof_only([]),
  ended: ProofOnly<List<Entry>> = proof_only([]),
}

// Whether the places and pages hold just the rows that have been ended.
spec fn holds_rows(written: PagedRows, ended: [Entry], rows: [[Entry]]) -> Bool {
  opaque

  pages = if has_open_page(written) { written.pages + [ended] } else { written.pages }
  (has_open_page(written) or ended.size == 0)
    and layout.is_laid_out(written.places, pages)
    and layout.rows_in(written.places, pages) == rows
}

// Whether the page that's being filled has a row.
spec fn has_open_page(written: PagedRows) -> Bool {
  written.places.size > 0 and written.places[written.places.size - 1].page == written.pages.size
}

pub fn Writer.new(first_row: Size, end_row: Size) -> Writer {
  require first_row < end_row
  claim result.is_ready() and result.rows.size == 0 and result.next_row() == first_row

  var writer = Writer { first_row, end_row, band_end: band_end(first_row) }
  writer.written.places.reserve_exact(end_row - first_row)
  writer
}

pub fn Writer.next_row(self) -> Int { @first_row + @written.places.size }

pub fn Writer.push_row(edit self, entries: [Entry]) {
  claim if (old self).is_ready() { @is_ready() and @rows == old @rows + [entries] }
  claim @next_row() == (old self).next_row() + 1

  if not @has_room(entries.size) { @make_room(entries.size) }
  start = @page.size
  for at in 0..min(entries.size, max_prefetched_entries) by entries_per_cache_line {
    @page.prefetch(start + at + output_lead)
  }

  @page.extend(entries)
  @end_row_from(start)
}

pub Writer is RowSink {
  spec fn is_ready(self) -> Bool {
    holds_rows(@written, @ended, @rows)
      and @rows.size == @written.places.size
      and @page == @ended
      and @spare.size == 0
      and (has_open_page(@written)
        or (@rows.size == 0 and @page.size == 0 and @first_row < @band_end))
  }

  spec fn last_row(self) -> [Entry] {
    if @rows.size == 0 { [] } else { @rows[@rows.size - 1] }
  }

  spec fn has_added_to(self, was: Writer) -> Bool {
    @is_ready() and @rows == was.rows + [@last_row()] and @first_row == was.first_row
  }

  spec fn has_same_rows(self, was: Writer) -> Bool {
    @is_ready() and @rows == was.rows and @first_row == was.first_row
  }

  inline fn push_empty_row(edit self) {
    if not @has_room(0) { @make_room(0) }
    @end_row_from(@page.size)
  }

  // The list is nearly always the page itself.
  inline fn append_row<E>(
    edit self,
    room: Size,
    append: fn(edit List<Entry>) -> Bool fails E,
  ) -> Bool fails E {
    is_in_page = @has_room(room)
    edit list = if is_in_page { @page } else { @spare }
    start = list.size
    if not append(edit list) { return false }
    if is_in_page { @end_row_from(start) } else { @push_spare_row() }
    true
  }
}

pub fn Writer.finish(take self) -> PagedRows {
  claim if @is_ready() and @rows.size > 0 { result.is_valid() and result.rows() == @rows }

  @turn_page()
  take @written
}

inline fn Writer.has_room(self, row_size: Size) -> Bool {
  @page.size + row_size <= @capacity and @stays_in_page(row_size)
}

inline fn Writer.stays_in_page(self, row_size: Size) -> Bool {
  page_takes(@band_end, @page.size, @next_row(), row_size)
}

inline fn Writer.end_row_from(edit self, start: Size) {
  spec was_valid = holds_rows(old @written, old @ended, old @rows)
    and start <= old @page.size
    and (old @page)[..start] == old @ended

  claim if was_valid {
    holds_rows(@written, @ended, @rows) and @rows == old @rows + [@page[start..]]
  }

  claim @ended == @page
    and has_open_page(@written)
    and @written.places.size == old @written.places.size + 1

  place = Place { page: u32(@written.pages.size), start: u32(start) }
  proof if was_valid {
    if has_open_page(@written) {
      layout.add_to_page(@written.places, @written.pages, @ended, place, @page[start..])
    }
  }

  @written.places.push(place)
  @entry_count += @page.size - start
  @rows = proof_only(@rows + [@page[min(start, @page.size)..]])
  @ended = proof_only(@page)
}

fn Writer.push_spare_row(edit self) {
  var row = @spare.take()
  @push_row(row)
  row.clear()
  @spare = row
}

fn Writer.make_room(edit self, row_size: Size) {
  claim if (old self).is_ready() { holds_rows(@written, @ended, @rows) and @page == @ended }
  claim @written.places == old @written.places

  if not @stays_in_page(row_size) {
    @turn_page()
    @band_end = band_end(@next_row())
  }

  rows_left = min(@band_end, @end_row) - @next_row() - 1
  expected = expected_entries(rows_left, @written.places.size + 1, @entry_count + row_size)

  // If the guesses keep falling short, growing by half keeps a page from being copied for each row.
  later = max(expected, @page.size / 2)
  needed = @page.size + row_size
  @capacity = max(needed, min(needed + later, max_page_size))
  @page.reserve_exact(@capacity - @page.size)
}

// Guesses how many entries some rows will have, from the ones before them. A low guess means
// copying a page, and a high one wastes memory, so it adds a margin that shrinks as it sees more.
fn expected_entries(row_count: Size, rows_seen: Size, entries_seen: Size) -> Size {
  require rows_seen > 0

  likely = F64(row_count) * F64(entries_seen) / F64(rows_seen)
  margin = 1.0 / 32.0 + 1.0 / F64(min(rows_seen, row_count + 1)).sqrt()
  most = if entries_seen < sample_size { sample_size } else { max_page_size }
  (likely * (1.0 + margin)).to_int_clamped(0, most)
}

fn Writer.turn_page(edit self) {
  claim @written.pages == old @written.pages + [old @page] and @page.size == 0 and @ended.size == 0
  claim if (old self).is_ready() and @rows.size > 0 { holds_rows(@written, @ended, @rows) }

  // Shrinking copies the page, so it's left with no more spare room than any List may have.
  if 2 * @page.size < @capacity { @page.shrink_to_fit() }
  @written.pages.push(@page.take())
  @capacity = 0
  @ended = proof_only([])
}
