// Replaces a part of a matrix's pages, and moves the later rows' places to match.
import ../matrix { Entry }
import ../specs/layout { is_laid_out, rows_in, size_of }
import ./pages { PagedRows, Place }

// Returns the first row after this one that's in another page, or else the number of rows.
pub fn page_end(places: [Place], row: Size) -> Size {
  page = places[row].page
  places.partition_point(place => place.page <= page)
}

// Replaces a row's entries from `first` up to `end`. Every row stays in its page.
pub fn replace_entries(
  edit places: [Place],
  edit pages: [List<Entry>],
  row: Size,
  first: Size,
  end: Size,
  take entries: List<Entry>,
) {
  spec before = rows_in(old places, old pages)

  proved require is_laid_out(places, pages) and row < places.size
  proved require first <= end <= rows_in(places, pages)[row].size
  claim is_laid_out(places, pages) and places.size == old places.size
  claim rows_in(places, pages)[row] == before[row][..first] + old entries + before[row][end..]
  claim every other in 0..places.size {
    other == row or rows_in(places, pages)[other] == before[other]
  }

  claim size_of(pages) == size_of(old pages) + old entries.size - (end - first)

  place = places[row]
  growth = entries.size - (end - first)
  pages[place.page].replace_range(place.start + first, place.start + end, entries)
  if growth == 0 { return }
  for later in row + 1..page_end(places, row) {
    places[later].start = u32(places[later].start + growth)
  }
}

// Replaces the pages of the band that begins at this row.
pub fn replace_band(
  edit places: [Place],
  edit pages: List<List<Entry>>,
  first_row: Size,
  take band: PagedRows,
) {
  proved require is_laid_out(places, pages) and band.is_valid()
  proved require band.places.size > 0 and first_row + band.places.size <= places.size
  proved require band.rows() == rows_in(places, pages)[first_row..first_row + band.places.size]
  require begins_page(places, first_row), begins_page(places, first_row + band.places.size)
  claim is_laid_out(places, pages) and rows_in(places, pages) == rows_in(old places, old pages)
  claim size_of(pages) == size_of(old pages) by {
    layout.rows_fill_pages(places, pages, places.size)
    layout.rows_fill_pages(old places, old pages, places.size)
  }

  end_row = first_row + band.places.size
  (first_page, end_page) = (places[first_row].page, places[end_row - 1].page + 1)
  growth = band.pages.size - (end_page - first_page)
  pages.replace_range(first_page, end_page, take band.pages)
  for at, place in band.places {
    places[first_row + at] = Place { ..place, page: first_page + place.page }
  }

  if growth == 0 { return }
  for later in end_row..places.size { places[later].page = u32(places[later].page + growth) }
}

fn begins_page(places: [Place], row: Int) -> Bool {
  row <= 0 or row >= places.size or places[row - 1].page != places[row].page
}
