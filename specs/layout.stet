// Which rows some places and pages hold. Only claims use this.
import ../matrix { Entry }
import ../matrix/pages { Place }

// Whether the rows follow one another from the start of the first page to the end of the last.
pub spec fn is_laid_out(places: [Place], pages: [[Entry]]) -> Bool {
  (every place in places {
    place.page < pages.size and place.start <= pages[place.page].size
  })
    and (every j in 0..places.size {
      every i in 0..j { is_before(places[i], places[j], j == i + 1) }
    })
    and if places.size == 0 {
      pages.size == 0
    } else {
      places[0].page == 0
        and places[0].start == 0
        and places[places.size - 1].page == pages.size - 1
    }
}

pub spec fn is_before(place: Place, later: Place, is_next: Bool) -> Bool {
  if place.page == later.page {
    place.start <= later.start
  } else if is_next {
    later.page == place.page + 1 and later.start == 0
  } else {
    place.page < later.page
  }
}

pub spec fn row_in(places: [Place], pages: [[Entry]], row: Int) -> [Entry] {
  if not (0 <= row < places.size and places[row].page < pages.size) { return [] }
  place = places[row]
  page = pages[place.page]
  end = if row + 1 < places.size and places[row + 1].page == place.page {
    Int(places[row + 1].start)
  } else {
    page.size
  }

  if place.start <= end <= page.size { page[place.start..end] } else { [] }
}

pub spec fn rows_in(places: [Place], pages: [[Entry]]) -> [[Entry]] {
  opaque

  claim result.size == places.size

  range_list(0, places.size).map(row => row_in(places, pages, row))
}

pub spec fn size_of(pages: [[Entry]]) -> Int {
  opaque

  claim if pages.size == 0 { result == 0 }

  pages.sum(page => page.size)
}

pub proof fn size_with_page(pages: [[Entry]], page: [Entry]) {
  claim size_of(pages + [page]) == size_of(pages) + page.size
}

pub proof fn row_of_rows(places: [Place], pages: [[Entry]], row: Int) {
  require 0 <= row < places.size
  claim rows_in(places, pages)[row] == row_in(places, pages, row)
}

// The rows before this one have as many entries as the pages have before its place.
pub proof fn rows_fill_pages(places: [Place], pages: [[Entry]], row: Int) {
  require is_laid_out(places, pages), 0 <= row <= places.size
  decreases row
  claim size_of(rows_in(places, pages)[..row])
    == if row == places.size {
      size_of(pages)
    } else {
      size_of(pages[..places[row].page]) + places[row].start
    }

  if row > 0 { rows_fill_pages(places, pages, row - 1) }
}

// A row may go at the end of the last page.
pub proof fn add_to_page(
  places: [Place],
  full: [[Entry]],
  page: [Entry],
  place: Place,
  entries: [Entry],
) {
  require is_laid_out(places, full + [page]), place.page == full.size, place.start == page.size
  claim is_laid_out(places + [place], full + [page + entries])
  claim rows_in(places + [place], full + [page + entries])
    == rows_in(places, full + [page]) + [entries]
}

// A row may begin a new page.
pub proof fn add_page(places: [Place], pages: [[Entry]], place: Place, entries: [Entry]) {
  require is_laid_out(places, pages), place.page == pages.size, place.start == 0
  claim is_laid_out(places + [place], pages + [entries])
  claim rows_in(places + [place], pages + [entries]) == rows_in(places, pages) + [entries]
}

// More pages may follow, if their places are moved along.
pub proof fn join(
  places: [Place],
  pages: [[Entry]],
  more_places: [Place],
  more_pages: [[Entry]],
  moved: [Place],
) {
  require is_laid_out(places, pages),
    is_laid_out(more_places, more_pages),
    moved.size == more_places.size
  require every at in 0..moved.size {
    moved[at].page == pages.size + more_places[at].page and moved[at].start == more_places[at].start
  }

  claim is_laid_out(places + moved, pages + more_pages)
  claim rows_in(places + moved, pages + more_pages)
    == rows_in(places, pages) + rows_in(more_places, more_pages)
}
