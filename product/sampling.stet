// Estimates a product's work from a sample of the left matrix's entries.
import ../matrix { Entry, Matrix }
import ../matrix/pages { Place }

// About this many of the left matrix's entries are read to estimate the work.
const max_sampled_entries = 1024

// Under a mask, a long row is only searched. Each wanted column then counts as this many terms,
// which is about what it costs beside the work of packing a masked product.
const terms_per_wanted_column = 4

// Estimates how many terms an entry of the left matrix gives rise to, from a sample of them. Those
// that a mask saves don't count, or a few uses of a hub would seem to be worth packing the matrix.
pub fn mean_terms_per_entry(left: Matrix, right: Matrix, mask: read Matrix?) -> Int {
  var term_count = 0, sample_size = 0
  sample_entries(left, max_sampled_entries, (entry, place) => {
    size = right.row(entry.column).size
    term_count += if mask is some(wanted) and size > terms_per_wanted_column {
      min(size, terms_per_wanted_column * wanted.row(row_at(left, place)).size)
    } else {
      size
    }

    sample_size += 1
  })

  term_count.ceil_div(max(sample_size, 1))
}

// Visits about `count` evenly spaced entries, or all of them if there are few, and their places.
fn sample_entries(source: Matrix, count: Size, visit: fn(Entry, Place)) {
  stride = 1 + source.entry_count() / count
  var at = 0
  for number, page in source.all_pages() {
    while at < page.size {
      visit(page[at], Place { page: u32(number), start: u32(at) })
      at += stride
    }

    at -= page.size
  }
}

// Returns the row that has the entry at a place.
fn row_at(source: Matrix, place: Place) -> Size {
  starts = source.all_places()
  starts.partition_point(start => (start.page, start.start) <= (place.page, place.start)) - 1
}
