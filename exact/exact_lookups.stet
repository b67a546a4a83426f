// Finds the columns that a mask wants in long rows of the right matrix, whatever their numbers are,
// without scanning those rows or preparing anything for them. This is for the exact path, and
// quick_lookups.stet does the same job for the quick one.
import ../matrix { Entry, Matrix }
import ../specs/ordinary { holds_sums, sum_at }
import ../specs/sparse { value_at }

// This many columns are searched for side by side, so that their waits for memory overlap.
pub const searches_at_once = 32

// Searching a row for one column takes about as long as scanning this many terms.
const terms_per_search = 8

// Keeping a column in an accumulator takes about as long as this many steps of a search.
const steps_per_admitted_column = 24

pub fn is_long(entries: [Entry], wanted: [Entry]) -> Bool {
  entries.size > terms_per_search * wanted.size
}

// Whether a row of the product uses a long row, and so few others that it's quickest to search them
// too. Then it needs no accumulator.
pub fn suits(scales: [Entry], right: Matrix, wanted: [Entry]) -> Bool {
  var has_long_row = false, steps = 0
  for scale in scales {
    entries = right.row(scale.column)
    if is_long(entries, wanted) {
      has_long_row = true
    } else {
      steps += 1 + entries.size.bit_width()
      if steps > steps_per_admitted_column { return false }
    }
  }

  has_long_row
}

// Writes the wanted sums that aren't zero to the front of `out`, and returns how many there are.
// It returns none if a term or a partial sum doesn't fit in an Int.
pub fn sum(scales: [Entry], right: Matrix, wanted: [Entry], edit out: [Entry]) -> Size? {
  require out.size == wanted.size
  proved require sparse.is_tidy(wanted)
  claim if result is some(count) {
    count <= out.size and holds_sums(out[..count], scales, right.rows(), wanted)
  }

  claim never allocates

  var count = 0, first = 0
  while first < wanted.size {
    invariant 0 <= count <= first <= wanted.size

    marks = wanted[first..min(first + searches_at_once, wanted.size)]
    sums = try sums_in(scales, right, marks)
    for k, mark in marks {
      invariant has_summed(out[..count], scales, right.rows(), wanted[..first + k])

      out[count] = Entry { column: mark.column, value: sums[k] }
      proof sparse.value_of_prefix(wanted, first + k)
      proof sparse.value_of_prefix(out, count)
      count += Int(sums[k] != 0)
    }

    first += marks.size
  }

  count
}

spec fn has_summed(entries: [Entry], scales: [Entry], rows: [[Entry]], marks: [Entry]) -> Bool {
  holds_sums(entries, scales, rows, marks) and every entry in entries {
    marks.size > 0 and entry.column <= marks[marks.size - 1].column
  }
}

inline fn sums_in(scales: [Entry], right: Matrix, marks: [Entry]) -> [Int; searches_at_once]? {
  require marks.size <= searches_at_once
  claim if result is some(sums) {
    every k, mark in marks { sums[k] == sum_at(scales, right.rows(), mark.column) }
  }

  var sums = [0; searches_at_once]
  for at, scale in scales {
    proof ordinary.sum_of_prefix(scales, at, right.rows())
    values = values_in(right.row(scale.column), marks)
    for k in 0..marks.size {
      term = try scale.value.checked_mul(values[k])
      sums[k] = try sums[k].checked_add(term)
    }
  }

  sums
}

// Returns a row's number in each of the marked columns. All the searches halve their ranges
// together, with no branch to mispredict.
pub inline fn values_in(entries: [Entry], marks: [Entry]) -> [Int; searches_at_once] {
  require marks.size <= searches_at_once
  proved require sparse.is_ascending(entries)
  claim every k, mark in marks { result[k] == value_at(entries, mark.column) }

  var starts = [0; searches_at_once], values = [0; searches_at_once], size = entries.size
  if size == 0 { return values }
  while size > 1 {
    invariant every k, mark in marks { is_narrowed(entries, mark.column, starts[k], size) }

    half = size / 2
    for k, mark in marks {
      middle = starts[k] + half
      starts[k] = if entries[middle].column <= mark.column { middle } else { starts[k] }
    }

    size -= half
  }

  for k, mark in marks {
    entry = entries[starts[k]]
    values[k] = entry.value * Int(entry.column == mark.column)
  }

  values
}

// Whether a row can have a column only among the `size` entries from `start` on.
spec fn is_narrowed(entries: [Entry], column: Int, start: Int, size: Int) -> Bool {
  0 <= start <= entries.size - size
    and every at, entry in entries { entry.column != column or start <= at < start + size }
}
