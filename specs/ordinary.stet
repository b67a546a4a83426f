// What a product has to be. Only claims use this.
import ../exact/sums { Sum }
import ../matrix { Entry, Matrix }
import ../product/choices { Choices }
import ./sparse { fits_int, value_at }

// An entry of the product as a textbook defines it, in numbers of any size.
pub spec fn entry_of(left: Matrix, right: Matrix, row: Int, column: Int) -> Int {
  opaque

  range_list(0, left.column_count).sum(k => left.at(row, k) * right.at(k, column))
}

// Whether an entry with this value may be kept.
pub spec fn is_candidate(value: Int, choices: Choices, row: Int, column: Int) -> Bool {
  value != 0
    and (choices.mask is not some(wanted) or wanted.at(row, column) != 0)
    and (choices.exclusion is not some(excluded) or excluded.at(row, column) == 0)
    and not (choices.no_diagonal and row == column)
    and (choices.floor is not some(floor) or value >= floor)
}

// The larger value wins, and of equal values the lower column.
pub spec fn beats(value: Int, column: Int, other_value: Int, other_column: Int) -> Bool {
  value > other_value or (value == other_value and column < other_column)
}

// How many of a row's candidates beat its entry in this column.
pub spec fn rank_of(left: Matrix, right: Matrix, choices: Choices, row: Int, column: Int) -> Int {
  opaque

  range_list(0, right.column_count).count(other => {
    value = entry_of(left, right, row, other)
    is_candidate(value, choices, row, other)
      and beats(value, other, entry_of(left, right, row, column), column)
  })
}

// The textbook's entry if the product keeps it, and otherwise 0.
pub spec fn wanted_entry(
  left: Matrix,
  right: Matrix,
  choices: Choices,
  row: Int,
  column: Int,
) -> Int {
  value = entry_of(left, right, row, column)
  has_place = choices.limit is not some(limit) or rank_of(left, right, choices, row, column) < limit
  if is_candidate(value, choices, row, column) and has_place { value } else { 0 }
}

pub spec fn is_product_row(
  entries: [Entry],
  left: Matrix,
  right: Matrix,
  choices: Choices,
  row: Int,
) -> Bool {
  sparse.is_compact(entries, right.column_count)
    and every column in 0..right.column_count {
      value_at(entries, column) == wanted_entry(left, right, choices, row, column)
    }
    and is_fair_row(entries, left, right, choices, row)
}

// Whether a row is within its limit, and lacks a candidate only if it's full of ones that are at
// least as large. This doesn't use ranks, so that it can't share a mistake with wanted_entry.
pub spec fn is_fair_row(
  entries: [Entry],
  left: Matrix,
  right: Matrix,
  choices: Choices,
  row: Int,
) -> Bool {
  (choices.limit is not some(most) or entries.size <= most)
    and every column in 0..right.column_count {
      value = entry_of(left, right, row, column)
      if is_candidate(value, choices, row, column) and value_at(entries, column) == 0 {
        choices.limit == entries.size and every entry in entries { entry.value >= value }
      }
    }
}

// Whether this is the first wanted entry of its row that doesn't fit in an Int.
pub spec fn is_first_overflow(
  left: Matrix,
  right: Matrix,
  choices: Choices,
  row: Int,
  column: Int,
) -> Bool {
  0 <= column < right.column_count
    and not fits_int(wanted_entry(left, right, choices, row, column))
    and every earlier in 0..column { fits_int(wanted_entry(left, right, choices, row, earlier)) }
}

// Whether each wanted entry of a row fits in an Int.
pub spec fn row_fits(left: Matrix, right: Matrix, choices: Choices, row: Int) -> Bool {
  every column in 0..right.column_count {
    fits_int(wanted_entry(left, right, choices, row, column))
  }
}

pub spec fn shapes_match(left: Matrix, right: Matrix, choices: Choices) -> Bool {
  left.column_count == right.row_count()
    and has_product_shape(choices.mask, left, right)
    and has_product_shape(choices.exclusion, left, right)
}

pub spec fn has_product_shape(marks: read Matrix?, left: Matrix, right: Matrix) -> Bool {
  if marks is some(given) {
    given.row_count() == left.row_count() and given.column_count == right.column_count
  }
}

// What one entry of the left matrix adds to a column, given the right matrix's rows.
pub spec fn term_at(scale: Entry, rows: [[Entry]], column: Int) -> Int {
  if 0 <= scale.column < rows.size { scale.value * value_at(rows[scale.column], column) } else { 0 }
}

// A column's sum as the code works it out, from just the left matrix's stored entries.
pub spec fn sum_at(scales: [Entry], rows: [[Entry]], column: Int) -> Int {
  opaque

  claim if scales.size == 0 { result == 0 }

  scales.sum(scale => term_at(scale, rows, column))
}

pub proof fn sum_with_one_more(scales: [Entry], scale: Entry, rows: [[Entry]]) {
  claim every column: Int {
    sum_at(scales + [scale], rows, column)
      == sum_at(scales, rows, column) + term_at(scale, rows, column)
  }
}

pub proof fn sum_of_prefix(scales: [Entry], at: Int, rows: [[Entry]]) {
  require 0 <= at < scales.size
  claim every column: Int {
    sum_at(scales[..at + 1], rows, column)
      == sum_at(scales[..at], rows, column) + term_at(scales[at], rows, column)
  }
}

// What a column's sum would be if none of its terms were negative.
pub spec fn reach_at(scales: [Entry], rows: [[Entry]], column: Int) -> Int {
  if scales.size == 0 { return 0 }
  term = term_at(scales[scales.size - 1], rows, column)
  reach_at(scales[..scales.size - 1], rows, column) + max(term, -term)
}

pub proof fn term_is_bounded(scale: Entry, rows: [[Entry]], magnitude: Int) {
  spec limit = max(scale.value, -scale.value) * magnitude

  require magnitude >= 0
  require if 0 <= scale.column < rows.size {
    sparse.is_ascending(rows[scale.column])
      and every entry in rows[scale.column] { -magnitude <= entry.value <= magnitude }
  }

  claim every column: Int { -limit <= term_at(scale, rows, column) <= limit } by {
    if 0 <= scale.column < rows.size { sparse.values_are_stored(rows[scale.column]) }
  }
}

proof fn zeros_add_nothing(scales: [Entry], right: Matrix, inner: Int, column: Int) {
  require fits_int(column), fits_int(inner), every scale in scales { 0 <= scale.column < inner }
  decreases scales.size
  claim sum_at(scales, right.rows(), column)
    == range_list(0, inner).sum(k => value_at(scales, k) * right.at(k, column))

  last = scales.size - 1
  if last >= 0 {
    zeros_add_nothing(scales[..last], right, inner, column)
    sum_of_prefix(scales, last, right.rows())
    sum_differs_at(
      range_list(0, inner),
      scales[last].column,
      k => value_at(scales, k) * right.at(k, column),
      k => value_at(scales[..last], k) * right.at(k, column),
    )
  }
}

// The code's sums are the textbook's, and are zero outside the matrix.
pub proof fn sums_are_ordinary(left: Matrix, right: Matrix, row: Int) {
  require 0 <= row < left.rows().size
  claim every column: Int {
    entry_of(left, right, row, column) == sum_at(left.rows()[row], right.rows(), column)
  } by {
    unfold entry_of(left, right, row, column)
    zeros_add_nothing(left.rows()[row], right, left.column_count, column)
  }

  claim every column: Int {
    0 <= column < right.column_count or sum_at(left.rows()[row], right.rows(), column) == 0
  } by {
    prove every entries in right.rows() { value_at(entries, column) == 0 }
  }
}

// Whether a row of a mask, if there is one, has a column.
pub spec fn is_kept(wanted: [Entry]?, column: Int) -> Bool {
  wanted is not some(marks) or value_at(marks, column) != 0
}

pub spec fn kept_sum(scales: [Entry], rows: [[Entry]], wanted: [Entry]?, column: Int) -> Int {
  if is_kept(wanted, column) { sum_at(scales, rows, column) } else { 0 }
}

// What each way of summing a row has to give.
pub spec fn holds_sums(
  entries: [Entry],
  scales: [Entry],
  rows: [[Entry]],
  wanted: [Entry]?,
) -> Bool {
  sparse.is_tidy(entries) and every column: Int {
    value_at(entries, column) == kept_sum(scales, rows, wanted, column)
  }
}

// The same for sums that may not fit in an Int. Those outside the mask may have any value.
pub spec fn lists_sums(listed: [Sum], scales: [Entry], rows: [[Entry]], wanted: [Entry]?) -> Bool {
  sums.are_distinct(listed)
    and (every sum in listed {
      if is_kept(wanted, sum.column) { sum.value() == sum_at(scales, rows, sum.column) }
    })
    and every column: Int {
      kept_sum(scales, rows, wanted, column) == 0 or sums.has_column(listed, column)
    }
}

pub spec fn mask_row(mask: read Matrix?, row: Int) -> [Entry]? {
  if mask is some(marks) {
    if 0 <= row < marks.rows().size { some(marks.rows()[row]) } else { some([]) }
  } else {
    none
  }
}

pub spec fn is_summed(
  entries: [Entry],
  left: Matrix,
  rows: [[Entry]],
  mask: read Matrix?,
  row: Int,
) -> Bool {
  0 <= row < left.rows().size and holds_sums(entries, left.rows()[row], rows, mask_row(mask, row))
}

pub proof fn sums_make_the_row(
  entries: [Entry],
  left: Matrix,
  right: Matrix,
  choices: Choices,
  row: Int,
) {
  require is_summed(entries, left, right.rows(), choices.mask, row), not choices.needs_sifting()
  claim is_product_row(entries, left, right, choices, row) and row_fits(left, right, choices, row)

  sparse.values_are_stored(entries)
  sums_are_ordinary(left, right, row)
}
