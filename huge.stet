// Does the sieve's job for a row whose sums may not fit in 64 bits. Such rows are rare, so this
// takes one sum at a time.
import ./choices { Choices }
import ./matrix { Entry }
import ./product { ProductError }
import ./sums { Sum }

// Returns the entries that a row keeps, given its sums in any order.
pub fn sift(sums: [Sum], choices: Choices, row: Size) -> List<Entry> fails ProductError {
  var kept = sums.filter(sum => is_candidate(sum, choices, row))
  if choices.limit is some(limit) and kept.size > limit {
    kept.sort_with(beats)
    kept.truncate(limit)
  }

  kept.sort_by(sum => sum.column)
  if kept.first_where(sum => sum.carries != 0) is some(sum) { fail :overflow(row, sum.column) }
  kept.map(sum => Entry(sum.column, sum.low))
}

fn is_candidate(sum: Sum, choices: Choices, row: Size) -> Bool {
  (sum.low != 0 or sum.carries != 0)
    and (choices.floor is not some(floor) or (sum.carries, sum.low) >= (0, floor))
    and not (choices.no_diagonal and sum.column == row)
    and (choices.mask is not some(wanted) or wanted.get(row, sum.column) != 0)
    and (choices.exclusion is not some(excluded) or excluded.get(row, sum.column) == 0)
}

fn beats(sum: Sum, other: Sum) -> Bool {
  (sum.carries, sum.low, other.column) > (other.carries, other.low, sum.column)
}
