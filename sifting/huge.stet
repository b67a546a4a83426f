// Does the sieve's job for a row whose sums may not fit in 64 bits. Such rows are rare, so this
// takes one sum at a time.
import ../exact/sums { Sum, are_distinct }
import ../matrix { Entry, Matrix }
import ../product { ProductError }
import ../product/choices { Choices }
import ../specs/best_entries
import ../specs/ordinary
import ../specs/sparse

// Returns the entries that a row keeps, given its sums in any order.
pub fn sift(
  take listed: List<Sum>,
  choices: Choices,
  row: Size,
  left: ProofOnly<Matrix>,
  right: ProofOnly<Matrix>,
) -> List<Entry> fails ProductError {
  proved require row < left.rows().size
    and ordinary.lists_sums(
      listed,
      left.rows()[row],
      right.rows(),
      ordinary.mask_row(choices.mask, row),
    )
  claim if succeeds {
    ordinary.is_product_row(result, left, right, choices, row)
      and ordinary.row_fits(left, right, choices, row)
  }

  claim if fails problem {
    problem is :overflow(at, column)
      and at == row
      and ordinary.is_first_overflow(left, right, choices, row, column)
  }

  spec all = listed
  var kept = best_of(listed, choices, row)
  kept.sort_by(sum => sum.column)
  prove best_entries.are_best_sums(kept, all, choices, row)
  proof best_entries.best_sums_are_wanted(kept, all, left, right, choices, row)
  if kept.first_where(sum => sum.carries != 0) is some(sum) { fail :overflow(row, sum.column) }
  entries = kept.map(sum => Entry(sum.column, sum.low))
  prove sparse.is_compact(entries, right.column_count)
  proof sparse.values_are_stored(entries)
  entries
}

fn best_of(take listed: List<Sum>, choices: Choices, row: Size) -> List<Sum> {
  proved require are_distinct(listed)
  claim best_entries.are_best_sums(result, old listed, choices, row)

  var kept = listed
  kept.retain(sum => is_candidate(sum, choices, row))
  prove are_distinct(kept)
  if choices.limit is some(limit) and kept.size > limit {
    kept.sort_with(beats)
    prove are_distinct(kept)
    kept.truncate(limit)
  }

  kept
}

fn is_candidate(sum: Sum, choices: Choices, row: Size) -> Bool {
  claim result == ordinary.is_candidate(sum.value(), choices, row, sum.column)

  (sum.low != 0 or sum.carries != 0)
    and (choices.floor is not some(floor) or (sum.carries, sum.low) >= (0, floor))
    and not (choices.no_diagonal and sum.column == row)
    and (choices.mask is not some(wanted) or wanted.get(row, sum.column) != 0)
    and (choices.exclusion is not some(excluded) or excluded.get(row, sum.column) == 0)
}

fn beats(sum: Sum, other: Sum) -> Bool {
  claim result == ordinary.beats(sum.value(), sum.column, other.value(), other.column)

  (sum.carries, sum.low, other.column) > (other.carries, other.low, sum.column)
}
