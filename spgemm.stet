// Multiplies sparse matrices of integers.

pub module

import ./matrix
import ./product
import ./product/choices { Choices }
import ./specs/ordinary

pub type Entry = matrix.Entry
pub type Matrix = matrix.Matrix
pub type InvalidRow = matrix.InvalidRow
pub type InvalidChange = matrix.InvalidChange
pub type ProductError = product.ProductError

// Returns left times right. These choices leave entries out, and any of them may be used together:
// - `mask`, a matrix of the product's shape, leaves out those at which it's zero.
// - `exclusion`, another such matrix, leaves out those at which it isn't zero.
// - `no_diagonal` leaves out those whose row and column have the same number.
// - `floor` leaves out those that are below it.
// - `limit` comes last, and keeps only that many of each row's nonzero entries: the largest,
//   counting their signs, and of equal ones those in the lowest columns.
//
// It fails if the shapes don't match, or with the first kept entry, in reading order, whose exact
// value doesn't fit in an Int.
pub fn multiply(
  left: Matrix,
  right: Matrix,
  mask: read Matrix? = none,
  exclusion: read Matrix? = none,
  no_diagonal: Bool = false,
  floor: Int? = none,
  limit: Size? = none,
) -> Matrix fails ProductError {
  spec asked = Choices { mask, exclusion, no_diagonal, floor, limit }

  claim if succeeds { result.row_count() == left.row_count() }
  claim if succeeds { result.column_count == right.column_count }

  // Each wanted entry is what ordinary multiplication gives, and the others are 0.
  claim if succeeds {
    every row in 0..left.row_count() {
      every column in 0..right.column_count {
        result.at(row, column) == ordinary.wanted_entry(left, right, asked, row, column)
      }
    }
  }

  // Nobody gets more entries than they asked for, or loses a match to make room for a worse one.
  claim if succeeds {
    every row, entries in result.rows() { ordinary.is_fair_row(entries, left, right, asked, row) }
  }

  // Each row is sorted, with no repeated column and no stored zero, as in every Matrix.
  claim if succeeds { result.is_compact() }

  // There's a product exactly when the shapes match and every wanted entry fits in an Int.
  claim succeeds
    == (ordinary.shapes_match(left, right, asked)
      and every row in 0..left.row_count() { ordinary.row_fits(left, right, asked, row) })

  // Otherwise the failure gives the shapes, or the first entry that doesn't fit.
  claim if fails problem {
    if ordinary.shapes_match(left, right, asked) {
      product.is_first_overflow(problem, left, right, asked, 0)
    } else {
      problem == product.shape_error(left, right, asked)
    }
  }

  chosen = Choices { mask, exclusion, no_diagonal, floor, limit }
  product.multiply(left, right, chosen, product.method_for, product.is_worth_packing)
    .with_known_shape(left.row_count(), right.column_count)
}
