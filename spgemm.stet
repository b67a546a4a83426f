// Multiplies sparse matrices of integers.

pub module

import ./matrix
import ./product

pub type Entry = matrix.Entry
pub type Matrix = matrix.Matrix
pub type InvalidRow = matrix.InvalidRow
pub type ProductError = product.ProductError

// Returns left times right. With a mask, it has entries only where the mask has them.
//
// It fails if the shapes don't match, or with the first wanted entry, in reading order, whose exact
// value doesn't fit in an Int.
pub fn multiply(left: Matrix, right: Matrix, mask: read Matrix? = none) -> Matrix
    fails ProductError {
  tested claim if succeeds { result.is_compact() }

  product.multiply(left, right, mask, product.method_for, product.is_worth_packing)
}
