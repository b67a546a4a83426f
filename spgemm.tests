// What multiply returns. The choices are in product/choices.tests, and costs in
// product/costs.tests.
import random
import ./support/model { grid, outcome_of }

const largest = Int.max_value()

test "a small product is the one worked out by hand" {
  left = grid([[1, 0, 2], [0, 0, 0], [0, -3, 1]])
  right = grid([[0, 4], [5, 0], [6, -2]])
  product = multiply(left, right)
  expect product == grid([[12, 0], [0, 0], [-9, -2]])
  expect product.row(0) == [Entry(0, 12)]  // The 4 and the -4 cancel, and no zero is stored.
}

test "shapes that don't match are refused" {
  expect multiply(grid([[1, 2, 3]]), grid([[1], [2]])) fails :shape_mismatch(3, 2)
  expect multiply(grid([[1]]), grid([[1], [2]])) fails :shape_mismatch(1, 2)
}

test "a matrix may have no rows or no columns" {
  expect multiply(Matrix(0), Matrix(4)) == Matrix(4)
  expect multiply(grid([[], []]), Matrix(3)) == grid([[0, 0, 0], [0, 0, 0]])
  expect multiply(grid([[1, 2]]), grid([[], []])) == grid([[]])
}

test "the first entry that overflows is reported" {
  right = grid([[1, largest, largest], [1, 1, 1]])
  expect multiply(grid([[1, 0], [1, 1], [2, 0]]), right) fails :overflow(1, 1)
  expect "{ProductError.overflow(1, 2)}" == "the product overflows at row 1, column 2"
}

test "huge terms that cancel aren't an overflow, and leave nothing behind for the next row" {
  left = grid([[largest, 7, -largest], [0, 1, 0]])
  expect multiply(left, grid([[largest], [6], [largest]])) == grid([[42], [6]])
}

test "a product equals ordinary multiplication" (seed: Int) {
  var rng = random.new(seed)
  width = [0, 1, 5, 64, 65, 300, 5000, 1 << 40][rng.below(8)]
  factors = model.random_factors(edit rng, width)
  outcome = outcome_of(() => multiply(factors.left, factors.right, factors.mask))
  expect outcome == model.ordinary_product(factors.left, factors.right, factors.choices())
}

test "a product that's long enough to be read ahead equals ordinary multiplication" {
  set_time_limit(120s)
  var rng = random.new(7)
  inner = List.filled_by(16, k => k)
  columns = model.random_columns(edit rng, 4000, 90)
  left = model.random_matrix(edit rng, 12, 16, inner, :signs)
  right = model.random_matrix(edit rng, 16, 4000, columns, :small)
  mask: Matrix? = if each(false, true) {
    model.random_matrix(edit rng, 12, 4000, columns, :signs)
  } else {
    none
  }

  expect outcome_of(() => multiply(left, right, mask))
    == model.ordinary_product(left, right, Choices { mask })
}

test "matrices with the same entries are equal, however they were made" (seed: Int) {
  var rng = random.new(seed)
  height = rng.below(40)
  pushed = model.random_matrix(edit rng, height, 5, [4, 0, 2], :small)
  identity = Matrix.from_rows(height, List.filled_by(height, row => [Entry(row, 1)]))
  expect Matrix.from_rows(5, List.filled_by(height, row => pushed.row(row).reversed())) == pushed
  expect multiply(identity, pushed) == pushed
  expect multiply(identity, pushed, mask: pushed) == pushed
}
