import random
import ../spgemm
import ../support/model { Values }

test "a search finds each marked column's number, in a row of any length" (seed: Int) {
  var rng = random.new(seed)
  width = 1 + rng.below(1 << rng.below(10))
  matrix = model.random_matrix(edit rng, 1, width, List.filled_by(width, it => it), :extremes)
  marks =
    model.random_columns(edit rng, width, rng.below(searches_at_once + 1)).map(it => Entry(it, 1))
  values = values_in(matrix.row(0), marks)
  for k, mark in marks { expect values[k] == matrix.get(0, mark.column) }
}

test "a row is only searched if it uses a long row, and few short ones" {
  wanted = [Entry(0, 1), Entry(1, 1)]
  right = Matrix.from_rows(20, [17, 16, 1].map(size => List.filled_by(size, it => Entry(it, 1))))
  (long, middling, short) = (Entry(0, 1), Entry(1, 1), Entry(2, 1))
  expect suits([long], right, wanted) and not suits([middling], right, wanted)
  expect suits(List.filled(12, short) + List.filled(99, long), right, wanted)
  expect not suits(List.filled(13, short) + [long], right, wanted)
}

test "a masked product of long and short rows equals ordinary multiplication" (seed: Int) {
  var rng = random.new(seed)
  (width, inner) = (400, [2, 10][rng.below(2)])
  (left_values, right_values) = (Values.all[rng.below(4)], Values.all[rng.below(4)])
  right = Matrix.from_rows(width, List.filled_by(inner, row => {
    columns = model.random_columns(edit rng, width, if row == 0 { 3 * width } else { 9 })
    columns.map(column => Entry(column, model.random_value(edit rng, right_values)))
  }))

  factors = model.Factors {
    left: model.random_matrix(edit rng, 2, inner, List.filled_by(inner, k => k), left_values),
    right,
    mask: model.random_matrix(
      edit rng,
      2,
      width,
      model.random_columns(edit rng, width, 44),
      :signs,
    ),
    limit: if rng.below(2) == 0 { 3 } else { none },
  }

  outcome = model.outcome_of(() => {
    spgemm.multiply(factors.left, right, factors.mask, limit: factors.limit)
  })

  expect outcome == model.ordinary_product(factors.left, right, factors.choices())
}
