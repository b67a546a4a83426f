import random
import ../matrix/pages { Writer }
import ../product/choices { Choices }
import ../support/model

test "a right row is looked up if it's long beside the mask's row, whatever its scale" {
  right = try Packed.of(Matrix.from_rows(10, [List.filled_by(10, column => Entry(column, 1)), []]))
  expect is_looked_up(Entry(0, 1), right, 20) and not is_looked_up(Entry(0, 1), right, 21)
  expect is_looked_up(Entry(1, 1), right, 8) and not is_looked_up(Entry(1, 1), right, 9)
  expect is_looked_up(Entry(0, 32_768), right, 1)
}

test "a mask keeps just its entries of the whole product, in long and short rows" (seed: Int) {
  var rng = random.new(seed)
  width = [40, 700][rng.below(2)]
  columns = List.filled_by(width, column => column)
  inner = List.filled_by(6, k => k)
  left = model.random_matrix(edit rng, 3, 6, inner, model.Values.all[rng.below(3)])
  right = model.random_matrix(edit rng, 6, width, columns, :signs)
  mask = model.random_matrix(edit rng, 3, width, columns, :signs)
  method = Method.all[rng.below(2)]
  whole = product.multiply(left, right, Choices {}, (_, _) => :dense, (_, _, _) => false)
  part = product.multiply(left, right, Choices { mask }, (_, _) => method, (_, _, _) => true)
  for row in 0..3 {
    expect part.row(row) == whole.row(row).filter(entry => mask.get(row, entry.column) != 0)
  }
}

test "a masked row is scanned by the method that's chosen for its own bound" {
  left = Matrix.from_rows(1, [[Entry(0, 1)], [Entry(0, 1)]])
  right = Matrix.from_rows(6400, [[Entry(3, 1)]])
  packed = try Packed.of(right)
  bounds = [20, 9]
  mask =
    Matrix.from_rows(6400, bounds.map(size => List.filled_by(size, column => Entry(column, 1))))
  method = each(Method.all)
  var sums = MaskedSums(left, packed, mask, RowRange { first_row: 0, end_row: 2 })
  var writer = Writer(0, 2)
  for row, bound in bounds {
    is_written = sums.try_write_row(
      proof_only(left),
      right,
      packed,
      mask,
      row,
      (b, w) => model.checked_choice((b, w), (bound, 100), method),
      edit writer,
    )
    expect is_written
  }

  expect (sums.table != HashTable()) == (method == :hashed)
  expect (sums.array != MaskedArray()) == (method == :dense)
}
