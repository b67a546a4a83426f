import random
import ../matrix { Entry, InvalidChange, Matrix }
import ../spgemm { multiply }
import ../support/model { grid }

fn two_rows() -> Matrix { Matrix.from_rows(4, [[Entry(1, 5), Entry(3, 2)], []]) }

test "an amount is added to an entry that's stored" {
  var matrix = two_rows()
  matrix.add_at(0, 1, 4)
  expect matrix.row(0) == [Entry(1, 9), Entry(3, 2)]
  matrix.add_at(0, 1, -12)
  expect matrix.row(0) == [Entry(1, -3), Entry(3, 2)] and matrix.entry_count() == 2
}

test "adding where nothing is stored makes an entry" {
  var matrix = two_rows()
  matrix.add_at(0, 2, 7)
  matrix.add_at(0, 0, 1)
  matrix.add_at(1, 3, -6)
  expect matrix.row(0) == [Entry(0, 1), Entry(1, 5), Entry(2, 7), Entry(3, 2)]
  expect matrix.row(1) == [Entry(3, -6)] and matrix.entry_count() == 5
}

test "a change never stores a zero" {
  var matrix = two_rows()
  matrix.add_at(0, each(0..4), 0)
  expect matrix == two_rows()
  matrix.add_at(0, 1, -5)
  expect matrix == Matrix.from_rows(4, [[Entry(3, 2)], []]) and matrix.entry_count() == 1
}

test "a change outside the matrix is refused" {
  (row, column) = each((2, 0), (-1, 0), (0, 4), (0, -1), (Int.max_value(), Int.min_value()))
  var matrix = two_rows(), empty = Matrix(4)
  expect matrix.add_at(row, column, each(1, 0)) fails :position_out_of_range(row, column)
  expect matrix == two_rows()
  expect empty.add_at(0, 0, 1) fails :position_out_of_range(0, 0)
}

test "a change may reach either end of an Int, but not pass it" {
  (edge, step) = each((Int.max_value(), 1), (Int.min_value(), -1))
  var matrix = two_rows()
  matrix.add_at(1, 2, edge - step)
  matrix.add_at(1, 2, step)
  expect matrix.add_at(1, 2, each(step, edge)) fails :sum_overflows(1, 2)
  expect matrix == Matrix.from_rows(4, [[Entry(1, 5), Entry(3, 2)], [Entry(2, edge)]])
}

test "the largest entry can't be raised, and can still be lowered" {
  var matrix = Matrix.from_rows(2, [[Entry(1, Int.max_value())]])
  expect matrix.add_at(0, 1, 1) fails :sum_overflows(0, 1)
  expect matrix.row(0) == [Entry(1, Int.max_value())]
  matrix.add_at(0, 1, -1)
  expect matrix.row(0) == [Entry(1, Int.max_value() - 1)]
}

test "a refused change says where it was" {
  expect "{InvalidChange.position_out_of_range(2, -1)}" == "row 2, column -1 is outside the matrix"
  expect "{InvalidChange.sum_overflows(1, 2)}" == "the sum overflows at row 1, column 2"
}

test "the widest matrix can be changed" {
  width = 1 << 56
  var matrix = Matrix.from_rows(width, [[Entry(0, 4)]])
  matrix.add_at(0, width - 1, 6)
  matrix.add_at(0, 1 << 55, 9)
  expect matrix.row(0) == [Entry(0, 4), Entry(1 << 55, 9), Entry(width - 1, 6)]
}

test "a product can be changed and given more rows, and an earlier copy stays as it was" {
  var product = multiply(grid([[1], [2]]), grid([[7, 0, 9]]))
  earlier = product
  product.add_at(0, 1, 5)
  product.push_row([Entry(1, 3)])
  product.add_at(2, 1, 1)
  expect product == grid([[7, 5, 9], [14, 0, 18], [0, 4, 0]])
  expect earlier == grid([[7, 0, 9], [14, 0, 18]])
}

test "any mix of changes and new rows leaves the matrix that building it would give" (seed: Int) {
  var rng = random.new(seed)
  var rows: List<List<Int>> = List.filled_by(rng.below(20), _ => [rng.below(2), 0, -rng.below(2)])
  var matrix = grid(rows, width: 3)
  for _ in 0..40 {
    (row, column) = (rng.below(rows.size + 2) - 1, rng.below(5) - 1)
    amount = [1, 1, -1, -1, 0, Int.max_value(), Int.min_value()][rng.below(7)]
    if rng.below(8) == 0 {
      matrix.push_row([Entry(1, amount)])
      rows.push([0, amount, 0])
    } else if row == -1 or row == rows.size or column == -1 or column == 3 {
      expect matrix.add_at(row, column, amount) fails :position_out_of_range(row, column)
    } else if Int.of(i128(rows[row][column]) + amount) is some(sum) {
      matrix.add_at(row, column, amount)
      rows[row][column] = sum
    } else {
      expect matrix.add_at(row, column, amount) fails :sum_overflows(row, column)
    }

    expect matrix == grid(rows, width: 3)
  }
}
