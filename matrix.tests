import random
import ./support/model

test "a row is sorted, and its zeros are left out" {
  matrix = Matrix.from_rows(5, [[Entry(4, 7), Entry(2, 0), Entry(0, -1)], []])
  expect matrix.row_count() == 2 and matrix.column_count == 5 and matrix.entry_count() == 2
  expect matrix.row(0) == [Entry(0, -1), Entry(4, 7)]
  expect matrix.row(1).is_empty()
  expect matrix == Matrix.from_rows(5, [[Entry(0, -1), Entry(4, 7)], [Entry(1, 0)]])
}

test "a column outside the matrix is refused" {
  column = each(-1, 3, Int.min_value(), Int.max_value())
  expect Matrix.from_rows(3, [[], [Entry(column, 1)]]) fails :column_out_of_range(1, column)
}

test "a repeated column is refused, even if one of its values is zero" {
  row = [Entry(2, 1), Entry(0, 1), Entry(2, each(0, 1))]
  expect Matrix.from_rows(3, [row]) fails :repeated_column(0, 2)
}

test "a refusal says where the fault is" {
  expect "{InvalidRow.column_out_of_range(1, 9)}" == "row 1 has column 9, which is out of range"
  expect "{InvalidRow.repeated_column(0, 2)}" == "row 0 has column 2 more than once"
}

type NearColumn = Int where -1 <= it <= 8

test "a matrix holds just the valid rows that it was given" (rows: List<List<(NearColumn, i8)>>) {
  var matrix = Matrix(8), expected = List<[Int; 8]>()
  for row in rows {
    entries = row.map(((column, value)) => Entry(column, value))
    columns = Set.of(entries.map(entry => entry.column))
    if columns.size < row.size or columns.has(-1) or columns.has(8) {
      expect matrix.push_row(entries) fails _
      continue
    }

    matrix.push_row(entries)
    var values = [0; 8]
    for entry in entries { values[entry.column] = entry.value }
    expected.push(values)
  }

  claim matrix.is_compact()
  expect matrix.row_count() == expected.size
  for row, values in expected {
    for column, value in values { expect matrix.get(row, column) == value }
  }
}

test "a matrix that's built by several jobs equals one that's built a row at a time" {
  rows = List.filled_by(1000, row => {
    List.filled_by(row % 70, at => Entry((at * 37 + row) % 101, (at + row) % 5))
  })

  var pushed = Matrix(101)
  for row in rows { pushed.push_row(row) }
  built = Matrix.from_rows(101, rows)
  expect built == pushed and Set.of([built]).has(pushed)
  for row, entries in rows {
    expect built.row(row) == entries.filter(it => it.value != 0).sorted_by(it => it.column)
  }
}

test "entries are counted in any range of rows" {
  matrix =
    Matrix.from_rows(4, List.filled_by(20, row => List.filled_by(row % 4, it => Entry(it, 1))))
  for end in 1..=20 {
    for first in 0..end {
      expect matrix.entry_count_in(first, end)
        == List.filled_by(end - first, it => (first + it) % 4).sum()
    }
  }
}

test "the first bad row is reported, and in it a stray column before the lowest repeat" {
  good = List.filled_by(40, column => Entry(39 - column, 1))
  var rows = List.filled(1000, good)
  rows[900].push(Entry(-1, 1))
  rows[300].extend([Entry(30, 1), Entry(7, 0)])
  expect Matrix.from_rows(40, rows) fails :repeated_column(300, 7)
  rows[300].extend([Entry(41, 1), Entry(40, 1)])
  expect Matrix.from_rows(40, rows) fails :column_out_of_range(300, 41)
}

fn two_rows() -> Matrix { Matrix.from_rows(4, [[Entry(1, 5), Entry(3, 2)], []]) }

test "an amount is added to an entry that's stored" {
  var matrix = two_rows()
  matrix.add_at(0, 1, 4)
  expect matrix.row(0) == [Entry(1, 9), Entry(3, 2)]
  matrix.add_at(0, 1, -12)
  expect matrix.row(0) == [Entry(1, -3), Entry(3, 2)] and matrix.entry_count() == 2
}

test "adding where nothing is stored makes an entry" {
  var matrix = two_rows()
  matrix.add_at(0, 2, 7)
  matrix.add_at(0, 0, 1)
  matrix.add_at(1, 3, -6)
  expect matrix.row(0) == [Entry(0, 1), Entry(1, 5), Entry(2, 7), Entry(3, 2)]
  expect matrix.row(1) == [Entry(3, -6)] and matrix.entry_count() == 5
}

test "a change never stores a zero" {
  var matrix = two_rows()
  matrix.add_at(0, each(0..4), 0)
  expect matrix == two_rows()
  matrix.add_at(0, 1, -5)
  expect matrix == Matrix.from_rows(4, [[Entry(3, 2)], []]) and matrix.entry_count() == 1
}

test "a change outside the matrix is refused" {
  (row, column) = each((2, 0), (-1, 0), (0, 4), (0, -1), (Int.max_value(), Int.min_value()))
  var matrix = two_rows(), empty = Matrix(4)
  expect matrix.add_at(row, column, each(1, 0)) fails :position_out_of_range(row, column)
  expect matrix == two_rows()
  expect empty.add_at(0, 0, 1) fails :position_out_of_range(0, 0)
}

test "a change may reach either end of an Int, but not pass it" {
  (edge, step) = each((Int.max_value(), 1), (Int.min_value(), -1))
  var matrix = two_rows()
  matrix.add_at(1, 2, edge - step)
  matrix.add_at(1, 2, step)
  expect matrix.add_at(1, 2, each(step, edge)) fails :sum_overflows(1, 2)
  expect matrix == Matrix.from_rows(4, [[Entry(1, 5), Entry(3, 2)], [Entry(2, edge)]])
}

test "the largest entry can't be raised, and can still be lowered" {
  var matrix = Matrix.from_rows(2, [[Entry(1, Int.max_value())]])
  expect matrix.add_at(0, 1, 1) fails :sum_overflows(0, 1)
  expect matrix.row(0) == [Entry(1, Int.max_value())]
  matrix.add_at(0, 1, -1)
  expect matrix.row(0) == [Entry(1, Int.max_value() - 1)]
}

test "a refused change says where it was" {
  expect "{InvalidChange.position_out_of_range(2, -1)}" == "row 2, column -1 is outside the matrix"
  expect "{InvalidChange.sum_overflows(1, 2)}" == "the sum overflows at row 1, column 2"
}

test "the widest matrix can be changed" {
  width = 1 << 56
  var matrix = Matrix.from_rows(width, [[Entry(0, 4)]])
  matrix.add_at(0, width - 1, 6)
  matrix.add_at(0, 1 << 55, 9)
  expect matrix.row(0) == [Entry(0, 4), Entry(1 << 55, 9), Entry(width - 1, 6)]
}

test "any mix of changes and new rows leaves the matrix that building it would give" (seed: Int) {
  var rng = random.new(seed)
  var grid: List<List<Int>> = List.filled_by(rng.below(20), _ => [rng.below(2), 0, -rng.below(2)])
  var matrix = model.grid(grid, width: 3)
  for _ in 0..40 {
    (row, column) = (rng.below(grid.size + 2) - 1, rng.below(5) - 1)
    amount = [1, 1, -1, -1, 0, Int.max_value(), Int.min_value()][rng.below(7)]
    if rng.below(8) == 0 {
      matrix.push_row([Entry(1, amount)])
      grid.push([0, amount, 0])
    } else if row == -1 or row == grid.size or column == -1 or column == 3 {
      expect matrix.add_at(row, column, amount) fails :position_out_of_range(row, column)
    } else if Int.of(i128(grid[row][column]) + amount) is some(sum) {
      matrix.add_at(row, column, amount)
      grid[row][column] = sum
    } else {
      expect matrix.add_at(row, column, amount) fails :sum_overflows(row, column)
    }

    expect matrix == model.grid(grid, width: 3)
  }
}
