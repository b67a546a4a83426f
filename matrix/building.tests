import ../matrix { Entry, InvalidRow, Matrix }
import ../support/model

test "a column outside the matrix is refused" {
  column = each(-1, 3, Int.min_value(), Int.max_value())
  expect Matrix.from_rows(3, [[], [Entry(column, 1)]]) fails :column_out_of_range(1, column)
}

test "a repeated column is refused, even if one of its values is zero" {
  row = [Entry(2, 1), Entry(0, 1), Entry(2, each(0, 1))]
  expect Matrix.from_rows(3, [row]) fails :repeated_column(0, 2)
}

test "a refusal says where the fault is" {
  expect "{InvalidRow.column_out_of_range(1, 9)}" == "row 1 has column 9, which is out of range"
  expect "{InvalidRow.repeated_column(0, 2)}" == "row 0 has column 2 more than once"
}

test "a refused row leaves its number for the next one" {
  var matrix = Matrix.from_rows(3, [[Entry(0, 1)], []])
  expect model.message_of(() => matrix.push_row([Entry(3, 0)]))
    == "row 2 has column 3, which is out of range"
  expect model.message_of(() => matrix.push_row([Entry(1, 4), Entry(1, 4)]))
    == "row 2 has column 1 more than once"
  matrix.push_row([Entry(2, 5)])
  expect matrix.row_count() == 3 and matrix.row(2) == [Entry(2, 5)]
}

type NearColumn = Int where -1 <= it <= 8

test "a matrix holds just the valid rows that it was given" (rows: List<List<(NearColumn, i8)>>) {
  var matrix = Matrix(8), expected = List<[Int; 8]>()
  for row in rows {
    entries = row.map(((column, value)) => Entry(column, value))
    columns = Set.of(entries.map(entry => entry.column))
    if columns.size < row.size or columns.has(-1) or columns.has(8) {
      expect matrix.push_row(entries) fails _
      continue
    }

    matrix.push_row(entries)
    var values = [0; 8]
    for entry in entries { values[entry.column] = entry.value }
    expected.push(values)
  }

  claim matrix.is_compact()
  expect matrix.row_count() == expected.size
  for row, values in expected {
    for column, value in values { expect matrix.get(row, column) == value }
  }
}

test "a matrix that's built by several jobs equals one that's built a row at a time" {
  rows = List.filled_by(1000, row => {
    List.filled_by(row % 70, at => Entry((at * 37 + row) % 101, (at + row) % 5))
  })

  var pushed = Matrix(101)
  for row in rows { pushed.push_row(row) }
  built = Matrix.from_rows(101, rows)
  expect built == pushed and Set.of([built]).has(pushed)
  for row, entries in rows {
    expect built.row(row) == entries.filter(it => it.value != 0).sorted_by(it => it.column)
  }
}

test "the first bad row is reported, and in it a stray column before the lowest repeat" {
  good = List.filled_by(40, column => Entry(39 - column, 1))
  var rows = List.filled(1000, good)
  rows[900].push(Entry(-1, 1))
  rows[300].extend([Entry(30, 1), Entry(7, 0)])
  expect Matrix.from_rows(40, rows) fails :repeated_column(300, 7)
  rows[300].extend([Entry(41, 1), Entry(40, 1)])
  expect Matrix.from_rows(40, rows) fails :column_out_of_range(300, 41)
}
