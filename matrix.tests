test "a row is sorted, and its zeros are left out" {
  matrix = Matrix.from_rows(5, [[Entry(4, 7), Entry(2, 0), Entry(0, -1)], []])
  expect matrix.row_count() == 2 and matrix.column_count == 5 and matrix.entry_count() == 2
  expect matrix.row(0) == [Entry(0, -1), Entry(4, 7)]
  expect matrix.row(1).is_empty()
  expect matrix == Matrix.from_rows(5, [[Entry(0, -1), Entry(4, 7)], [Entry(1, 0)]])
}

test "entries are counted in any range of rows" {
  matrix =
    Matrix.from_rows(4, List.filled_by(20, row => List.filled_by(row % 4, it => Entry(it, 1))))
  for end in 1..=20 {
    for first in 0..end {
      expect matrix.entry_count_in(first, end)
        == List.filled_by(end - first, it => (first + it) % 4).sum()
    }
  }
}
