test "a row's bound is the least of its terms, the width and the mask's row" {
  left = Matrix.from_rows(2, [[Entry(0, 1)], [Entry(0, 1), Entry(1, 1)], []])
  right = Matrix.from_rows(3, [[Entry(0, 1), Entry(1, 1)], [Entry(1, 1), Entry(2, 1)]])
  full = [Entry(0, 1), Entry(1, 1), Entry(2, 1)]
  mask = Matrix.from_rows(3, [full, [Entry(2, 1)], full])
  expect List.filled_by(3, row => row_bound(left, right, none, row)) == [2, 3, 0]
  expect List.filled_by(3, row => row_bound(left, right, mask, row)) == [2, 1, 0]
}
