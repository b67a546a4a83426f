import ../matrix/pages { Writer }
import ../support/model

test "a row's bound is the least of its terms, the width and the mask's row" {
  left = Matrix.from_rows(2, [[Entry(0, 1)], [Entry(0, 1), Entry(1, 1)], []])
  right = Matrix.from_rows(3, [[Entry(0, 1), Entry(1, 1)], [Entry(1, 1), Entry(2, 1)]])
  full = [Entry(0, 1), Entry(1, 1), Entry(2, 1)]
  mask = Matrix.from_rows(3, [full, [Entry(2, 1)], full])
  expect List.filled_by(3, row => row_bound(left, right, none, row)) == [2, 3, 0]
  expect List.filled_by(3, row => row_bound(left, right, mask, row)) == [2, 1, 0]
}

test "an exact row is summed by the method that's chosen for its own bound" {
  left = Matrix.from_rows(1, [[Entry(0, 1)]])
  right = Matrix.from_rows(900, [[Entry(4, 1), Entry(5, 1), Entry(70, 1)]])
  one = Matrix.from_rows(900, [[Entry(5, 1)]])
  mask: Matrix? = if each(false, true) { one } else { none }
  bound = if mask is none { 3 } else { 1 }
  method = each(Method.all)
  var sums = ExactSums(), writer = Writer(0, 1)
  listed = sums.write_row(
    left,
    right,
    mask,
    0,
    (b, w) => model.checked_choice((b, w), (bound, 900), method),
    :check,
    edit writer,
  )
  expect listed is none
  expect (sums.table != HashTable()) == (method == :hashed)
  expect (sums.array != DenseArray()) == (method == :dense)
}
