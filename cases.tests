// Cases from the owner that each go through several parts of the package, as a user calls it.
import ./spgemm { Entry, Matrix, multiply }

const huge = 1 << 62

fn message_of<E: Shown>(attempt: fn() fails E) -> Text {
  attempt() catch problem { return "{problem}" }
  "no failure"
}

fn full_row(width: Size, value: fn(Int) -> Int) -> List<Entry> {
  List.filled_by(width, column => Entry(column, value(column)))
}

test "a wrong shape is put in words, even if the limit is 0" {
  a = Matrix.from_rows(1, [[Entry(0, 1)], [Entry(0, 1)]])
  b = Matrix.from_rows(3, [[Entry(0, 7), Entry(1, 8), Entry(2, 9)]])
  expect message_of(() => { _ = multiply(a, b, mask: b, limit: 0) })
    == "the mask has to be 2 by 3, as the product is"
  expect message_of(() => { _ = multiply(b, a, limit: 0) })
    == "the left matrix's width is 3, but the right one's height is 2"
}

test "a refused row leaves its number for the next one" {
  var matrix = Matrix.from_rows(3, [[Entry(0, 1)], []])
  expect message_of(() => matrix.push_row([Entry(3, 0)]))
    == "row 2 has column 3, which is out of range"
  expect message_of(() => matrix.push_row([Entry(1, 4), Entry(1, 4)]))
    == "row 2 has column 1 more than once"
  matrix.push_row([Entry(2, 5)])
  expect matrix.row_count() == 3 and matrix.row(2) == [Entry(2, 5)]
}

test "the least Int fits, and only a floor above it leaves it out" {
  left = Matrix.from_rows(1, [[Entry(0, -huge)]])
  right = Matrix.from_rows(2, [[Entry(0, 2), Entry(1, -2)]])
  (mask, least) = (Matrix.from_rows(2, [[Entry(0, 1)]]), Int.min_value())
  expect multiply(left, right) fails :overflow(0, 1)
  expect multiply(left, right, mask).row(0) == [Entry(0, least)]
  expect multiply(left, right, mask, floor: least).row(0) == [Entry(0, least)]
  expect multiply(left, right, mask, floor: least + 1).row(0) == []
}

test "one matrix may be both factors, the mask and the exclusion" {
  matrix = Matrix.from_rows(2, [[Entry(0, huge), Entry(1, 1)], [Entry(0, 1)]])
  expect multiply(matrix, matrix) fails :overflow(0, 0)
  expect multiply(matrix, matrix, exclusion: matrix) == Matrix.from_rows(2, [[], [Entry(1, 1)]])
  expect multiply(matrix, matrix, mask: matrix, exclusion: matrix) == Matrix.from_rows(2, [[], []])
}

test "huge terms from long rows cancel under a mask, with or without a limit" {
  heavy = full_row(1000, _ => huge)
  right = Matrix.from_rows(1000, [heavy, heavy, full_row(1000, column => column + 1)])
  left = Matrix.from_rows(3, [[Entry(0, 4), Entry(1, -4), Entry(2, 1)], [Entry(2, -1)]])
  mask = Matrix.from_rows(1000, List.filled(2, [Entry(5, 1), Entry(999, 1)]))
  expect multiply(left, right, mask)
    == Matrix.from_rows(1000, [[Entry(5, 6), Entry(999, 1000)], [Entry(5, -6), Entry(999, -1000)]])
  expect multiply(left, right, mask, limit: 1)
    == Matrix.from_rows(1000, [[Entry(999, 1000)], [Entry(5, -6)]])
}
