// What each of multiply's choices keeps, alone and with the others.
import ../matrix { Entry }
import ../spgemm { ProductError, multiply }
import ../support/model { grid }

const largest = Int.max_value()

fn five_friends() -> Matrix {
  grid([[0, 1, 1, 0, 0], [1, 0, 1, 1, 0], [1, 1, 0, 1, 0], [0, 1, 1, 0, 1], [0, 0, 0, 1, 0]])
}

test "a mask keeps the entries that it marks, whatever its own values are" {
  left = grid([[1, 1], [2, 0], [1, 1]])
  right = grid([[1, 2, 0, 4], [1, -2, 0, 4]])
  mask = grid([[-9, 5, 5, 0], [0, 0, 0, 7], [0, 0, 0, 0]])
  expect multiply(left, right, mask) == grid([[2, 0, 0, 0], [0, 0, 0, 8], [0, 0, 0, 0]])
}

test "a mask of another shape is refused" {
  mask = each(grid([[1, 1]]), grid([[1, 1, 1], [1, 1, 1]]), Matrix(3))
  expect multiply(grid([[1]]), grid([[1, 2, 3]]), mask) fails :wrong_mask_shape(1, 3)
}

test "an entry that the mask leaves out can't overflow, or spoil the next row" {
  width = each(8, 1 << 30)
  right = Matrix.from_rows(width, [[Entry(0, largest), Entry(1, 3)]])

  // The mask's first row is either shorter or longer than the product's.
  first = List.filled_by(each(1, 5), i => Entry(1 + i, 1))
  mask = Matrix.from_rows(width, [first, [Entry(0, 1)]])
  expected = Matrix.from_rows(width, [[Entry(1, 6)], [Entry(0, largest)]])
  expect multiply(grid([[2], [1]]), right, mask) == expected
  expect multiply(grid([[2], [2]]), right, mask) fails :overflow(1, 0)
}

test "huge terms from long rows cancel under a mask, with or without a limit" {
  heavy = List.filled_by(1000, column => Entry(column, 1 << 62))
  rising = List.filled_by(1000, column => Entry(column, column + 1))
  right = Matrix.from_rows(1000, [heavy, heavy, rising])
  left = Matrix.from_rows(3, [[Entry(0, 4), Entry(1, -4), Entry(2, 1)], [Entry(2, -1)]])
  mask = Matrix.from_rows(1000, List.filled(2, [Entry(5, 1), Entry(999, 1)]))
  expect multiply(left, right, mask)
    == Matrix.from_rows(1000, [[Entry(5, 6), Entry(999, 1000)], [Entry(5, -6), Entry(999, -1000)]])
  expect multiply(left, right, mask, limit: 1)
    == Matrix.from_rows(1000, [[Entry(999, 1000)], [Entry(5, -6)]])
}

test "a graph that's its own exclusion gives the pairs that aren't yet linked" {
  friends = five_friends()
  expect multiply(friends, friends, exclusion: friends, no_diagonal: true)
    == grid([[0, 0, 0, 2, 0], [0, 0, 0, 0, 1], [0, 0, 0, 0, 1], [2, 0, 0, 0, 0], [0, 1, 1, 0, 0]])
}

test "an exclusion wins over a mask" {
  (mask, exclusion) = (grid([[1, 1, 0]]), grid([[0, -4, 0]]))
  expect multiply(grid([[1]]), grid([[7, 8, 9]]), mask, exclusion) == grid([[7, 0, 0]])
}

test "one matrix may be both factors, the mask and the exclusion" {
  matrix = Matrix.from_rows(2, [[Entry(0, 1 << 62), Entry(1, 1)], [Entry(0, 1)]])
  expect multiply(matrix, matrix) fails :overflow(0, 0)
  expect multiply(matrix, matrix, exclusion: matrix) == Matrix.from_rows(2, [[], [Entry(1, 1)]])
  expect multiply(matrix, matrix, mask: matrix, exclusion: matrix) == Matrix.from_rows(2, [[], []])
}

test "a product that isn't square has a diagonal too" {
  expect multiply(grid([[1], [1]]), grid([[7, 8, 9]]), no_diagonal: true)
    == grid([[0, 8, 9], [7, 0, 9]])
  expect multiply(grid([[1], [2], [3]]), grid([[7]]), no_diagonal: true) == grid([[0], [14], [21]])
}

test "an exclusion's shape is checked after the others, and before any overflow" {
  (left, right) = (grid([[each(1, largest)], [1]]), grid([[7, 8, 9]]))
  exclusion = each(grid([[0, 0], [0, 0]]), grid([[0, 0, 0]]))
  expect multiply(left, right, exclusion: exclusion) fails :wrong_exclusion_shape(2, 3)
  expect multiply(left, right, grid([[1, 1, 1]]), exclusion) fails :wrong_mask_shape(2, 3)
  expect multiply(left, left, grid([[1, 1, 1]]), exclusion) fails :shape_mismatch(1, 2)
  expect "{ProductError.wrong_exclusion_shape(2, 3)}"
    == "the exclusion has to be 2 by 3, as the product is"
}

test "a wrong shape is put in words, even if the limit is 0" {
  a = Matrix.from_rows(1, [[Entry(0, 1)], [Entry(0, 1)]])
  b = Matrix.from_rows(3, [[Entry(0, 7), Entry(1, 8), Entry(2, 9)]])
  expect model.message_of(() => { _ = multiply(a, b, mask: b, limit: 0) })
    == "the mask has to be 2 by 3, as the product is"
  expect model.message_of(() => { _ = multiply(b, a, limit: 0) })
    == "the left matrix's width is 3, but the right one's height is 2"
}

test "an entry that's excluded or on the diagonal can't overflow, or spoil the next row" {
  width = each(3, 1 << 30)
  right = Matrix.from_rows(width, [[Entry(0, largest), Entry(1, 3), Entry(2, largest)]])
  exclusion = Matrix.from_rows(width, [[Entry(2, 1)], []])
  expect multiply(grid([[2], [1]]), right, exclusion: exclusion, no_diagonal: true)
    == Matrix.from_rows(width, [[Entry(1, 6)], [Entry(0, largest), Entry(2, largest)]])
  expect multiply(grid([[2], [1]]), right, exclusion: exclusion) fails :overflow(0, 0)
  expect multiply(grid([[2], [1]]), right, no_diagonal: true) fails :overflow(0, 2)
}

test "a floor keeps the entries that equal it" {
  friends = five_friends()
  expect multiply(friends, friends, exclusion: friends, no_diagonal: true, floor: 2)
    == grid([[0, 0, 0, 2, 0], [0, 0, 0, 0, 0], [0, 0, 0, 0, 0], [2, 0, 0, 0, 0], [0, 0, 0, 0, 0]])
  expect multiply(grid([[1]]), grid([[5, -2, 7, 5, 0, 5]]), floor: 5) == grid([[5, 0, 7, 5, 0, 5]])
}

test "a floor never lets through an entry that cancels" {
  (left, right) = (grid([[1, 1]]), grid([[4, -3, -1], [-4, 0, 0]]))
  expect multiply(left, right, floor: -3).row(0) == [Entry(1, -3), Entry(2, -1)]
  expect multiply(left, right, floor: 0).row(0) == []
}

test "a floor is compared with exact values" {
  (left, right, exclusion) = (grid([[1 << 62]]), grid([[2, 1, -3, 4]]), grid([[1, 0, 0, 1]]))
  expect multiply(left, right, exclusion: exclusion, floor: Int.min_value())
    == grid([[0, 1 << 62, 0, 0]])
  expect multiply(left, right, exclusion: exclusion) fails :overflow(0, 2)
  expect multiply(left, right, floor: largest) fails :overflow(0, 0)
}

test "the least Int fits, and only a floor above it leaves it out" {
  left = Matrix.from_rows(1, [[Entry(0, -(1 << 62))]])
  right = Matrix.from_rows(2, [[Entry(0, 2), Entry(1, -2)]])
  (mask, least) = (Matrix.from_rows(2, [[Entry(0, 1)]]), Int.min_value())
  expect multiply(left, right) fails :overflow(0, 1)
  expect multiply(left, right, mask).row(0) == [Entry(0, least)]
  expect multiply(left, right, mask, floor: least).row(0) == [Entry(0, least)]
  expect multiply(left, right, mask, floor: least + 1).row(0) == []
}

test "a limit keeps each person's best new match" {
  friends = five_friends()
  expect multiply(friends, friends, exclusion: friends, no_diagonal: true, limit: 1)
    == grid([[0, 0, 0, 2, 0], [0, 0, 0, 0, 1], [0, 0, 0, 0, 1], [2, 0, 0, 0, 0], [0, 1, 0, 0, 0]])
}

test "a limit keeps the largest candidates, and of equal ones the lowest columns" {
  (one, right) = (grid([[1]]), grid([[5, -2, 7, 5, 0, 5]]))
  expect multiply(one, right, limit: 3) == grid([[5, 0, 7, 5, 0, 0]])
  expect multiply(one, right, limit: 0).row(0) == []
  expect multiply(one, right, limit: 1 << 56) == right

  (mask, exclusion) = (grid([[0, 1, 1, 0, 0, 1]]), grid([[0, 0, 1, 0, 0, 0]]))
  expect multiply(one, right, exclusion: exclusion, limit: 2) == grid([[5, 0, 0, 5, 0, 0]])
  expect multiply(one, right, mask, exclusion, limit: 2) == grid([[0, -2, 0, 0, 0, 5]])
}

test "an entry that cancels takes no place from a negative one" {
  expect multiply(grid([[1, 1]]), grid([[4, -3, -1], [-4, 0, 0]]), limit: 1) == grid([[0, 0, -1]])
}

test "entries that don't fit are ranked by their exact values, and overflow only if they're kept" {
  (left, right, exclusion) = (grid([[1 << 62]]), grid([[2, 1, -3, 4]]), grid([[1, 0, 0, 1]]))
  expect multiply(left, right, limit: 1) fails :overflow(0, 3)
  expect multiply(left, right, limit: 2) fails :overflow(0, 0)
  expect multiply(left, right, limit: 0).row(0) == []
  expect multiply(left, right, exclusion: exclusion, limit: 1) == grid([[0, 1 << 62, 0, 0]])
  expect multiply(left, right, exclusion: exclusion, limit: 2) fails :overflow(0, 2)
}

test "sums that pass 128 bits are still told apart by their last bit" {
  left = grid([List.filled(9, largest) + [1]])
  sign = each(1, -1)
  right = grid(List.filled(9, List.filled(3, sign * largest)) + [[0, 1, 1]])
  expect multiply(left, right, limit: 1) fails :overflow(0, 1)
}

test "the widest matrix can be sifted" {
  width = 1 << 56
  right = Matrix.from_rows(width, [[Entry(0, 4), Entry(1 << 55, 9), Entry(width - 1, 6)]])
  exclusion = Matrix.from_rows(width, [[Entry(1 << 55, 1)]])
  expect multiply(grid([[1]]), right, exclusion: exclusion, limit: 1).row(0)
    == [Entry(width - 1, 6)]
}

test "a new link changes the suggestions" {
  var friends = five_friends()
  friends.add_at(0, 3, 1)
  friends.add_at(3, 0, 1)
  expect multiply(friends, friends, exclusion: friends, no_diagonal: true, limit: 1)
    == grid([[0, 0, 0, 0, 1], [0, 0, 0, 0, 1], [0, 0, 0, 0, 1], [0, 0, 0, 0, 0], [1, 0, 0, 0, 0]])
}

test "an entry that a change brings to zero no longer marks its position" {
  (one, right) = (grid([[1]]), grid([[7, 8, 9]]))
  var marks = grid([[2, 1, 0]])
  marks.add_at(0, 0, -2)
  marks.add_at(0, 2, -1)
  expect multiply(one, right, mask: marks) == grid([[0, 8, 9]])
  expect multiply(one, right, exclusion: marks) == grid([[7, 0, 0]])
}
