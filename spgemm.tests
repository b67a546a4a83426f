import random
import tasks
import ./support/model { grid, outcome_of }

const largest = Int.max_value()

test "a small product is the one worked out by hand" {
  left = grid([[1, 0, 2], [0, 0, 0], [0, -3, 1]])
  right = grid([[0, 4], [5, 0], [6, -2]])
  product = multiply(left, right)
  expect product == grid([[12, 0], [0, 0], [-9, -2]])
  expect product.row(0) == [Entry(0, 12)]  // The 4 and the -4 cancel, and no zero is stored.
}

test "shapes that don't match are refused" {
  expect multiply(grid([[1, 2, 3]]), grid([[1], [2]])) fails :shape_mismatch(3, 2)
  expect multiply(grid([[1]]), grid([[1], [2]])) fails :shape_mismatch(1, 2)
}

test "a matrix may have no rows or no columns" {
  expect multiply(Matrix(0), Matrix(4)) == Matrix(4)
  expect multiply(grid([[], []]), Matrix(3)) == grid([[0, 0, 0], [0, 0, 0]])
  expect multiply(grid([[1, 2]]), grid([[], []])) == grid([[]])
}

test "the first entry that overflows is reported" {
  right = grid([[1, largest, largest], [1, 1, 1]])
  expect multiply(grid([[1, 0], [1, 1], [2, 0]]), right) fails :overflow(1, 1)
  expect "{ProductError.overflow(1, 2)}" == "the product overflows at row 1, column 2"
}

test "huge terms that cancel aren't an overflow, and leave nothing behind for the next row" {
  left = grid([[largest, 7, -largest], [0, 1, 0]])
  expect multiply(left, grid([[largest], [6], [largest]])) == grid([[42], [6]])
}

test "the widest matrix needs no more memory than a narrow one" {
  last = (1 << 56) - 1
  right = Matrix.from_rows(last + 1, [[Entry(last, 2)], [Entry(0, 3), Entry(last, 5)]])
  expect multiply(grid([[1, 1]]), right).row(0) == [Entry(0, 3), Entry(last, 7)]
}

test "a mask keeps the entries that it marks, whatever its own values are" {
  left = grid([[1, 1], [2, 0], [1, 1]])
  right = grid([[1, 2, 0, 4], [1, -2, 0, 4]])
  mask = grid([[-9, 5, 5, 0], [0, 0, 0, 7], [0, 0, 0, 0]])
  expect multiply(left, right, mask) == grid([[2, 0, 0, 0], [0, 0, 0, 8], [0, 0, 0, 0]])
}

test "a mask of another shape is refused" {
  mask = each(grid([[1, 1]]), grid([[1, 1, 1], [1, 1, 1]]), Matrix(3))
  expect multiply(grid([[1]]), grid([[1, 2, 3]]), mask) fails :wrong_mask_shape(1, 3)
}

test "an entry that the mask leaves out can't overflow, or spoil the next row" {
  width = each(8, 1 << 30)
  right = Matrix.from_rows(width, [[Entry(0, largest), Entry(1, 3)]])

  // The mask's first row is either shorter or longer than the product's.
  first = List.filled_by(each(1, 5), i => Entry(1 + i, 1))
  mask = Matrix.from_rows(width, [first, [Entry(0, 1)]])
  expected = Matrix.from_rows(width, [[Entry(1, 6)], [Entry(0, largest)]])
  expect multiply(grid([[2], [1]]), right, mask) == expected
  expect multiply(grid([[2], [2]]), right, mask) fails :overflow(1, 0)
}

test "a product equals ordinary multiplication" (seed: Int) {
  var rng = random.new(seed)
  width = [0, 1, 5, 64, 65, 300, 5000, 1 << 40][rng.below(8)]
  factors = model.random_factors(edit rng, width)
  outcome = outcome_of(() => multiply(factors.left, factors.right, factors.mask))
  expect outcome == model.ordinary_product(factors.left, factors.right, factors.choices())
}

test "a product that's long enough to be read ahead equals ordinary multiplication" {
  set_time_limit(120s)
  var rng = random.new(7)
  inner = List.filled_by(16, k => k)
  columns = model.random_columns(edit rng, 4000, 90)
  left = model.random_matrix(edit rng, 12, 16, inner, :signs)
  right = model.random_matrix(edit rng, 16, 4000, columns, :small)
  mask: Matrix? = if each(false, true) {
    model.random_matrix(edit rng, 12, 4000, columns, :signs)
  } else {
    none
  }

  expect outcome_of(() => multiply(left, right, mask))
    == model.ordinary_product(left, right, Choices { mask })
}

test "the first entry that overflows is reported, whichever job finds it" {
  right = grid([List.filled(100, 2)])
  left = grid(List.filled_by(1000, row => [if row == 400 or row == 900 { largest } else { 1 }]))
  expect multiply(left, right) fails :overflow(400, 0)
}

// Returns the number of entries in a product that has enough terms to be packed.
fn spread_product_size(width: Size, is_masked: Bool) -> Size {
  spread = List.filled_by(32, at => Entry(at * (width / 32), 1))
  left = grid(List.filled(80, List.filled(4, 1)))
  right = Matrix.from_rows(width, List.filled(4, spread))
  mask: Matrix? = if is_masked { Matrix.from_rows(width, List.filled(80, spread)) } else { none }
  multiply(left, right, mask).entry_count()
}

test "width alone costs no memory, with or without a mask" {
  width = each(1 << 22, 1 << 28, 1 << 56)
  is_masked = each(false, true)
  limits = tasks.Limits { memory: 2 << 20 }
  expect tasks.isolated(limits, () => spread_product_size(width, is_masked)) == 80 * 32
}

// Returns the number of entries in a full row of numbers that are too large to pack.
fn full_row_size(width: Size) -> Size {
  right = Matrix.from_rows(width, [List.filled_by(width, column => Entry(column, 1 << 40))])
  multiply(grid([[1]]), right).entry_count()
}

test "a row that fills up doesn't pay for a hash table" {
  width = (1 << 14) + 1  // Its table would take 4 MB.
  expect tasks.isolated(tasks.Limits { memory: 3 << 20 }, () => full_row_size(width)) == width
}

test "matrices with the same entries are equal, however they were made" (seed: Int) {
  var rng = random.new(seed)
  height = rng.below(40)
  pushed = model.random_matrix(edit rng, height, 5, [4, 0, 2], :small)
  identity = Matrix.from_rows(height, List.filled_by(height, row => [Entry(row, 1)]))
  expect Matrix.from_rows(5, List.filled_by(height, row => pushed.row(row).reversed())) == pushed
  expect multiply(identity, pushed) == pushed
  expect multiply(identity, pushed, mask: pushed) == pushed
}

test "a product is stored alike if several jobs had to share one of its bands" {
  right = grid([List.filled(1000, 1)])
  first = each(2048, 2140, 2260)
  left = grid(List.filled_by(2400, row => [Int(first <= row < first + 140)]))
  var pushed = Matrix(1000)
  for row in 0..2400 { pushed.push_row(right.row(0)[..1000 * left.get(row, 0)]) }
  is_same = multiply(left, right) == pushed
  expect is_same
}

fn five_friends() -> Matrix {
  grid([[0, 1, 1, 0, 0], [1, 0, 1, 1, 0], [1, 1, 0, 1, 0], [0, 1, 1, 0, 1], [0, 0, 0, 1, 0]])
}

test "a graph that's its own exclusion gives the pairs that aren't yet linked" {
  friends = five_friends()
  expect multiply(friends, friends, exclusion: friends, no_diagonal: true)
    == grid([[0, 0, 0, 2, 0], [0, 0, 0, 0, 1], [0, 0, 0, 0, 1], [2, 0, 0, 0, 0], [0, 1, 1, 0, 0]])
}

test "an exclusion wins over a mask" {
  (mask, exclusion) = (grid([[1, 1, 0]]), grid([[0, -4, 0]]))
  expect multiply(grid([[1]]), grid([[7, 8, 9]]), mask, exclusion) == grid([[7, 0, 0]])
}

test "a product that isn't square has a diagonal too" {
  expect multiply(grid([[1], [1]]), grid([[7, 8, 9]]), no_diagonal: true)
    == grid([[0, 8, 9], [7, 0, 9]])
  expect multiply(grid([[1], [2], [3]]), grid([[7]]), no_diagonal: true) == grid([[0], [14], [21]])
}

test "an exclusion's shape is checked after the others, and before any overflow" {
  (left, right) = (grid([[each(1, largest)], [1]]), grid([[7, 8, 9]]))
  exclusion = each(grid([[0, 0], [0, 0]]), grid([[0, 0, 0]]))
  expect multiply(left, right, exclusion: exclusion) fails :wrong_exclusion_shape(2, 3)
  expect multiply(left, right, grid([[1, 1, 1]]), exclusion) fails :wrong_mask_shape(2, 3)
  expect multiply(left, left, grid([[1, 1, 1]]), exclusion) fails :shape_mismatch(1, 2)
  expect "{ProductError.wrong_exclusion_shape(2, 3)}"
    == "the exclusion has to be 2 by 3, as the product is"
}

test "an entry that's excluded or on the diagonal can't overflow, or spoil the next row" {
  width = each(3, 1 << 30)
  right = Matrix.from_rows(width, [[Entry(0, largest), Entry(1, 3), Entry(2, largest)]])
  exclusion = Matrix.from_rows(width, [[Entry(2, 1)], []])
  expect multiply(grid([[2], [1]]), right, exclusion: exclusion, no_diagonal: true)
    == Matrix.from_rows(width, [[Entry(1, 6)], [Entry(0, largest), Entry(2, largest)]])
  expect multiply(grid([[2], [1]]), right, exclusion: exclusion) fails :overflow(0, 0)
  expect multiply(grid([[2], [1]]), right, no_diagonal: true) fails :overflow(0, 2)
}

test "a floor keeps the entries that equal it" {
  friends = five_friends()
  expect multiply(friends, friends, exclusion: friends, no_diagonal: true, floor: 2)
    == grid([[0, 0, 0, 2, 0], [0, 0, 0, 0, 0], [0, 0, 0, 0, 0], [2, 0, 0, 0, 0], [0, 0, 0, 0, 0]])
  expect multiply(grid([[1]]), grid([[5, -2, 7, 5, 0, 5]]), floor: 5) == grid([[5, 0, 7, 5, 0, 5]])
}

test "a floor never lets through an entry that cancels" {
  (left, right) = (grid([[1, 1]]), grid([[4, -3, -1], [-4, 0, 0]]))
  expect multiply(left, right, floor: -3).row(0) == [Entry(1, -3), Entry(2, -1)]
  expect multiply(left, right, floor: 0).row(0) == []
}

test "a floor is compared with exact values" {
  (left, right, exclusion) = (grid([[1 << 62]]), grid([[2, 1, -3, 4]]), grid([[1, 0, 0, 1]]))
  expect multiply(left, right, exclusion: exclusion, floor: Int.min_value())
    == grid([[0, 1 << 62, 0, 0]])
  expect multiply(left, right, exclusion: exclusion) fails :overflow(0, 2)
  expect multiply(left, right, floor: largest) fails :overflow(0, 0)
}

test "a limit keeps each person's best new match" {
  friends = five_friends()
  expect multiply(friends, friends, exclusion: friends, no_diagonal: true, limit: 1)
    == grid([[0, 0, 0, 2, 0], [0, 0, 0, 0, 1], [0, 0, 0, 0, 1], [2, 0, 0, 0, 0], [0, 1, 0, 0, 0]])
}

test "a limit keeps the largest candidates, and of equal ones the lowest columns" {
  (one, right) = (grid([[1]]), grid([[5, -2, 7, 5, 0, 5]]))
  expect multiply(one, right, limit: 3) == grid([[5, 0, 7, 5, 0, 0]])
  expect multiply(one, right, limit: 0).row(0) == []
  expect multiply(one, right, limit: 1 << 56) == right

  (mask, exclusion) = (grid([[0, 1, 1, 0, 0, 1]]), grid([[0, 0, 1, 0, 0, 0]]))
  expect multiply(one, right, exclusion: exclusion, limit: 2) == grid([[5, 0, 0, 5, 0, 0]])
  expect multiply(one, right, mask, exclusion, limit: 2) == grid([[0, -2, 0, 0, 0, 5]])
}

test "an entry that cancels takes no place from a negative one" {
  expect multiply(grid([[1, 1]]), grid([[4, -3, -1], [-4, 0, 0]]), limit: 1) == grid([[0, 0, -1]])
}

test "entries that don't fit are ranked by their exact values, and overflow only if they're kept" {
  (left, right, exclusion) = (grid([[1 << 62]]), grid([[2, 1, -3, 4]]), grid([[1, 0, 0, 1]]))
  expect multiply(left, right, limit: 1) fails :overflow(0, 3)
  expect multiply(left, right, limit: 2) fails :overflow(0, 0)
  expect multiply(left, right, limit: 0).row(0) == []
  expect multiply(left, right, exclusion: exclusion, limit: 1) == grid([[0, 1 << 62, 0, 0]])
  expect multiply(left, right, exclusion: exclusion, limit: 2) fails :overflow(0, 2)
}

test "sums that pass 128 bits are still told apart by their last bit" {
  left = grid([List.filled(9, largest) + [1]])
  sign = each(1, -1)
  right = grid(List.filled(9, List.filled(3, sign * largest)) + [[0, 1, 1]])
  expect multiply(left, right, limit: 1) fails :overflow(0, 1)
}

test "the widest matrix can be sifted" {
  width = 1 << 56
  right = Matrix.from_rows(width, [[Entry(0, 4), Entry(1 << 55, 9), Entry(width - 1, 6)]])
  exclusion = Matrix.from_rows(width, [[Entry(1 << 55, 1)]])
  expect multiply(grid([[1]]), right, exclusion: exclusion, limit: 1).row(0)
    == [Entry(width - 1, 6)]
}

test "a new link changes the suggestions" {
  var friends = five_friends()
  friends.add_at(0, 3, 1)
  friends.add_at(3, 0, 1)
  expect multiply(friends, friends, exclusion: friends, no_diagonal: true, limit: 1)
    == grid([[0, 0, 0, 0, 1], [0, 0, 0, 0, 1], [0, 0, 0, 0, 1], [0, 0, 0, 0, 0], [1, 0, 0, 0, 0]])
}

test "a product can be changed and given more rows, and an earlier copy stays as it was" {
  var product = multiply(grid([[1], [2]]), grid([[7, 0, 9]]))
  earlier = product
  product.add_at(0, 1, 5)
  product.push_row([Entry(1, 3)])
  product.add_at(2, 1, 1)
  expect product == grid([[7, 5, 9], [14, 0, 18], [0, 4, 0]])
  expect earlier == grid([[7, 0, 9], [14, 0, 18]])
}

test "an entry that a change brings to zero no longer marks its position" {
  (one, right) = (grid([[1]]), grid([[7, 8, 9]]))
  var marks = grid([[2, 1, 0]])
  marks.add_at(0, 0, -2)
  marks.add_at(0, 2, -1)
  expect multiply(one, right, mask: marks) == grid([[0, 8, 9]])
  expect multiply(one, right, exclusion: marks) == grid([[7, 0, 0]])
}

test "a masked product costs about as much as the columns it wants, for any number of rows" (
  seed: Int,
) {
  var rng = random.new(seed)
  (width, hub_count, height) = (1 << 14, 1 + rng.below(2), 1 + rng.below(1 << rng.below(8)))
  value = [1, 1, 1 << 40][rng.below(3)]
  hub = List.filled_by(width, column => Entry(column, value))
  right = Matrix.from_rows(width, List.filled(hub_count, hub))
  left = grid(List.filled(height, List.filled(hub_count, 1)))
  wanted = List.filled_by(height, _ => model.random_columns(edit rng, width, rng.below(6)))
  sums = wanted.map(columns => columns.map(column => Entry(column, hub_count * value)))
  mask = Matrix.from_rows(width, sums)
  limit: Size? = if rng.below(2) == 0 { 10 } else { none }

  // A test counts this time in steps, so it never varies. It doesn't depend on the width.
  allowed = 2us * (10 + height + hub_count * mask.entry_count())
  limits = tasks.Limits { cpu: :total(allowed) }
  is_right = tasks.isolated(limits, () => multiply(left, right, mask, limit: limit)) == mask
  expect is_right
}
