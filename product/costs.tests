// The time and memory that a product may take. The programs in test/ and slow/ try larger ones.
import random
import tasks
import ../spgemm { Entry, Matrix, multiply }
import ../support/model { grid }

test "the widest matrix needs no more memory than a narrow one" {
  last = (1 << 56) - 1
  right = Matrix.from_rows(last + 1, [[Entry(last, 2)], [Entry(0, 3), Entry(last, 5)]])
  expect multiply(grid([[1, 1]]), right).row(0) == [Entry(0, 3), Entry(last, 7)]
}

// Returns the number of entries in a product that has enough terms to be packed.
fn spread_product_size(width: Size, is_masked: Bool) -> Size {
  spread = List.filled_by(32, at => Entry(at * (width / 32), 1))
  left = grid(List.filled(80, List.filled(4, 1)))
  right = Matrix.from_rows(width, List.filled(4, spread))
  mask: Matrix? = if is_masked { Matrix.from_rows(width, List.filled(80, spread)) } else { none }
  multiply(left, right, mask).entry_count()
}

test "width alone costs no memory, with or without a mask" {
  width = each(1 << 22, 1 << 28, 1 << 56)
  is_masked = each(false, true)
  limits = tasks.Limits { memory: 2 << 20 }
  expect tasks.isolated(limits, () => spread_product_size(width, is_masked)) == 80 * 32
}

// Returns the number of entries in a full row of numbers that are too large to pack.
fn full_row_size(width: Size) -> Size {
  right = Matrix.from_rows(width, [List.filled_by(width, column => Entry(column, 1 << 40))])
  multiply(grid([[1]]), right).entry_count()
}

test "a row that fills up doesn't pay for a hash table" {
  width = (1 << 14) + 1  // Its table would take 4 MB.
  expect tasks.isolated(tasks.Limits { memory: 3 << 20 }, () => full_row_size(width)) == width
}

test "a masked product costs about as much as the columns it wants, for any number of rows" (
  seed: Int,
) {
  var rng = random.new(seed)
  (width, hub_count, height) = (1 << 14, 1 + rng.below(2), 1 + rng.below(1 << rng.below(8)))
  value = [1, 1, 1 << 40][rng.below(3)]
  hub = List.filled_by(width, column => Entry(column, value))
  right = Matrix.from_rows(width, List.filled(hub_count, hub))
  left = grid(List.filled(height, List.filled(hub_count, 1)))
  wanted = List.filled_by(height, _ => model.random_columns(edit rng, width, rng.below(6)))
  sums = wanted.map(columns => columns.map(column => Entry(column, hub_count * value)))
  mask = Matrix.from_rows(width, sums)
  limit: Size? = if rng.below(2) == 0 { 10 } else { none }

  // A test counts this time in steps, so it never varies. It doesn't depend on the width.
  allowed = 2us * (10 + height + hub_count * mask.entry_count())
  limits = tasks.Limits { cpu: :total(allowed) }
  is_right = tasks.isolated(limits, () => multiply(left, right, mask, limit: limit)) == mask
  expect is_right
}
