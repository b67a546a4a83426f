import big { Integer }

const largest = Int.max_value()
const smallest = Int.min_value()

fn sum_of_products(pairs: [(Int, Int)]) -> Int? {
  var carries = Carries(), low = 0
  carries.grow_to(1)
  for (a, b) in pairs { carries.add_product(0, edit low, a, b) }
  if carries.fits(0) { low } else { none }
}

test "a sum may reach either end of an Int's range, but not pass it" {
  expect sum_of_products([(largest - 1, 1), (1, 1)]) == largest
  expect sum_of_products([(largest, 1), (1, 1)]) is none
  expect sum_of_products([(largest, -1), (-1, 1)]) == smallest
  expect sum_of_products([(smallest, 1), (-1, 1)]) is none
  expect sum_of_products([(smallest, -1)]) is none
}

test "a sum that would wrap to zero in 64 or 128 bits doesn't fit" {
  expect sum_of_products([(1 << 32, 1 << 32)]) is none
  expect sum_of_products(List.filled(4, (smallest, smallest))) is none
}

test "terms that cancel may pass 128 bits on the way" {
  up = List.filled(9, (largest, largest))
  down = List.filled(9, (-largest, largest))
  expect sum_of_products(up + [(6, 7)] + down) == 42
}

test "a sum agrees with big integers" (pairs: List<(Int, Int)>, cancels: Bool) {
  all = if cancels { pairs + pairs.map(((a, b)) => (a, ~b)) } else { pairs }
  var exact = Integer.from_int(0)
  for (a, b) in all { exact = exact.add(Integer.from_int(a).mul_int(b)) }
  expect sum_of_products(all) == exact.to_int()
}

test "clearing one slot's carries leaves the others alone" {
  var carries = Carries(), low = 0
  carries.grow_to(3)
  for slot in 0..3 { carries.add_product(slot, edit low, largest, largest) }
  carries.clear(1)
  carries.finish_row()
  expect carries.counts.map(count => count == 0) == [false, true, false]
}
