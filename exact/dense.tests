test "sums come out in order across the bitmap's words, without those that cancel" {
  var array = DenseArray()
  array.prepare(129)
  array.add(2, [Entry(64, 1), Entry(70, 3), Entry(128, 1)])
  array.add(-3, [Entry(0, 1), Entry(63, 1), Entry(70, 2)])
  expect accumulator.drained(edit array)
    == [Entry(0, -3), Entry(63, -3), Entry(64, 2), Entry(128, 2)]
  var fresh = DenseArray()
  fresh.prepare(129)
  expect array == fresh
}

test "a row clears only the slots that it used" {
  var array = DenseArray()
  array.prepare(200)
  array.sums.fill(99)
  array.add(1, [Entry(7, 1)])
  _ = accumulator.drained(edit array)
  expect array.sums.count(sum => sum != 99) == 1
}

test "a masked row clears only the slots that it used" {
  var array = DenseArray()
  array.prepare(200)
  array.sums.fill(99)
  array.admit([Entry(7, 1), Entry(150, 1)])
  array.add_admitted(1, [Entry(7, 1), Entry(8, 1)])
  array.clear()
  expect array.sums.count(sum => sum != 99) == 2
}
