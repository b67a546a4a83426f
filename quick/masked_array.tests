import ../matrix { Matrix }

test "wanted terms reach their own sums across the array's words, and leave no bit set" {
  right =
    try Packed.of(Matrix.from_rows(600, [List.filled_by(600, column => Entry(column, column))]))
  var array = MaskedArray(), sums: List<i32> = [1, 1, 1, 1, 1]
  array.prepare(600)
  array.add([0, 63, 64, 300, 599], [Entry(0, 2), Entry(0, -1)], right, edit sums)
  expect sums == [1, 64, 65, 301, 600]
  expect array.bits.all(word => word == 0)
}

test "a row clears only the words that it used" {
  right = try Packed.of(Matrix.from_rows(600, [[Entry(70, 3)]]))
  var array = MaskedArray(), sums: List<i32> = [0]
  array.prepare(600)
  mark = u64(1) << 63
  array.bits.fill(mark)
  array.ranks.fill(99)
  array.add([70], [Entry(0, 1)], right, edit sums)
  expect sums == [3]
  expect array.bits.count(word => word != mark) == 1 and array.ranks.count(rank => rank != 99) == 1
}
