import ../matrix { Matrix }

test "lookups clear only the columns of the rows that they used" {
  right = try Packed.of(Matrix.from_rows(50, [[Entry(3, 5), Entry(40, 1)], [Entry(9, 1)]]))
  var pending = Lookups(2)
  pending.announce(0, proof_only(Use { scale: Entry(0, 2), start: 0, end: group_size }))
  pending.make_room()
  pending.add(0, Lookup { start: 0, end: group_size, factor: 2 })
  var sums = List.filled(group_size, i32(0)), values = List.filled(50, i16(99))
  pending.run(right, List.filled(group_size, u32(3)), edit sums, edit values)
  expect sums[0] == 10
  expect values.count(value => value != 99) == 2 and values[3] == 0 and values[40] == 0
}
