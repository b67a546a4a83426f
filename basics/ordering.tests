import random

fn expect_sorts(columns: [Int]) {
  entries = columns.map(column => Entry(column, ~column))
  expected = entries.sorted_by(entry => entry.column)
  var out = List.filled(entries.size, Entry(0, 0)), counts = List.filled(2 * entries.size, 77)
  sort_with_scratch(entries, edit out, edit counts)
  expect out == expected
}

test "rows of every length around the sorts' limits are sorted" {
  size = each(0..70)
  stride = each(1, 3, 1 << 49)
  expect_sorts(List.filled_by(size, i => (size - 1 - i) * stride))
}

test "clusters of columns are sorted, however crowded their buckets are" (seed: Int) {
  var rng = random.new(seed), columns = Set<Int>()
  for _ in 0..rng.below(12) {
    start = rng.below(1 << rng.below(56))
    spread = 1 << rng.below(56)
    for _ in 0..rng.below(50) { columns.add(start + rng.below(spread)) }
  }

  var shuffled = columns.keys()
  rng.shuffle(edit shuffled)
  expect_sorts(shuffled)
}

test "entries with the same column are all kept" {
  entries = List.filled_by(each(5, 20, 100), at => Entry(at * 5 % 3, at))
  var out = List.filled(entries.size, Entry(0, 0))
  sort_into(entries, edit out)
  expect out.is_sorted_by(entry => entry.column) and out.sorted_by(entry => entry.value) == entries
}

test "a crowded bucket is left nearly in order, however its columns are spread" {
  doubling = List.filled_by(56, bit => 1 << bit) + List.filled(40, 0)
  columns = each(doubling, List.filled_by(500, at => at * 37 % 500))
  var bucket = columns.map(column => Entry(column, 1)), scratch = [Entry(0, 0); max_ranked]
  sort_if_crowded(edit bucket, edit scratch)
  for at in max_inserted..bucket.size {
    expect bucket[at - max_inserted].column <= bucket[at].column
  }
}
