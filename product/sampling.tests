import random

test "each entry of a sample can be traced to its row" (seed: Int) {
  var rng = random.new(seed)
  source = Matrix.from_rows(40, List.filled_by(rng.below(100), row => {
    List.filled_by([0, 0, 1, rng.below(40)][rng.below(4)], column => Entry(column, 1 + row))
  }))

  count = 1 + rng.below(1 << rng.below(12))
  var samples = List<(Int, Int)>()
  sample_entries(
    source,
    count,
    (entry, place) => samples.push((row_at(source, place), entry.value)),
  )
  expect samples.all(((row, value)) => value == 1 + row)
  expect min(count / 2, source.entry_count()) <= samples.size <= count
}
