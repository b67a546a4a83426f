import random
import tasks
import ../matrix { Matrix }
import ../support/model { Values }

fn sift(edit entries: List<Entry>, choices: Choices, row: Size) {
  var sieve = Sieve()
  sieve.sift(edit entries, choices, row)
}

// Returns a row that has each column by a chance of one in `gap`.
fn random_row(edit rng: random.Rng, width: Size, value: fn(edit random.Rng, Int) -> Int) -> Matrix {
  gap = 1 + rng.below(1 << rng.below(6))
  var entries = List<Entry>()
  for column in 0..width {
    if rng.below(gap) == 0 { entries.push(Entry(column, value(edit rng, column))) }
  }

  Matrix.from_rows(width, [entries])
}

test "a row of many blocks loses just its excluded columns" (seed: Int) {
  var rng = random.new(seed)
  width = rng.below(200)
  sums = random_row(edit rng, width, (edit _, column) => column + 1)
  exclusion = random_row(edit rng, width, (edit _, _) => 1)
  var entries = copy sums.row(0)
  sift(edit entries, Choices { exclusion }, 0)
  expect entries == sums.row(0).filter(entry => exclusion.get(0, entry.column) == 0)
}

test "the diagonal is found in any block, and at either end of one" {
  row = each(0, 31, 32, 63, 64, 69, 70)
  full = List.filled_by(70, column => Entry(column, 1))
  var entries = copy full
  sift(edit entries, Choices { no_diagonal: true }, row)
  expect entries == full.filter(entry => entry.column != row)
}

test "a row keeps what sorting its candidates would" (seed: Int) {
  var rng = random.new(seed)
  width = rng.below([200, 2000][rng.below(2)])
  values = Values.all[rng.below(4)]
  sums = random_row(edit rng, width, (edit source, _) => model.random_value(edit source, values))
  exclusion = random_row(edit rng, width, (edit _, _) => 1)
  floor = [Int.min_value(), 0, model.random_value(edit rng, values)][rng.below(3)]
  limit = rng.below(1 << rng.below(8))

  var expected =
    sums.row(0).filter(entry => { entry.value >= floor and exclusion.get(0, entry.column) == 0 })

  expected.sort_with((a, b) => a.value > b.value)
  expected.truncate(limit)
  var entries = copy sums.row(0)
  sift(edit entries, Choices { exclusion, floor, limit }, 0)
  expect entries == expected.sorted_by(entry => entry.column)
}

test "ties at either end of an Int's range are cut off at the limit" {
  value = each(Int.min_value(), Int.max_value())
  full = List.filled_by(100, column => Entry(column, value))
  limit = each(0, 1, 32, 33, 99, 100, 101)
  var entries = copy full
  sift(edit entries, Choices { limit }, 0)
  expect entries == full.first_items(limit)
}

test "a long row keeps its best entries, whether its values rise, fall, tie or drop at once" {
  shape = each(0..4)
  full = List.filled_by(1100, column => {
    Entry(column, [1 + column, 2000 - column, 7, if column < 100 { 5 } else { -5 }][shape])
  })

  // The exclusion leaves the first groups with few candidates, or with none.
  excluded_count = each(0, 60, 100)
  exclusion = Matrix.from_rows(full.size, [copy full[..excluded_count]])
  var entries = copy full
  sift(edit entries, Choices { exclusion, limit: 10 }, 0)
  expect entries == if shape == 0 { full.last_items(10) } else { full[excluded_count..][..10] }
}

test "choosing ten reads a long row only a few times, in any order of its values" (seed: Int) {
  var rng = random.new(seed)

  // A value has its column's bits, with some moved and some flipped. So the row may rise, fall or
  // have teeth of any size, and dropping the lowest bits makes ties.
  var places = List.filled_by(12, bit => bit)
  for _ in 0..rng.below(8) { places.swap(rng.below(12), rng.below(12)) }
  (flips, dropped) = ([0, 4095, rng.below(4096)][rng.below(3)], [0, rng.below(13)][rng.below(2)])
  full = List.filled_by(3000 + rng.below(1097), column => {
    var value = 0
    for bit, place in places { value |= ((column >> bit) & 1) << place }
    Entry(column, 1 + ((value ^ flips) >> dropped))
  })

  // A test counts this time in steps, about a hundred to a microsecond, so it never varies.
  limits = tasks.Limits { cpu: :total(1us * (8 * full.size / 100)) }
  kept = tasks.isolated(limits, () => {
    var entries = copy full
    sift(edit entries, Choices { limit: 10 }, 0)
    entries
  })

  expect kept == full.sorted_by(it => -it.value)[..10].sorted_by(it => it.column)
}
