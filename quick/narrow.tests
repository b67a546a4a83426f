import random
import ../matrix { Matrix }

// Sums all the rows, and drains them.
fn sum_of(edit array: NarrowArray, right: Matrix) -> List<Entry> {
  packed = Packed.of(right) else panic("it's too wide")
  scales = List.filled_by(right.row_count(), row => Entry(row, 1))
  outline = packed.outline(scales, scales.size) else panic("a value is too large")
  array.prepare(outline)
  slot_count = array.gather(scales, packed, outline)
  var out = List<Entry>()
  array.drain(slot_count, outline.lowest, edit out)
  out
}

test "rows of any density agree with a plain array, and leave nothing behind" (seed: Int) {
  var rng = random.new(seed), array = NarrowArray()
  for _ in 0..2 {
    (lowest, span) = (rng.below(100), 1 + rng.below(1500))
    gap = 1 + rng.below(1 << rng.below(8))
    var right = Matrix(lowest + span), sums = List.filled(lowest + span, 0)
    for _ in 0..1 + rng.below(4) {
      var entries = List<Entry>(), column = lowest + rng.below(gap)
      while column < lowest + span {
        entries.push(Entry(column, 2 * rng.below(2) - 1))
        column += 1 + rng.below(gap)
      }

      right.push_row(entries)
      for entry in entries { sums[entry.column] += entry.value }
    }

    expected = List.filled_by(sums.size, column => Entry(column, sums[column]))
    expect sum_of(edit array, right) == expected.filter(entry => entry.value != 0)
    expect array.sums.all(sum => sum == 0) and array.marks.all(word => word == 0)
  }
}

test "a row clears only the slots that it used" {
  var array = NarrowArray { sums: List.filled(1024, i32(99)) }
  _ = sum_of(edit array, Matrix.from_rows(200, [[Entry(7, 1), Entry(150, 1)]]))
  expect array.sums.count(sum => sum != 99) == 2
}

test "a short row after a long one searches only the marks of its own span" {
  var array = NarrowArray { marks: List.filled(4 * words_per_search, u64(0)) }
  array.marks[words_per_search..].fill(1)
  expect sum_of(edit array, Matrix.from_rows(9000, [[Entry(8000, 1)]])) == [Entry(8000, 1)]
  expect array.marks[words_per_search..].all(word => word == 1)
}
