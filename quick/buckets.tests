import random
import ../matrix { Matrix }

// Sums all the rows, and checks that the table is left empty.
fn sum_of(width: Size, rows: [List<Entry>], scale: Int = 1) -> List<Entry>? {
  right = Packed.of(Matrix.from_rows(width, rows)) else panic("it's too wide")
  scales = List.filled_by(rows.size, row => Entry(row, scale))
  outline = right.outline(scales, scales.size) else panic("a value is too large")
  var table = BucketTable(), out = List.filled(outline.term_count, Entry(0, 0))
  table.prepare(outline.term_count)
  count = table.sum(scales, right, outline, edit out)
  expect table.buckets.all(bucket => bucket == [vacant; lanes])
  out.truncate(try count)
  out
}

test "a sum that passes through zero is kept, and one that ends there isn't" {
  rows: List<List<Entry>> = [
    [Entry(3, 2), Entry(8, 1)],
    [Entry(3, -2), Entry(8, -1)],
    [Entry(3, 5)],
  ]
  expect sum_of(9, rows, scale: -2) == [Entry(3, -10)]
}

test "a bucket takes 16 terms, and a row that needs more is given up" {
  crowd: List<Entry> = [Entry(0, 1)]
  far: List<Entry> = [Entry(999, 1)]
  expect sum_of(1000, List.filled(16, crowd) + [far]) == [Entry(0, 16), Entry(999, 1)]
  expect sum_of(1000, List.filled(17, crowd) + [far]) is none
}

test "columns that are spread out come back in order, at any width" (seed: Int) {
  var rng = random.new(seed)
  count = 1 + rng.below(200)
  stride = 1 + rng.below((1 << (8 + rng.below(21))) / count)
  entries = List.filled_by(count, at => Entry(at * stride + rng.below(stride), 1 + at % 7))
  var rows = List.filled(1 + rng.below(9), List<Entry>())
  for entry in entries { rows[rng.below(rows.size)].push(entry) }
  expect sum_of(count * stride, rows) == entries
}

test "a short row after a long one touches only its own buckets" {
  right = try Packed.of(Matrix.from_rows(1000, [[Entry(7, 1), Entry(900, 1)]]))
  outline = try right.outline([Entry(0, 1)], 1)
  var table = BucketTable(), out = List.filled(2, Entry(0, 0))
  table.prepare(600)
  mark = [Key(99); lanes]
  table.buckets[3..].fill(mark)
  expect table.sum([Entry(0, 1)], right, outline, edit out) == 2
  expect table.buckets[3..].all(bucket => bucket == mark)
}
