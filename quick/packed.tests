test "a word holds any column, and the values that fit in the bits that are left" {
  (width, half) = each((1, 1 << 15), (1 << 16, 1 << 15), (65_537, 1 << 14), (1 << 28, 8))
  values = [-half - 1, -half, -1, 1, half - 1, half]
  packed = try Packed.of(Matrix.from_rows(width, values.map(value => [Entry(width - 1, value)])))
  for row, value in values {
    expect packed.holds(row) == (-half <= value < half)
    expect column_of(packed.row(row)[0], packed.value_bits) == width - 1
    if packed.holds(row) {
      expect value_of(packed.row(row)[0], packed.value_bits) == value
    }
  }
}

test "a matrix that leaves too few bits for a value isn't packed" {
  expect Packed.of(Matrix((1 << 28) + 1)) is none
}

test "an outline counts a row's terms, and spans just their columns" {
  rows: List<List<Entry>> = [[Entry(7, 1), Entry(20, -1)], [], [Entry(5, -1), Entry(9, 1)]]
  packed = try Packed.of(Matrix.from_rows(99, rows))
  scales = [Entry(0, 1), Entry(1, 1), Entry(2, 1)]
  expect packed.outline(scales, 3) == Outline { term_count: 4, lowest: 5, span: 16 }
  expect packed.outline(scales, 2) == Outline { term_count: 2, lowest: 7, span: 14 }
  expect packed.outline(scales[1..], 1)?.term_count == 0
}

test "a row has no outline if a sum might pass 32 bits" {
  packed =
    try Packed.of(Matrix.from_rows(1, [[Entry(0, -32_768)], [Entry(0, 1)], [Entry(0, 40_000)]]))
  expect packed.outline([Entry(0, -65_535)], 1) is not none
  expect packed.outline([Entry(0, -65_536)], 1) is none
  expect packed.outline([Entry(0, -65_535), Entry(1, 32_768)], 2) is none
  expect packed.outline([Entry(1, Int.min_value())], 1) is none
  expect packed.outline([Entry(2, 1)], 1) is none
}
