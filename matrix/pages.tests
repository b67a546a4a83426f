import ../matrix { Matrix }

test "bands follow one another, and none has over 4,096 rows or an eighth of those before it" {
  var row = each(0, (1 << 32) - (1 << 20), (1 << 40) - (1 << 20))
  last = row + (1 << 22)
  while row < last {
    end = band_end(row)
    expect starts_band(row) and not starts_band(row + 1) and not starts_band(end - 1)
    expect band_end(end - 1) == end
    expect band_start(row) == row and band_start(end - 1) == row
    expect end - row <= (row / 8).clamp(8, 4096)
    row = end
  }
}

test "pages turn at the same rows, however much room a row asks for" {
  set_time_limit(120s)
  half = max_page_size / 2
  sizes = [half, half - 1, 1, 0, 1, 0, max_page_size + 1, 0, 0, max_page_size + 1, 2]
  entries = List.filled_by(max_page_size + 1, column => Entry(column, 1))
  extra_room = each(0, 3)
  var writer = Writer(0, sizes.size), pushed = Matrix(entries.size)
  for size in sizes {
    pushed.push_row(entries[..size])
    writer.write_row(size + extra_room, (edit out) => {
      out[..size].copy_from(entries[..size])
      size
    })
  }

  written = writer.finish()
  expect written.places.map(place => Int(place.page)) == [0, 0, 0, 0, 1, 1, 2, 3, 4, 4, 5]
  is_same = Matrix.joined(entries.size, [written]) == pushed
  expect is_same
  for row, size in sizes { expect pushed.row(row).size == size }
}

test "a page is seldom copied, even if its last rows are far longer than the others" {
  entries = List.filled_by(200, column => Entry(column, 1))
  (first_row, end_row) = (1 << 18, band_end(1 << 18))
  var writer = Writer(first_row, end_row), capacities = Set<Int>()
  for row in first_row..end_row {
    writer.push_row(entries[..if row < end_row - 200 { 0 } else { 200 }])
    capacities.add(writer.capacity)
  }

  expect capacities.size < 20
}

fn with_row_sizes(sizes: [Int], entries: [Entry]) -> Matrix {
  var writer = Writer(0, sizes.size)
  for size in sizes { writer.push_row(entries[..size]) }
  Matrix.joined(entries.size, [writer.finish()])
}

test "a change that turns a page at another row leaves the pages that building would" {
  set_time_limit(120s)
  (full, half) = (max_page_size, max_page_size / 2)

  // The row gains an entry and then loses it. Row 8 begins another band.
  (sizes, row) = each<(List<Int>, Int)>(
    ([half, half - 1, 1, 0, 0, 0, 0, 0, 2, 1], 0),  // The last rows need a page of their own.
    ([half, half, half, half, 1], 0),  // Each page passes a row to the next.
    ([full - 1, 1, 5], 1),  // The row itself moves.
    ([0, full, 0, 0], 1),  // Not even an empty row may follow one that's longer than a page.
    ([0, full + 1], 0),  // A row that's longer than a page may follow only empty ones.
  )

  entries = List.filled_by(full + 1, column => Entry(column, 1))
  var matrix = with_row_sizes(sizes, entries), grown = copy sizes
  grown[row] += 1
  matrix.add_at(row, sizes[row], 1)
  is_grown = matrix == with_row_sizes(grown, entries)
  matrix.add_at(row, sizes[row], -1)
  is_restored = matrix == with_row_sizes(sizes, entries)
  expect is_grown and is_restored
}
