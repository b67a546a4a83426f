// What a list of columns and a list of values mean as a row of numbers. Only claims use this.

pub spec fn is_rising(columns: [u32]) -> Bool {
  every j in 0..columns.size {
    every i in 0..j { columns[i] < columns[j] }
  }
}

// What the first `count` terms add to a column.
pub spec fn total_at(columns: [Int], values: [Int], count: Int, column: Int) -> Int {
  decreases count

  if not (0 < count <= min(columns.size, values.size)) { return 0 }
  total_at(columns, values, count - 1, column)
    + if columns[count - 1] == column { values[count - 1] } else { 0 }
}

pub proof fn rest_is_ignored(columns: [Int], values: [Int], size: Int, count: Int, column: Int) {
  require 0 <= count <= size <= min(columns.size, values.size)
  decreases count
  claim total_at(columns[..size], values[..size], count, column)
    == total_at(columns, values, count, column)

  if count > 0 { rest_is_ignored(columns, values, size, count - 1, column) }
}

pub spec data Terms { columns: List<Int>, values: List<Int>, count: Int }

// Copying more terms after some others adds their totals. Their columns may move left on the way.
pub proof fn appending_adds(whole: Terms, front: Terms, more: Terms, offset: Int, column: Int) {
  require 0 <= front.count <= min(front.columns.size, front.values.size)
  require 0 <= more.count <= min(more.columns.size, more.values.size)
  require front.count + more.count == whole.count <= min(whole.columns.size, whole.values.size)
  require every at in 0..front.count {
    whole.columns[at] == front.columns[at] and whole.values[at] == front.values[at]
  }

  require every at in 0..more.count {
    whole.columns[front.count + at] == more.columns[at] - offset
      and whole.values[front.count + at] == more.values[at]
  }

  decreases whole.count
  claim total_at(whole.columns, whole.values, whole.count, column - offset)
    == total_at(front.columns, front.values, front.count, column - offset)
      + total_at(more.columns, more.values, more.count, column)

  shorter = Terms { ..whole, count: whole.count - 1 }
  if more.count > 0 {
    appending_adds(shorter, front, Terms { ..more, count: more.count - 1 }, offset, column)
  } else if front.count > 0 {
    appending_adds(shorter, Terms { ..front, count: front.count - 1 }, more, offset, column)
  }
}
