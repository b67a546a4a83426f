// Finds the terms that a mask wants from long rows of the right matrix, without reading those rows
// each time that they're used. Each is spread over a plain array once, and then every row of the
// product that uses it looks up just its own wanted columns there.
import ./packed { Packed, column_of, value_of }

// Columns are looked up this many at a time, so each row's are padded to a multiple of it.
pub const group_size = 8

// One use of a row of the right matrix. It's scaled by `factor`, and looked up at the columns in
// start..end of a list that has a sum for each.
pub data Lookup { start: u32, end: u32, factor: i16 }

// Sorts lookups by the row that they use. Announce each one, then make room, and then add each one.
pub type Lookups {
  // For each row, this holds first a count, and then where its next lookup goes.
  cursors: List<u32>,
  sorted: List<Lookup> = [],
}

pub fn Lookups.new(row_count: Size) -> Lookups { Lookups { cursors: List.filled(row_count, 0) } }

pub inline fn Lookups.announce(edit self, row: Int) { @cursors[row] += 1 }

pub fn Lookups.make_room(edit self) {
  var total = u32(0)
  for edit cursor in @cursors { total += replace(edit cursor, total) }
  @sorted = List.filled(total, Lookup { start: 0, end: 0, factor: 0 })
}

pub inline fn Lookups.add(edit self, row: Int, lookup: Lookup) {
  edit cursor = @cursors[row]
  @sorted[cursor] = lookup
  cursor += 1
}

// Adds the terms to the sums. `values` has a zero for each column, both before and after.
pub simd fn Lookups.run(self, right: Packed, columns: [u32], edit sums: [i32], edit values: [i16]) {
  require columns.size == sums.size
  claim never allocates

  value_bits = right.value_bits
  lookups = @sorted[..]
  var first = 0
  for row, end in @cursors {
    if end == first { continue }
    words = right.row(row)
    for word in words {
      values[column_of(word, value_bits)] = i16(value_of(word, value_bits))
    }

    for at in first..Int(end) {
      later = lookups[min(at + 8, lookups.size - 1)]
      columns.prefetch(later.start)
      sums.prefetch(later.start)
      look_up(lookups[at], lookups[min(at + 2, lookups.size - 1)], values, columns, edit sums)
    }

    for word in words { values[column_of(word, value_bits)] = 0 }
    first = end
  }
}

// Does one lookup, and meanwhile asks for the memory that another will need.
inline fn look_up(lookup: Lookup, soon: Lookup, values: [i16], columns: [u32], edit sums: [i32]) {
  require columns.size == sums.size

  row_columns = columns[lookup.start..lookup.end]
  edit row_sums = sums[lookup.start..lookup.end]
  var at = 0
  while at + group_size <= row_columns.size {
    row_columns.prefetch(at + soon.start - lookup.start)
    row_sums.prefetch(at + soon.start - lookup.start)
    var found = [i16(0); group_size], totals = [i32(0); group_size]
    for k in 0..group_size { found[k] = values[row_columns[at + k]] }
    for k in 0..group_size {
      totals[k] = row_sums[at + k] + i32(lookup.factor) * i32(found[k])
    }

    for k in 0..group_size { row_sums[at + k] = totals[k] }
    at += group_size
  }
}
