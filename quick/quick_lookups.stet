// Finds the terms that a mask wants from long rows of the right matrix, without reading those rows
// each time that they're used. Each is spread over a plain array once, and then every row of the
// product that uses it looks up just its own wanted columns there. This is for the quick path, and
// exact_lookups.stet does the same job for the exact one.
part proofs/quick_lookups

import ../matrix { Entry }
import ../specs/counting { count_before, count_below }
import ../specs/ordinary { term_at }
import ../specs/sparse { value_at }
import ./packed { Packed, ValueBits, Word, column_of, value_of }

// Columns are looked up this many at a time, so each row's are padded to a multiple of it.
pub const group_size = 8

// One use of a row of the right matrix. It's scaled by `factor`, and looked up at the columns in
// start..end of a list that has a sum for each.
pub data Lookup { start: u32, end: u32, factor: i32 }

// Sorts lookups by the row that they use. Announce each one, then make room, and then add each one.
pub type Lookups {
  // For each row, this holds first a count, and then where its next lookup goes.
  cursors: List<u32>,
  sorted: List<Lookup> = [],
  pub readonly announced: ProofOnly<List<Use>> = proof_only([]),
  pub readonly added: ProofOnly<List<Use>> = proof_only([]),
}

// A lookup as a proof sees it, with the row that it uses.
pub spec data Use { scale: Entry, start: Int, end: Int }

// What some lookups add to the sum at a position, whose column is given.
pub spec fn found_at(all: [Use], rows: [[Entry]], position: Int, column: Int) -> Int {
  opaque

  claim if all.size == 0 { result == 0 }

  all.sum(use => found_by(use, rows, position, column))
}

pub spec fn found_by(use: Use, rows: [[Entry]], position: Int, column: Int) -> Int {
  if use.start <= position < use.end { term_at(use.scale, rows, column) } else { 0 }
}

pub proof fn found_in_both(a: [Use], b: [Use], rows: [[Entry]], position: Int, column: Int) {
  claim found_at(a + b, rows, position, column)
    == found_at(a, rows, position, column) + found_at(b, rows, position, column)
  claim if b.size == 1 {
    found_at(b, rows, position, column) == found_by(b[0], rows, position, column)
  }
}

pub spec fn can_run(all: [Use], right: Packed) -> Bool {
  every use in all {
    right.is_held(use.scale.column) and (use.end - use.start) % group_size == 0
  }
}

pub spec fn Lookups.is_counting(self) -> Bool {
  @added.size == 0
    and (every use in @announced { 0 <= use.scale.column < @cursors.size })
    and every row, cursor in @cursors {
      cursor == count_before(rows_of(@announced), @announced.size, row)
    }
}

// Whether each lookup is in its place, so long as they've been added as they were announced.
pub spec fn Lookups.is_filling(self) -> Bool {
  keys = rows_of(@announced)
  @sorted.size == keys.size
    and (every key in keys { 0 <= key < @cursors.size })
    and if @added.is_prefix_of(@announced) {
      (every row, cursor in @cursors {
        cursor == count_below(keys, row) + count_before(keys, @added.size, row)
      }) and every at, use in @added { is_lookup_for(@sorted[counting.places_of(keys)[at]], use) }
    }
}

pub fn Lookups.new(row_count: Size) -> Lookups {
  claim result.is_counting() and result.announced.size == 0

  Lookups { cursors: List.filled(row_count, 0) }
}

pub inline fn Lookups.announce(edit self, row: Int, use: ProofOnly<Use>) {
  proved require @is_counting() and use.scale.column == row
  claim @is_counting() and @announced == old @announced + [use]

  @cursors[row] += 1
  @announced = proof_only(@announced + [use])
}

pub fn Lookups.make_room(edit self) {
  proved require @is_counting()
  claim @is_filling() and @announced == old @announced and @added.size == 0

  spec keys = rows_of(@announced)
  var total = u32(0)
  for at, edit cursor in @cursors {
    invariant total == count_below(keys, at)

    total += replace(edit cursor, total)
  }

  @sorted = List.filled(total, Lookup { start: 0, end: 0, factor: 0 })
}

pub inline fn Lookups.add(edit self, row: Int, lookup: Lookup) {
  spec use = Use {
    scale: Entry { column: row, value: lookup.factor },
    start: lookup.start,
    end: lookup.end,
  }

  proved require @is_filling()
  claim @is_filling() and @announced == old @announced and @added == old @added + [use]

  edit cursor = @cursors[row]

  @sorted[cursor] = lookup
  cursor += 1
  @added = proof_only(@added + [use])
}

pub spec fn has_found(
  sums: [i32],
  before: [i32],
  all: [Use],
  rows: [[Entry]],
  columns: [u32],
) -> Bool {
  sums.size == before.size == columns.size
    and every at, sum in sums { sum == before[at] + found_at(all, rows, at, columns[at]) }
}

// Adds the terms to the sums. `values` has a zero for each column, both before and after.
pub simd fn Lookups.run(self, right: Packed, columns: [u32], edit sums: [i32], edit values: [i16]) {
  require columns.size == sums.size
  proved require @is_filling() and @added == @announced and can_run(@added, right)
  proved require every value in values { value == 0 }
  claim has_found(sums, old sums, @added, right.rows, columns)
  claim never allocates

  spec keys = rows_of(@announced)
  spec all = in_order(@announced)
  proof {
    counting.count_below_ends(keys, @cursors.size)
    prove every row, end in @cursors { end == count_below(keys, row + 1) >= count_below(keys, row) }

    prove every at, use in all { is_lookup_for(@sorted[at], use) }
  }

  value_bits = right.value_bits
  lookups = @sorted[..]
  var first = 0
  for row, end in @cursors {
    invariant first == count_below(keys, row) and every value in values { value == 0 }

    if end == first { continue }
    words = right.row(row)
    prove right.is_held(row) by { row_follows_place(@announced, row, first) }
    spread(words, value_bits, edit values, proof_only(right.rows[row]))
    for at in first..Int(end) {
      later = lookups[min(at + 8, lookups.size - 1)]
      columns.prefetch(later.start)
      sums.prefetch(later.start)
      spec before = sums
      look_up(lookups[at], lookups[min(at + 2, lookups.size - 1)], values, columns, edit sums)
      proof row_follows_place(@announced, row, at)
      prove every i, sum in sums {
        sum == before[i] + found_by(all[at], right.rows, i, columns[i])
      }

      prove every i, sum in sums {
        sum == (old sums)[i] + found_at(all[..at + 1], right.rows, i, columns[i])
      } by {
        found_in_both(all[..at], [all[at]], right.rows, i, columns[i])
      }
    }

    wipe(words, value_bits, edit values, proof_only(right.rows[row]))
    first = end
  }

  prove every i, column in columns {
    found_at(all, right.rows, i, column) == found_at(@added, right.rows, i, column)
  }
}

inline fn spread(
  words: [Word],
  value_bits: ValueBits,
  edit values: [i16],
  row: ProofOnly<List<Entry>>,
) {
  proved require packed.encodes(words, row, value_bits) and sparse.is_ascending(row)
  proved require every value in values { value == 0 }
  claim every column, value in values { value == value_at(row, column) }

  for at, word in words {
    invariant every column, value in values { value == value_at(row[..at], column) }

    proof sparse.value_of_prefix(row, at)

    values[column_of(word, value_bits)] = i16(value_of(word, value_bits))
  }
}

inline fn wipe(
  words: [Word],
  value_bits: ValueBits,
  edit values: [i16],
  row: ProofOnly<List<Entry>>,
) {
  proved require packed.encodes(words, row, value_bits)
  proved require every column, value in values { value == value_at(row, column) }
  claim every column, value in values { value == 0 } by { sparse.absent_is_zero(row, column) }

  for word in words {
    invariant every column, value in values { value == 0 or value == (old values)[column] }

    values[column_of(word, value_bits)] = 0
  }
}

// Does one lookup, and meanwhile asks for the memory that another will need.
inline fn look_up(lookup: Lookup, soon: Lookup, values: [i16], columns: [u32], edit sums: [i32]) {
  require columns.size == sums.size
  proved require (lookup.end - lookup.start) % group_size == 0
  claim every i, sum in sums {
    if lookup.start <= i < lookup.end {
      columns[i] < values.size and sum == (old sums)[i] + lookup.factor * values[columns[i]]
    } else {
      sum == (old sums)[i]
    }
  }

  row_columns = columns[lookup.start..lookup.end]
  edit row_sums = sums[lookup.start..lookup.end]
  var at = 0
  while at + group_size <= row_columns.size {
    invariant 0 <= at <= row_columns.size and at % group_size == 0

    row_columns.prefetch(at + soon.start - lookup.start)
    row_sums.prefetch(at + soon.start - lookup.start)
    var found = [i16(0); group_size], totals = [i32(0); group_size]
    for k in 0..group_size { found[k] = values[row_columns[at + k]] }

    if i16.of(lookup.factor) is some(small) {
      for k in 0..group_size { totals[k] = row_sums[at + k] + i32(small) * i32(found[k]) }
    } else {
      // This is slower, as each product is checked.
      for k in 0..group_size { totals[k] = row_sums[at + k] + lookup.factor * i32(found[k]) }
    }

    for k in 0..group_size { row_sums[at + k] = totals[k] }
    at += group_size
  }
}
