// What a list of entries means as a row of numbers. Only claims use this.
import ../basics/ordering
import ../matrix { Entry }

// The number that some entries, or some terms, put in a column.
pub spec fn value_at(entries: [Entry], column: Int) -> Int {
  opaque

  claim if entries.size == 0 { result == 0 }

  entries.sum(entry => if entry.column == column { entry.value } else { 0 })
}

// Whether the entries are sorted, with no repeated column.
pub spec fn is_ascending(entries: [Entry]) -> Bool {
  every j in 0..entries.size {
    every i in 0..j { entries[i].column < entries[j].column }
  }
}

// Whether they have no zero either.
pub spec fn is_tidy(entries: [Entry]) -> Bool {
  is_ascending(entries) and every entry in entries { entry.value != 0 }
}

// Whether a row is sorted, with no repeated column, no column out of range and no stored zero.
pub spec fn is_compact(entries: [Entry], width: Int) -> Bool {
  is_ascending(entries)
    and every entry in entries { entry.value != 0 and 0 <= entry.column < width }
}

pub spec fn has_repeat(entries: [Entry]) -> Bool {
  any j in 0..entries.size {
    any i in 0..j { entries[i].column == entries[j].column }
  }
}

// Whether a matrix should accept these entries as a row.
pub spec fn is_acceptable(entries: [Entry], width: Int) -> Bool {
  not has_repeat(entries) and every entry in entries { 0 <= entry.column < width }
}

// Whether two lists stand for the same row of numbers.
pub spec fn is_same_row(a: [Entry], b: [Entry]) -> Bool {
  every column: Int { value_at(a, column) == value_at(b, column) }
}

pub spec fn fits_int(number: Int) -> Bool { Int.min_value() <= number <= Int.max_value() }

pub proof fn value_with_one_more(entries: [Entry], entry: Entry) {
  claim every column: Int {
    value_at(entries + [entry], column)
      == value_at(entries, column) + (if entry.column == column { entry.value } else { 0 })
  }
}

pub proof fn value_of_prefix(entries: [Entry], at: Int) {
  require 0 <= at < entries.size
  claim every column: Int {
    value_at(entries[..at + 1], column)
      == value_at(entries[..at], column)
        + (if entries[at].column == column { entries[at].value } else { 0 })
  }
}

pub proof fn absent_is_zero(entries: [Entry], column: Int) {
  claim value_at(entries, column) == 0 or any entry in entries { entry.column == column }
}

pub proof fn present_is_stored(entries: [Entry], at: Int) {
  require is_ascending(entries), 0 <= at < entries.size
  decreases entries.size
  claim value_at(entries, entries[at].column) == entries[at].value

  last = entries.size - 1
  if at == last {} else { present_is_stored(entries[..last], at) }
}

// In a sorted row, a column has its entry's number, or else 0.
pub proof fn values_are_stored(entries: [Entry]) {
  require is_ascending(entries)
  claim every at, entry in entries { value_at(entries, entry.column) == entry.value } by {
    present_is_stored(entries, at)
  }

  claim every column: Int {
    value_at(entries, column) == 0 or any entry in entries { entry.column == column }
  }
}

pub proof fn order_is_ignored(a: [Entry], b: [Entry]) {
  require is_permutation(a, b)
  claim every column: Int { value_at(a, column) == value_at(b, column) }
}

pub proof fn repeats_ignore_order(a: [Entry], b: [Entry]) {
  require is_permutation(a, b)
  claim has_repeat(a) == has_repeat(b)
}

pub proof fn sorting_tidies(sorted: [Entry], entries: [Entry]) {
  require is_permutation(sorted, entries), ordering.is_in_order(sorted)
  require not has_repeat(entries), every entry in entries { entry.value != 0 }
  claim is_tidy(sorted) and is_same_row(sorted, entries)
}

// Whether a row has this value in a column, and is otherwise the same as it was.
pub spec fn is_set(entries: [Entry], was: [Entry], column: Int, value: Int) -> Bool {
  every other: Int {
    value_at(entries, other) == if other == column { value } else { value_at(was, other) }
  }
}

// A column is set by replacing its entry, if it has one, with another or with none.
pub proof fn splice_sets(
  entries: [Entry],
  first: Int,
  end: Int,
  replacement: [Entry],
  column: Int,
  value: Int,
  width: Int,
) {
  require is_compact(entries, width), 0 <= column < width, 0 <= first <= end <= entries.size
  require every at, entry in entries {
    (at < first) == (entry.column < column) and (at >= end) == (entry.column > column)
  }

  require replacement.size == Int(value != 0)
  require every entry in replacement { entry.column == column and entry.value == value }
  claim is_compact(entries[..first] + replacement + entries[end..], width)
  claim is_set(entries[..first] + replacement + entries[end..], entries, column, value)
}
