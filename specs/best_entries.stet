// Why a row's best entries, picked from a list of its sums, are the ones that ordinary.stet asks
// for. Only claims use this.
import ../exact/sums { Sum }
import ../matrix { Entry, Matrix }
import ../product/choices { Choices }
import ./ordinary { beats, entry_of, is_candidate, rank_of, wanted_entry }
import ./sparse

pub spec fn all_beat(kept: [Entry], other: Entry) -> Bool {
  every entry in kept { beats(entry.value, entry.column, other.value, other.column) }
}

spec fn is_within(count: Int, limit: Size?) -> Bool { limit is not some(most) or count <= most }

spec fn is_full(count: Int, limit: Size?) -> Bool { limit is some(most) and count == most }

// Whether `kept` is a sorted row of candidates, and any other is beaten by a full row of them.
pub spec fn are_best_entries(kept: [Entry], all: [Entry], choices: Choices, row: Int) -> Bool {
  sparse.is_tidy(kept)
    and is_within(kept.size, choices.limit)
    and (every entry in kept {
      all.has(entry) and is_candidate(entry.value, choices, row, entry.column)
    })
    and every other in all {
      if is_candidate(other.value, choices, row, other.column) and not kept.has(other) {
        is_full(kept.size, choices.limit) and all_beat(kept, other)
      }
    }
}

// The same for sums that may not fit in an Int, in any order.
pub spec fn are_best_sums(kept: [Sum], all: [Sum], choices: Choices, row: Int) -> Bool {
  sums.are_distinct(kept)
    and is_within(kept.size, choices.limit)
    and (every sum in kept {
      all.has(sum) and is_candidate(sum.value(), choices, row, sum.column)
    })
    and every other in all {
      if is_candidate(other.value(), choices, row, other.column) and not kept.has(other) {
        is_full(kept.size, choices.limit)
          and every sum in kept { beats(sum.value(), sum.column, other.value(), other.column) }
      }
    }
}

// One row of a product, as the textbook has it.
spec data Row { left: Matrix, right: Matrix, choices: Choices, number: Int }

spec fn Row.value(self, column: Int) -> Int { entry_of(@left, @right, @number, column) }

spec fn Row.has_candidate(self, column: Int) -> Bool {
  0 <= column < @right.column_count and is_candidate(@value(column), @choices, @number, column)
}

spec fn Row.prefers(self, column: Int, other: Int) -> Bool {
  beats(@value(column), column, @value(other), other)
}

// The same again, for columns of the textbook's row.
spec fn Row.has_best(self, columns: [Int]) -> Bool {
  columns.all_distinct(column => column)
    and is_within(columns.size, @choices.limit)
    and (every column in columns { @has_candidate(column) })
    and every other in 0..@right.column_count {
      if @has_candidate(other) and not columns.has(other) {
        is_full(columns.size, @choices.limit)
          and every column in columns { @prefers(column, other) }
      }
    }
}

// The candidates before `end` that beat a column.
spec fn Row.betters(self, column: Int, end: Int) -> [Int] {
  decreases end
  claim result.all_distinct(other => other)
  claim every other in result {
    other < end and @has_candidate(other) and @prefers(other, column)
  }

  claim every other in 0..end {
    if @has_candidate(other) and @prefers(other, column) { result.has(other) }
  }

  if end <= 0 { return [] }
  earlier = @betters(column, end - 1)
  if @has_candidate(end - 1) and @prefers(end - 1, column) { earlier + [end - 1] } else { earlier }
}

proof fn rank_counts_betters(row: Row, column: Int, end: Int) {
  require 0 <= end <= row.right.column_count
  decreases end
  claim row.betters(column, end).size == range_list(0, end).count(other => {
    is_candidate(row.value(other), row.choices, row.number, other) and row.prefers(other, column)
  })

  if end > 0 { rank_counts_betters(row, column, end - 1) }
}

// Only kept columns beat a kept one, and they all beat any other candidate.
proof fn best_is_wanted(row: Row, columns: [Int], column: Int) {
  require row.has_best(columns), 0 <= column < row.right.column_count
  claim wanted_entry(row.left, row.right, row.choices, row.number, column)
    == if columns.has(column) { row.value(column) } else { 0 }

  betters = row.betters(column, row.right.column_count)
  rank_counts_betters(row, column, row.right.column_count)
  if columns.has(column) {
    pigeonhole(betters + [column], other => other, columns)
  } else if row.has_candidate(column) {
    pigeonhole(columns, other => other, betters)
  }
}

pub proof fn summed_row_is_masked(
  summed: [Entry],
  left: Matrix,
  right: Matrix,
  choices: Choices,
  number: Int,
) {
  require ordinary.is_summed(summed, left, right.rows(), choices.mask, number)
  claim every entry in summed {
    choices.mask is not some(wanted) or wanted.at(number, entry.column) != 0
  }

  sparse.values_are_stored(summed)
}

pub proof fn sifting_makes_the_row(
  kept: [Entry],
  summed: [Entry],
  left: Matrix,
  right: Matrix,
  choices: Choices,
  number: Int,
) {
  require ordinary.is_summed(summed, left, right.rows(), choices.mask, number)
  require are_best_entries(kept, summed, choices, number)
  claim ordinary.is_product_row(kept, left, right, choices, number)
  claim ordinary.row_fits(left, right, choices, number)

  row = Row { left, right, choices, number }
  columns = kept.map(entry => entry.column)
  sparse.values_are_stored(summed)
  sparse.values_are_stored(kept)
  ordinary.sums_are_ordinary(left, right, number)
  prove every entry in summed {
    entry.value == row.value(entry.column) and 0 <= entry.column < right.column_count
  }

  prove every at, entry in kept {
    entry.value == row.value(entry.column) and columns[at] == entry.column
  }

  prove every other in 0..right.column_count {
    if row.has_candidate(other) {
      any entry in summed { entry.column == other }
    }
  }

  prove row.has_best(columns)
  prove every column in 0..right.column_count {
    sparse.value_at(kept, column) == wanted_entry(left, right, choices, number, column)
  } by {
    best_is_wanted(row, columns, column)
  }
}

pub proof fn best_sums_are_wanted(
  kept: [Sum],
  listed: [Sum],
  left: Matrix,
  right: Matrix,
  choices: Choices,
  number: Int,
) {
  require 0 <= number < left.rows().size, are_best_sums(kept, listed, choices, number)
  require ordinary.lists_sums(
    listed,
    left.rows()[number],
    right.rows(),
    ordinary.mask_row(choices.mask, number),
  )
  claim every sum in kept {
    0 <= sum.column < right.column_count
      and wanted_entry(left, right, choices, number, sum.column) == sum.value()
      and sum.value() != 0
  }

  claim every column in 0..right.column_count {
    wanted_entry(left, right, choices, number, column) == 0 or sums.has_column(kept, column)
  }

  claim every column in 0..right.column_count {
    value = entry_of(left, right, number, column)
    if is_candidate(value, choices, number, column) and not sums.has_column(kept, column) {
      choices.limit == kept.size and every sum in kept { sum.value() >= value }
    }
  }

  row = Row { left, right, choices, number }
  columns = kept.map(sum => sum.column)
  ordinary.sums_are_ordinary(left, right, number)
  prove every at, sum in kept {
    sum.value() == row.value(sum.column) and columns[at] == sum.column
  }

  prove every other in 0..right.column_count {
    if row.has_candidate(other) {
      any sum in listed { sum.column == other and sum.value() == row.value(other) }
    }
  }

  prove row.has_best(columns)
  prove every column in 0..right.column_count {
    wanted_entry(left, right, choices, number, column)
      == if columns.has(column) { row.value(column) } else { 0 }
  } by {
    best_is_wanted(row, columns, column)
  }
}
