// What the loops over a dense array's bitmap keep true.
part of dense

spec fn low_in(sums: [Int], column: Int) -> Int { sums.get(column) else 0 }

spec fn sum_in(sums: [Int], carries: Carries, column: Int) -> Int {
  carries.whole_sum(column, low_in(sums, column))
}

spec fn is_zero(sums: [Int], carries: Carries, column: Int) -> Bool {
  low_in(sums, column) == 0 and carries.count(column) == 0
}

// Whether the slots before `end` are clear, and the others are as they were.
spec fn is_cleared_to(end: Int, sums: [Int], carries: Carries, was: DenseArray) -> Bool {
  carries.is_valid() and every column: Int {
    if column < end {
      is_zero(sums, carries, column)
    } else {
      low_in(sums, column) == low_in(was.sums, column)
        and carries.count(column) == was.carries.count(column)
    }
  }
}

// Whether the entries are the sums that the columns before `end` had.
spec fn is_drained_to(end: Int, entries: [Entry], was: DenseArray) -> Bool {
  sparse.is_tidy(entries)
    and (every entry in entries { entry.column < end })
    and every column: Int {
      if column < end {
        value_at(entries, column) == was.sum(column) and fits_int(was.sum(column))
      } else {
        value_at(entries, column) == 0
      }
    }
}

// Whether the list has the sums of the columns before `end`.
spec fn is_listed_to(end: Int, listed: [Sum], array: DenseArray) -> Bool {
  listed.all_distinct(sum => sum.column)
    and (every sum in listed { sum.column < end and sum.value() == array.sum(sum.column) })
    and every column: Int {
      column >= end or array.sum(column) == 0 or has_column(listed, column)
    }
}
