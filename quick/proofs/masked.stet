// Why each term that a mask wants is either looked up or scanned, and never both.
part of masked

// A job's rows of the left matrix and of the mask start at `first_row`.
pub spec data Task {
  left: List<List<Entry>>,
  right: List<List<Entry>>,
  mask: List<List<Entry>>,
  first_row: Int,
}

spec fn Task.scales(self, index: Int) -> [Entry] { @left.get(@first_row + index) else [] }

spec fn Task.wanted(self, index: Int) -> [Entry] { @mask.get(@first_row + index) else [] }

// The proofs only need the same answer for the same row.
spec fn prefers_lookup(scale: Entry, rows: [[Entry]], wanted_count: Int) -> Bool {
  opaque

  wanted_count <= group_size or wanted_count <= 2 * (rows.get(scale.column) else []).size
}

// The scales among the first `end` that are scanned.
spec fn Task.scanned(self, index: Int, end: Int) -> [Entry] {
  decreases end
  claim every scale in result { @scales(index).has(scale) }

  if not (0 < end <= @scales(index).size) { return [] }
  scale = @scales(index)[end - 1]
  earlier = @scanned(index, end - 1)
  if prefers_lookup(scale, @right, @wanted(index).size) { earlier } else { earlier + [scale] }
}

// The lookups for the others, of the positions from..to.
spec fn Task.looked_up(self, index: Int, end: Int, from: Int, to: Int) -> [Use] {
  decreases end
  claim every use in result {
    use.start == from and use.end == to and @scales(index).has(use.scale)
  }

  if not (0 < end <= @scales(index).size) { return [] }
  scale = @scales(index)[end - 1]
  earlier = @looked_up(index, end - 1, from, to)
  if prefers_lookup(scale, @right, @wanted(index).size) {
    earlier + [Use { scale, start: from, end: to }]
  } else {
    earlier
  }
}

spec fn Task.scans_for(self, index: Int) -> [Entry] { @scanned(index, @scales(index).size) }

spec fn Task.lookups_for(self, index: Int, plan: RowPlan) -> [Use] {
  if plan.start == plan.end {
    []
  } else {
    @looked_up(index, @scales(index).size, plan.start, plan.end)
  }
}

spec fn Task.all_lookups(self, plans: [RowPlan]) -> [Use] {
  decreases plans.size

  last = plans.size - 1
  if last < 0 {
    []
  } else {
    @all_lookups(plans[..last]) + @lookups_for(last, plans[last])
  }
}

// Whether a plan leads to its row's wanted columns and scans. Only a row with no work may be empty.
spec fn Task.is_plan(
  self,
  index: Int,
  plan: RowPlan,
  columns: [u32],
  scans: [Entry],
  right: Packed,
) -> Bool {
  plan.start <= plan.end <= columns.size
    and plan.scan_start <= plan.scan_end <= scans.size
    and 0 <= @first_row + index < @left.size
    and if plan.start == plan.end {
      plan.scan_start == plan.scan_end
        and (not plan.is_narrow or @scales(index).size == 0 or @wanted(index).size == 0)
    } else {
      right.holds_all(@scales(index))
        and right.fits_32_bits(@scales(index))
        and (plan.end - plan.start) % group_size == 0
        and scans[plan.scan_start..plan.scan_end] == @scans_for(index)
        and plan.start + @wanted(index).size <= plan.end
        and every at, entry in @wanted(index) { columns[plan.start + at] == entry.column }
    }
}

spec fn MaskedSums.has_plans(self, task: Task, right: Packed) -> Bool {
  (every index, plan in @plans { task.is_plan(index, plan, @columns, @scans, right) })
    and are_apart(@plans)
}

spec fn are_apart(plans: [RowPlan]) -> Bool {
  every j in 0..plans.size {
    every i in 0..j { plans[i].end <= plans[j].start }
  }
}

// Whether a row's sums lack only the terms that are to be scanned.
spec fn Task.lacks_only_scans(
  self,
  index: Int,
  plan: RowPlan,
  columns: [u32],
  sums: [i32],
) -> Bool {
  plan.end <= min(columns.size, sums.size) and every at in Int(plan.start)..Int(plan.end) {
    sums[at] + sum_at(@scans_for(index), @right, columns[at])
      == sum_at(@scales(index), @right, columns[at])
  }
}

proof fn terms_are_shared_out(
  task: Task,
  index: Int,
  end: Int,
  plan: RowPlan,
  at: Int,
  column: u32,
) {
  require 0 <= end <= task.scales(index).size
  decreases end
  claim quick_lookups.found_at(
    task.looked_up(index, end, plan.start, plan.end),
    task.right,
    at,
    column,
  )
    == if plan.start <= at < plan.end {
      sum_at(task.scales(index)[..end], task.right, column)
        - sum_at(task.scanned(index, end), task.right, column)
    } else {
      0
    }

  if end > 0 { terms_are_shared_out(task, index, end - 1, plan, at, column) }
}

proof fn other_rows_add_nothing(
  task: Task,
  plans: [RowPlan],
  count: Int,
  index: Int,
  at: Int,
  column: u32,
) {
  require 0 <= index < plans.size,
    0 <= count <= plans.size,
    are_apart(plans),
    plans[index].start <= at < plans[index].end
  decreases count
  claim quick_lookups.found_at(task.all_lookups(plans[..count]), task.right, at, column)
    == if index < count {
      sum_at(task.scales(index), task.right, column)
        - sum_at(task.scans_for(index), task.right, column)
    } else {
      0
    }

  last = count - 1
  if last >= 0 {
    other_rows_add_nothing(task, plans, last, index, at, column)
    terms_are_shared_out(task, last, task.scales(last).size, plans[last], at, column)
  }
}

// Whether the entries are the sums that aren't zero, each in its own column.
spec fn are_copied(entries: [Entry], columns: [u32], sums: [i32]) -> Bool {
  sparse.is_tidy(entries)
    and columns.size == sums.size
    and (every at, column in columns { value_at(entries, column) == sums[at] })
    and every entry in entries {
      any column in columns { column == entry.column }
    }
}

proof fn copies_make_the_row(
  entries: [Entry],
  columns: [u32],
  sums: [i32],
  scales: [Entry],
  rows: [[Entry]],
  wanted: [Entry],
) {
  require are_copied(entries, columns, sums), sparse.is_tidy(wanted), wanted.size == columns.size
  require every at, column in columns {
    column == wanted[at].column and sums[at] == sum_at(scales, rows, column)
  }

  claim ordinary.holds_sums(entries, scales, rows, wanted)

  sparse.values_are_stored(wanted)
}
