// Sums a job's rows under a mask, if their numbers are small. It gives up on any other row.
//
// A row of the right matrix is scanned into a hash table or a dense array as usual, unless it's
// long beside the mask's row. Then nearly all its terms would be dropped, so the wanted ones are
// looked up.
part proofs/masked

import ../exact/accumulator { Accumulator }
import ../exact/hashed { HashTable }
import ../matrix { Entry, Matrix }
import ../matrix/sharing { RowRange }
import ../matrix/sink { RowSink }
import ../product { Method }
import ../specs/ordinary { sum_at }
import ../specs/sparse { value_at }
import ../specs/terms
import ./masked_array { MaskedArray }
import ./packed { Packed }
import ./quick_lookups { Lookup, Lookups, Use, group_size }

// Where a row's part of `columns` and `sums` is, and its part of `scans`.
data RowPlan { start: u32, end: u32, scan_start: u32, scan_end: u32, is_narrow: Bool }

pub type MaskedSums {
  first_row: Size,
  plans: List<RowPlan> = [],

  // Each row's wanted columns, and their sums. The padding is column 0, whose sum is ignored.
  columns: List<u32> = [],
  sums: List<i32> = [],

  // The left matrix's entries whose rows weren't looked up.
  scans: List<Entry> = [],
  table: HashTable = HashTable(),
  array: MaskedArray = MaskedArray(),
}

// Whether positions in all those lists fit in 32 bits.
pub fn can_index(left: Matrix, mask: Matrix) -> Bool {
  max(left.entry_count(), mask.entry_count() + group_size * mask.row_count()) <= u32.max_value()
}

// Looking up a column takes about half as long as scanning a term.
inline fn is_looked_up(scale: Entry, right: Packed, wanted_count: Size) -> Bool {
  claim result == prefers_lookup(scale, right.rows, wanted_count)

  wanted_count <= group_size or wanted_count <= 2 * right.row_size(scale.column)
}

// Whether everything is in place to write the job's rows from this one on.
pub spec fn MaskedSums.is_ready(
  self,
  left: [[Entry]],
  right: Packed,
  mask: Matrix,
  row: Int,
) -> Bool {
  task = Task { left, right: right.rows, mask: mask.rows(), first_row: @first_row }
  @table.is_clear()
    and @array.is_clear()
    and @has_plans(task, right)
    and every index, plan in @plans {
      @first_row + index < row or task.lacks_only_scans(index, plan, @columns, @sums)
    }
}

// Plans the job's rows, and does all their lookups.
pub fn MaskedSums.new(left: Matrix, right: Packed, mask: Matrix, job: RowRange) -> MaskedSums {
  claim result.is_ready(left.rows(), right, mask, job.first_row)

  spec task = Task {
    left: left.rows(),
    right: right.rows,
    mask: mask.rows(),
    first_row: job.first_row,
  }

  var masked = MaskedSums { first_row: job.first_row }, pending = Lookups(left.column_count)
  row_count = job.end_row - job.first_row
  masked.plans.reserve_exact(row_count)
  wanted_count = mask.entry_count_in(job.first_row, job.end_row)
  masked.columns.reserve_exact(wanted_count + group_size * row_count)
  for row in job.first_row..job.end_row {
    invariant masked.plans.size == row - job.first_row and masked.is_planning(task, right, pending)

    masked.plan_row(left.row(row), right, mask.row(row), edit pending, proof_only(task))
  }

  pending.make_room()
  for index, plan in masked.plans {
    invariant pending.added == task.all_lookups(masked.plans[..index])

    if plan.start == plan.end { continue }
    wanted = mask.row(job.first_row + index)
    spec earlier = pending.added
    for at, scale in left.row(job.first_row + index) {
      invariant pending.added == earlier + task.looked_up(index, at, plan.start, plan.end)

      if not is_looked_up(scale, right, wanted.size) { continue }
      pending.add(scale.column, Lookup {
        start: plan.start,
        end: plan.end,
        factor: i32(scale.value),
      })
    }
  }

  masked.sums = List.filled(masked.columns.size, 0)
  var values = List.filled(mask.column_count, i16(0))
  pending.run(right, masked.columns, edit masked.sums, edit values)
  prove every index, plan in masked.plans {
    every at in Int(plan.start)..Int(plan.end) {
      column = masked.columns[at]
      masked.sums[at] + sum_at(task.scans_for(index), task.right, column)
        == sum_at(task.scales(index), task.right, column)
    }
  } by {
    other_rows_add_nothing(task, masked.plans, masked.plans.size, index, at, masked.columns[at])
  }

  masked
}

spec fn MaskedSums.is_planning(self, task: Task, right: Packed, pending: Lookups) -> Bool {
  @has_plans(task, right)
    and @columns.size % group_size == 0
    and pending.is_counting()
    and pending.announced == task.all_lookups(@plans)
    and quick_lookups.can_run(pending.announced, right)
}

inline fn MaskedSums.plan_row(
  edit self,
  scales: [Entry],
  right: Packed,
  wanted: [Entry],
  edit pending: Lookups,
  task: ProofOnly<Task>,
) {
  spec index = old @plans.size

  proved require @is_planning(task, right, pending) and 0 <= task.first_row + index < task.left.size
  proved require scales == task.scales(index)
    and wanted == task.wanted(index)
    and right.rows == task.right
  claim @is_planning(task, right, pending) and @plans.size == index + 1

  (start, scan_start) = (u32(@columns.size), u32(@scans.size))
  is_narrow = right.is_narrow(scales)
  if is_narrow and not scales.is_empty() and not wanted.is_empty() {
    append_columns(edit @columns, wanted)
    for at, scale in scales {
      invariant @scans == old @scans + task.scanned(index, at) and pending.is_counting()
      invariant pending.announced
        == old pending.announced + task.looked_up(index, at, start, @columns.size)

      if is_looked_up(scale, right, wanted.size) {
        pending.announce(scale.column, proof_only(Use { scale, start, end: @columns.size }))
      } else {
        @scans.push(scale)
      }
    }
  }

  (end, scan_end) = (u32(@columns.size), u32(@scans.size))
  plan = RowPlan { start, end, scan_start, scan_end, is_narrow }
  @plans.push(plan)
}

inline fn append_columns(edit columns: List<u32>, wanted: [Entry]) {
  claim (old columns).is_prefix_of(columns) and columns.size % group_size == 0
  claim old columns.size + wanted.size <= columns.size
  claim every at, entry in wanted { columns[old columns.size + at] == entry.column }

  for entry in wanted { columns.push(u32(entry.column)) }
  columns.grow_to(columns.size.round_up(group_size), 0)
}

// Adds a row of the product to the sink, or else returns false.
pub fn MaskedSums.try_write_row(
  edit self,
  left: ProofOnly<Matrix>,
  right: Matrix,
  packed_right: Packed,
  mask: Matrix,
  row: Size,
  choose: pure fn(Size, Size) -> Method,
  edit sink: any RowSink,
) -> Bool {
  proved require @is_ready(left.rows(), packed_right, mask, row) and sink.is_ready()
  proved require packed_right.rows == right.rows()
  claim @is_ready(left.rows(), packed_right, mask, row + 1)
  claim if result {
    sink.has_added_to(old sink)
      and ordinary.is_summed(sink.last_row(), left, right.rows(), mask, row)
  } else {
    sink.has_same_rows(old sink)
  }

  spec task = Task {
    left: left.rows(),
    right: right.rows(),
    mask: mask.rows(),
    first_row: @first_row,
  }

  spec index = row - @first_row
  plan = @plans[row - @first_row]
  if not plan.is_narrow { return false }
  if plan.start == plan.end {
    sink.push_empty_row()
    return true
  }

  wanted = mask.row(row)
  columns = @columns[plan.start..plan.start + wanted.size]
  edit sums = @sums[plan.start..plan.start + wanted.size]
  scans = @scans[plan.scan_start..plan.scan_end]
  if not scans.is_empty() {
    match choose(wanted.size, masked_array.slot_count_for(mask.column_count)) {
      :hashed => {
        @table.prepare(wanted.size)
        scan_hashed(edit @table, wanted, scans, right, edit sums)
      }
      :dense => {
        @array.prepare(mask.column_count)
        @array.add(columns, scans, packed_right, edit sums)
      }
    }
  }

  // The lookups and the scans together have added every term.
  prove every at, column in columns { sums[at] == sum_at(task.scales(index), task.right, column) }
  push_nonzero(edit sink, columns, sums)
  proof copies_make_the_row(sink.last_row(), columns, sums, task.scales(index), task.right, wanted)
  true
}

fn scan_hashed(
  edit table: HashTable,
  wanted: [Entry],
  scans: [Entry],
  right: Matrix,
  edit sums: [i32],
) {
  require wanted.size == sums.size
  proved require table.is_valid() and every column: Int { table.sum(column) == 0 }
  proved require every entry in wanted { entry.column >= 0 }
  claim table.is_clear()
  claim every at, sum in sums {
    sum == (old sums)[at] + sum_at(scans, right.rows(), wanted[at].column)
  }

  claim never allocates

  for scale in scans { right.prefetch_row(scale.column) }
  table.admit(wanted)
  for at, scale in scans {
    invariant every entry in wanted {
      table.is_admitted(entry.column)
        and table.sum(entry.column) == sum_at(scans[..at], right.rows(), entry.column)
    }

    proof ordinary.sum_of_prefix(scans, at, right.rows())
    table.add_admitted(scale.value, right.row(scale.column))
  }

  for at, entry in wanted {
    sums[at] += i32(table.get(entry.column) else panic("a narrow row can't overflow"))
  }

  table.clear()
}

inline fn push_nonzero(edit sink: any RowSink, columns: [u32], sums: [i32]) {
  proved require sink.is_ready() and terms.is_rising(columns)
  claim sink.has_added_to(old sink) and are_copied(sink.last_row(), columns, sums)

  sink.write_row(sums.size, (edit out) => copy_nonzero(columns, sums, edit out))
}

fn copy_nonzero(columns: [u32], sums: [i32], edit out: [Entry]) -> Size {
  require columns.size == sums.size, out.size == sums.size
  proved require terms.is_rising(columns)
  claim result <= out.size and are_copied(out[..result], columns, sums)
  claim never allocates

  var count = 0
  for at, sum in sums {
    invariant 0 <= count <= at and are_copied(out[..count], columns[..at], sums[..at])

    out[count] = Entry { column: columns[at], value: sum }

    count += Int(sum != 0)
  }

  count
}
