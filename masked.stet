// Sums a job's rows under a mask, if their numbers are small. It gives up on any other row.
//
// A row of the right matrix is scanned into a hash table or a dense array as usual, unless it's
// long beside the mask's row. Then nearly all its terms would be dropped, so the wanted ones are
// looked up.
import ./accumulator { Accumulator }
import ./hashed { HashTable }
import ./lookups { Lookup, Lookups, Use, group_size }
import ./matrix { Entry, Job, Matrix }
import ./packed { Packed }
import ./pages { Writer }
import ./product { Method }
import ./ranked { RankedArray }

// Where a row's part of `columns` and `sums` is, and its part of `scans`.
data RowPlan { start: u32, end: u32, scan_start: u32, scan_end: u32, is_narrow: Bool }

pub type MaskedSums {
  first_row: Size,
  plans: List<RowPlan> = [],

  // Each row's wanted columns, and their sums. The padding is column 0, whose sum is ignored.
  columns: List<u32> = [],
  sums: List<i32> = [],

  // The left matrix's entries whose rows weren't looked up.
  scans: List<Entry> = [],
  table: HashTable = HashTable(),
  array: RankedArray = RankedArray(),
}

// Whether positions in all those lists fit in 32 bits.
pub fn can_index(left: Matrix, mask: Matrix) -> Bool {
  max(left.entry_count(), mask.entry_count() + group_size * mask.row_count()) <= u32.max_value()
}

// Looking up a column takes about half as long as scanning a term.
inline fn is_looked_up(scale: Entry, right: Packed, wanted_count: Size) -> Bool {
  i16.of(scale.value) is not none
    and (wanted_count <= group_size or wanted_count <= 2 * right.row_size(scale.column))
}

// Plans the job's rows, and does all their lookups.
pub fn MaskedSums.new(left: Matrix, right: Packed, mask: Matrix, job: Job) -> MaskedSums {
  var masked = MaskedSums { first_row: job.first_row }, pending = Lookups(left.column_count)
  row_count = job.end_row - job.first_row
  masked.plans.reserve_exact(row_count)
  wanted_count = mask.entry_count_in(job.first_row, job.end_row)
  masked.columns.reserve_exact(wanted_count + group_size * row_count)
  for row in job.first_row..job.end_row {
    masked.plan_row(left.row(row), right, mask.row(row), edit pending)
  }

  pending.make_room()
  for index, plan in masked.plans {
    if plan.start == plan.end { continue }
    wanted = mask.row(job.first_row + index)
    for scale in left.row(job.first_row + index) {
      if not is_looked_up(scale, right, wanted.size) { continue }
      pending.add(scale.column, Lookup {
        start: plan.start,
        end: plan.end,
        factor: i16(scale.value),
      })
    }
  }

  masked.sums = List.filled(masked.columns.size, 0)
  var values = List.filled(mask.column_count, i16(0))
  pending.run(right, masked.columns, edit masked.sums, edit values)
  masked
}

inline fn MaskedSums.plan_row(
  edit self,
  scales: [Entry],
  right: Packed,
  wanted: [Entry],
  edit pending: Lookups,
) {
  (start, scan_start) = (u32(@columns.size), u32(@scans.size))
  is_narrow = right.is_narrow(scales)
  if is_narrow and not scales.is_empty() and not wanted.is_empty() {
    for entry in wanted { @columns.push(u32(entry.column)) }
    @columns.grow_to(@columns.size.round_up(group_size), 0)
    for scale in scales {
      if is_looked_up(scale, right, wanted.size) {
        pending.announce(scale.column, proof_only(Use { scale, start, end: @columns.size }))
      } else {
        @scans.push(scale)
      }
    }
  }

  (end, scan_end) = (u32(@columns.size), u32(@scans.size))
  @plans.push(RowPlan { start, end, scan_start, scan_end, is_narrow })
}

// Adds the next row of the product to the writer, or else returns false.
pub fn MaskedSums.try_write_row(
  edit self,
  right: Matrix,
  packed_right: Packed,
  mask: Matrix,
  choose: pure fn(Size, Size) -> Method,
  edit writer: Writer,
) -> Bool {
  plan = @plans[writer.next_row() - @first_row]
  if not plan.is_narrow { return false }

  wanted = mask.row(writer.next_row()).first_items(plan.end - plan.start)
  columns = @columns[plan.start..plan.start + wanted.size]
  edit sums = @sums[plan.start..plan.start + wanted.size]
  scans = @scans[plan.scan_start..plan.scan_end]
  if not scans.is_empty() {
    match choose(wanted.size, ranked.slot_count_for(mask.column_count)) {
      :hashed => {
        @table.prepare(wanted.size)
        scan_hashed(edit @table, wanted, scans, right, edit sums)
      }
      :dense => {
        @array.prepare(mask.column_count)
        @array.add(columns, scans, packed_right, edit sums)
      }
    }
  }

  writer.write_row(sums.size, (edit out) => copy_nonzero(columns, sums, edit out))
  true
}

fn scan_hashed(
  edit table: HashTable,
  wanted: [Entry],
  scans: [Entry],
  right: Matrix,
  edit sums: [i32],
) {
  require wanted.size == sums.size
  claim never allocates

  for scale in scans { right.prefetch_row(scale.column) }
  table.admit(wanted)
  for scale in scans { table.add_admitted(scale.value, right.row(scale.column)) }
  for at, entry in wanted {
    sums[at] += i32(table.get(entry.column) else panic("a narrow row can't overflow"))
  }

  table.clear()
}

fn copy_nonzero(columns: [u32], sums: [i32], edit out: [Entry]) -> Size {
  require columns.size == sums.size, out.size == sums.size
  claim never allocates

  var count = 0
  for at, sum in sums {
    out[count] = Entry { column: columns[at], value: sum }
    count += Int(sum != 0)
  }

  count
}
