// Sums a row of any product, however wide the matrix is and however large its numbers are.
import ./accumulator { Accumulator, SumTooLarge }
import ./dense { DenseArray }
import ./hashed { HashTable }
import ./matrix { Entry, Matrix }
import ./pages { Writer }
import ./product { Method, ProductError }

// How many rows of the right matrix lie between asking for one and using it.
const prefetch_distance = 6

pub type ExactSums { table: HashTable = HashTable(), array: DenseArray = DenseArray() }

pub fn ExactSums.new() -> ExactSums { ExactSums {} }

// Adds the next row of the product to the writer.
pub fn ExactSums.write_row(
  edit self,
  left: Matrix,
  right: Matrix,
  mask: read Matrix?,
  choose: pure fn(Size, Size) -> Method,
  edit writer: Writer,
) fails ProductError {
  row = writer.next_row()
  bound = row_bound(left, right, mask, row)
  if bound == 0 {
    writer.push_row([])
    return
  }

  wanted: [Entry]? = if mask is some(marks) { marks.row(row) } else { none }
  plan = RowPlan { scales: left.row(row), upcoming: left.entries_from(row), wanted, bound }
  match choose(bound, right.column_count) {
    :hashed => {
      @table.prepare(bound)
      push_sums(edit writer, edit @table, plan, right)
    }
    :dense => {
      @array.prepare(right.column_count)
      push_sums(edit writer, edit @array, plan, right)
    }
  }
}

// A row can't have more entries than it has terms, or than there are columns that it may use.
fn row_bound(left: Matrix, right: Matrix, mask: read Matrix?, row: Size) -> Size {
  term_count = left.row(row).sum(scale => right.row(scale.column).size)
  min(term_count, if mask is some(wanted) { wanted.row(row).size } else { right.column_count })
}

// What's known about a row of the product before it's summed.
type RowPlan {
  scales: [Entry],    // The left matrix's row.
  upcoming: [Entry],  // That row and the ones below it.
  wanted: [Entry]?,   // The mask's row.
  bound: Size,        // The row has at most this many entries.
}

// Adds a row to the product, which grows between the inner loops and never inside one.
fn push_sums<A: Accumulator>(edit writer: Writer, edit sums: A, plan: RowPlan, right: Matrix) {
  gather(edit sums, plan, right)
  writer.write_row(sums.size(), (edit out) => drain(edit sums, plan, edit out)) catch too_large {
    fail ProductError.overflow(writer.next_row(), too_large.column)
  }
}

// Sums a row's terms. The accumulator is given the mask's columns or the terms', whichever are
// fewer, so it never holds more than the row's bound.
fn gather<A: Accumulator>(edit sums: A, plan: RowPlan, right: Matrix) {
  claim never allocates

  if plan.wanted is some(wanted) and wanted.size == plan.bound {
    sums.admit(wanted)
    each_scaled_row(plan, right, (scale, entries) => sums.add_admitted(scale, entries))
  } else {
    each_scaled_row(plan, right, (scale, entries) => sums.add(scale, entries))
  }
}

// Visits the right matrix's rows that make up a row of the product. They're scattered through
// memory, so it asks for later ones ahead of time, even if those belong to the next rows.
inline fn each_scaled_row(plan: RowPlan, right: Matrix, visit: fn(Int, [Entry])) {
  for at, scale in plan.scales {
    if at + 2 * prefetch_distance < plan.upcoming.size {
      right.prefetch_start(plan.upcoming[at + 2 * prefetch_distance].column)
      right.prefetch_row(plan.upcoming[at + prefetch_distance].column)
    }

    visit(scale.value, right.row(scale.column))
  }
}

// Moves the wanted sums that aren't zero to the front of `out`, and returns how many there are.
fn drain<A: Accumulator>(edit sums: A, plan: RowPlan, edit out: [Entry]) -> Size fails SumTooLarge {
  claim never allocates

  wanted = plan.wanted else return sums.drain(edit out)

  // The mask is in order, so there's nothing to sort.
  var count = 0
  for entry in wanted {
    value = sums.get(entry.column) else fail SumTooLarge { column: entry.column }
    if value != 0 {
      out[count] = Entry { column: entry.column, value }
      count += 1
    }
  }

  sums.clear()
  count
}
