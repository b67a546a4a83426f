// Multiplies a row at a time, by Gustavson's method: row r of the product is the sum of the right
// matrix's rows, each scaled by its entry in row r of the left.
import parallel
import ./accumulator { Accumulator, SumTooLarge }
import ./dense { DenseArray }
import ./hashed { HashTable }
import ./matrix { Entry, Job, Matrix }
import ./pages { Bands, Writer }

// Why there's no product.
pub type ProductError =
  | shape_mismatch(left_columns: Int, right_rows: Int)
  | wrong_mask_shape(expected_rows: Int, expected_columns: Int)
  | overflow(row: Int, column: Int)

pub ProductError is Shown {
  fn text(self) -> Text {
    match self {
      :shape_mismatch(left_columns, right_rows) => {
        "the left matrix's width is {left_columns}, but the right one's height is {right_rows}"
      }
      :wrong_mask_shape(rows, columns) =>
        "the mask has to be {rows} by {columns}, as the product is"
      :overflow(row, column) => "the product overflows at row {row}, column {column}"
    }
  }
}

// Where a row is summed.
pub type Method = hashed | dense

// A row is dense if it might fill at least one column in this many.
const columns_per_dense_entry = 64

// How many rows of the right matrix lie between asking for one and using it.
const prefetch_distance = 6

// About this many of the left matrix's entries are read to estimate the work.
const max_sampled_entries = 1024

// Chooses for a row that has at most `bound` entries.
pub fn method_for(bound: Size, width: Size) -> Method {
  claim if bound == width { result == :dense }

  // A short row never pays for the width of the matrix, in time or in memory.
  claim if result == :dense { width <= 64 * bound }

  if bound * columns_per_dense_entry >= width { :dense } else { :hashed }
}

// Users always get method_for as `choose`. Tests and benchmarks pass others.
pub fn multiply(
  left: Matrix,
  right: Matrix,
  mask: read Matrix?,
  choose: pure fn(Size, Size) -> Method,
) -> Matrix fails ProductError {
  check_shapes(left, right, mask)

  terms_per_entry = mean_terms_per_entry(left, right)
  jobs = matrix.divide_rows(left.row_count(), (first, end) => {
    end - first + terms_per_entry * left.entry_count_in(first, end)
  })

  parts = parallel.map(jobs, job => multiply_rows(left, right, mask, job, choose))
  Matrix.joined(right.column_count, parts)
}

fn multiply_rows(
  left: Matrix,
  right: Matrix,
  mask: read Matrix?,
  job: Job,
  choose: pure fn(Size, Size) -> Method,
) -> Bands fails ProductError {
  width = right.column_count
  var writer = Writer(job.first_row, job.end_row), table = HashTable(), array = DenseArray()
  for row in job.first_row..job.end_row {
    bound = row_bound(left, right, mask, row)
    if bound == 0 {
      writer.push_row([])
      continue
    }

    wanted: [Entry]? = if mask is some(marks) { marks.row(row) } else { none }
    plan = RowPlan { scales: left.row(row), upcoming: left.entries_from(row), wanted, bound }
    match choose(bound, width) {
      :hashed => {
        table.prepare(bound)
        push_sums(edit writer, edit table, plan, right)
      }
      :dense => {
        array.prepare(width)
        push_sums(edit writer, edit array, plan, right)
      }
    }
  }

  writer.finish()
}

// Estimates how many terms an entry of the left matrix gives rise to, from a sample of them.
fn mean_terms_per_entry(left: Matrix, right: Matrix) -> Int {
  var term_count = 0, sample_size = 0
  left.sample_entries(max_sampled_entries, entry => {
    term_count += right.row(entry.column).size
    sample_size += 1
  })

  term_count.ceil_div(max(sample_size, 1))
}

fn check_shapes(left: Matrix, right: Matrix, mask: read Matrix?) fails ProductError {
  if left.column_count != right.row_count() {
    fail :shape_mismatch(left.column_count, right.row_count())
  }

  if mask is some(wanted)
      and (wanted.row_count() != left.row_count() or wanted.column_count != right.column_count) {
    fail :wrong_mask_shape(left.row_count(), right.column_count)
  }
}

// A row can't have more entries than it has terms, or than there are columns that it may use.
fn row_bound(left: Matrix, right: Matrix, mask: read Matrix?, row: Size) -> Size {
  term_count = left.row(row).sum(scale => right.row(scale.column).size)
  min(term_count, if mask is some(wanted) { wanted.row(row).size } else { right.column_count })
}

// What's known about a row of the product before it's summed.
type RowPlan {
  scales: [Entry],    // The left matrix's row.
  upcoming: [Entry],  // That row and the ones below it.
  wanted: [Entry]?,   // The mask's row.
  bound: Size,        // The row has at most this many entries.
}

// Adds a row to the product, which grows between the inner loops and never inside one.
fn push_sums<A: Accumulator>(edit writer: Writer, edit sums: A, plan: RowPlan, right: Matrix) {
  gather(edit sums, plan, right)
  writer.write_row(sums.size(), (edit out) => drain(edit sums, plan, edit out)) catch too_large {
    fail ProductError.overflow(writer.next_row(), too_large.column)
  }
}

// Sums a row's terms. The accumulator is given the mask's columns or the terms', whichever are
// fewer, so it never holds more than the row's bound.
fn gather<A: Accumulator>(edit sums: A, plan: RowPlan, right: Matrix) {
  claim never allocates

  if plan.wanted is some(wanted) and wanted.size == plan.bound {
    sums.admit(wanted)
    each_scaled_row(plan, right, (scale, entries) => sums.add_admitted(scale, entries))
  } else {
    each_scaled_row(plan, right, (scale, entries) => sums.add(scale, entries))
  }
}

// Visits the right matrix's rows that make up a row of the product. They're scattered through
// memory, so it asks for later ones ahead of time, even if those belong to the next rows.
inline fn each_scaled_row(plan: RowPlan, right: Matrix, visit: fn(Int, [Entry])) {
  for at, scale in plan.scales {
    if at + 2 * prefetch_distance < plan.upcoming.size {
      right.prefetch_start(plan.upcoming[at + 2 * prefetch_distance].column)
      right.prefetch_row(plan.upcoming[at + prefetch_distance].column)
    }

    visit(scale.value, right.row(scale.column))
  }
}

// Moves the wanted sums that aren't zero to the front of `out`, and returns how many there are.
fn drain<A: Accumulator>(edit sums: A, plan: RowPlan, edit out: [Entry]) -> Size fails SumTooLarge {
  claim never allocates

  wanted = plan.wanted else return sums.drain(edit out)

  // The mask is in order, so there's nothing to sort.
  var count = 0
  for entry in wanted {
    value = sums.get(entry.column) else fail SumTooLarge { column: entry.column }
    if value != 0 {
      out[count] = Entry { column: entry.column, value }
      count += 1
    }
  }

  sums.clear()
  count
}
