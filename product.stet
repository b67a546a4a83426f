// Multiplies a row at a time, by Gustavson's method: row r of the product is the sum of the right
// matrix's rows, each scaled by its entry in row r of the left.
import ./accumulator { Accumulator, SumTooLarge }
import ./dense { DenseArray }
import ./hashed { HashTable }
import ./matrix { Entry, Matrix }

// Why there's no product.
pub type ProductError =
  | shape_mismatch(left_columns: Int, right_rows: Int)
  | wrong_mask_shape(expected_rows: Int, expected_columns: Int)
  | overflow(row: Int, column: Int)

pub ProductError is Shown {
  fn text(self) -> Text {
    match self {
      :shape_mismatch(left_columns, right_rows) => {
        "the left matrix's width is {left_columns}, but the right one's height is {right_rows}"
      }
      :wrong_mask_shape(rows, columns) =>
        "the mask has to be {rows} by {columns}, as the product is"
      :overflow(row, column) => "the product overflows at row {row}, column {column}"
    }
  }
}

// Where a row is summed.
pub type Method = hashed | dense

// A row is dense if it might fill at least one column in this many.
const columns_per_dense_entry = 64

// Chooses for a row that has at most `bound` entries.
pub fn method_for(bound: Size, width: Size) -> Method {
  claim if bound == width { result == :dense }

  // A short row never pays for the width of the matrix, in time or in memory.
  claim if result == :dense { width <= 64 * bound }

  if bound * columns_per_dense_entry >= width { :dense } else { :hashed }
}

// Users always get method_for as `choose`. Tests and benchmarks pass others.
pub fn multiply(
  left: Matrix,
  right: Matrix,
  mask: read Matrix?,
  choose: fn(Size, Size) -> Method,
) -> Matrix fails ProductError {
  check_shapes(left, right, mask)

  width = right.column_count
  var product = Matrix(width), table = HashTable(), array = DenseArray()
  for row in 0..left.row_count() {
    plan = plan_row(left, right, mask, row)
    if plan.bound == 0 {
      product.push_empty_row()
      continue
    }

    match choose(plan.bound, width) {
      :hashed => {
        table.prepare(plan.bound)
        push_sums(edit product, edit table, plan, right)
      }
      :dense => {
        array.prepare(width)
        push_sums(edit product, edit array, plan, right)
      }
    }
  }

  product.shrink_to_fit()
  product
}

fn check_shapes(left: Matrix, right: Matrix, mask: read Matrix?) fails ProductError {
  if left.column_count != right.row_count() {
    fail :shape_mismatch(left.column_count, right.row_count())
  }

  if mask is some(wanted)
      and (wanted.row_count() != left.row_count() or wanted.column_count != right.column_count) {
    fail :wrong_mask_shape(left.row_count(), right.column_count)
  }
}

// What's known about a row of the product before it's summed.
type RowPlan {
  scales: [Entry],   // The left matrix's row.
  wanted: [Entry]?,  // The mask's row.
  bound: Size,       // The row has at most this many entries.
}

fn plan_row(left: Matrix, right: Matrix, mask: read Matrix?, row: Size) -> RowPlan {
  scales = left.row(row)
  term_count = scales.sum(scale => right.row(scale.column).size)
  if mask is some(wanted) {
    RowPlan { scales, wanted: wanted.row(row), bound: min(term_count, wanted.row(row).size) }
  } else {
    RowPlan { scales, wanted: none, bound: min(term_count, right.column_count) }
  }
}

// Adds a row to the product, which grows between the inner loops and never inside one.
fn push_sums<A: Accumulator>(edit product: Matrix, edit sums: A, plan: RowPlan, right: Matrix) {
  gather(edit sums, plan, right)
  product.write_row(sums.size(), (edit out) => drain(edit sums, plan, edit out)) catch too_large {
    fail ProductError.overflow(product.row_count(), too_large.column)
  }
}

// Sums a row's terms. The accumulator is given the mask's columns or the terms', whichever are
// fewer, so it never holds more than the row's bound.
fn gather<A: Accumulator>(edit sums: A, plan: RowPlan, right: Matrix) {
  claim never allocates

  if plan.wanted is some(wanted) and wanted.size == plan.bound {
    sums.add(0, wanted)  // Each wanted column starts with a sum of zero.
    for scale in plan.scales { sums.add_to_existing(scale.value, right.row(scale.column)) }
  } else {
    for scale in plan.scales { sums.add(scale.value, right.row(scale.column)) }
  }
}

// Moves the wanted sums that aren't zero to the front of `out`, and returns how many there are.
fn drain<A: Accumulator>(edit sums: A, plan: RowPlan, edit out: [Entry]) -> Size fails SumTooLarge {
  claim never allocates

  wanted = plan.wanted else return sums.drain(edit out)

  // The mask is in order, so there's nothing to sort.
  var count = 0
  for entry in wanted {
    value = sums.get(entry.column) else fail SumTooLarge { column: entry.column }
    if value != 0 {
      out[count] = Entry { column: entry.column, value }
      count += 1
    }
  }

  sums.clear()
  count
}
