// Multiplies a row at a time, by Gustavson's method: row r of the product is the sum of the right
// matrix's rows, each scaled by its entry in row r of the left.
import ./accumulator { Accumulator }
import ./dense { DenseArray }
import ./hashed { HashTable }
import ./matrix { Entry, Matrix }

// Why there's no product.
pub type ProductError =
  | shape_mismatch(left_columns: Int, right_rows: Int)
  | overflow(row: Int, column: Int)

pub ProductError is Shown {
  fn text(self) -> Text {
    match self {
      :shape_mismatch(left_columns, right_rows) => {
        "the left matrix's width is {left_columns}, but the right one's height is {right_rows}"
      }
      :overflow(row, column) => "the product overflows at row {row}, column {column}"
    }
  }
}

// Where a row is summed.
pub type Method = hashed | dense

// A row is dense if it might fill at least one column in this many.
const columns_per_dense_entry = 64

// Chooses for a row that has at most `bound` entries.
pub fn method_for(bound: Size, width: Size) -> Method {
  claim if bound == width { result == :dense }

  // A short row never pays for the width of the matrix, in time or in memory.
  claim if result == :dense { width <= 64 * bound }

  if bound * columns_per_dense_entry >= width { :dense } else { :hashed }
}

// Users always get method_for as `choose`. Tests and benchmarks pass others.
pub fn multiply(left: Matrix, right: Matrix, choose: fn(Size, Size) -> Method) -> Matrix
    fails ProductError {
  if left.column_count != right.row_count() {
    fail :shape_mismatch(left.column_count, right.row_count())
  }

  width = right.column_count
  var product = Matrix(width), table = HashTable(), array = DenseArray()
  for row in 0..left.row_count() {
    scales = left.row(row)
    bound = min(count_terms(scales, right), width)
    if bound == 0 {
      product.push_empty_row()
      continue
    }

    match choose(bound, width) {
      :hashed => {
        table.prepare(bound)
        push_sums(edit product, edit table, scales, right)
      }
      :dense => {
        array.prepare(width)
        push_sums(edit product, edit array, scales, right)
      }
    }
  }

  product.shrink_to_fit()
  product
}

// Returns the number of multiplications in a row of the product.
fn count_terms(scales: [Entry], right: Matrix) -> Size {
  scales.sum(scale => right.row(scale.column).size)
}

// Adds a row to the product. It grows between the inner loops, once the row's size is known.
fn push_sums<A: Accumulator>(edit product: Matrix, edit sums: A, scales: [Entry], right: Matrix) {
  gather(edit sums, scales, right)
  product.write_row(sums.size(), (edit out) => sums.drain(edit out)) catch too_large {
    fail ProductError.overflow(product.row_count(), too_large.column)
  }
}

fn gather<A: Accumulator>(edit sums: A, scales: [Entry], right: Matrix) {
  claim never allocates

  for scale in scales { sums.add(scale.value, right.row(scale.column)) }
}
