// Multiplies a row at a time, by Gustavson's method: row r of the product is the sum of the right
// matrix's rows, each scaled by its entry in row r of the left.
import parallel
import ./exact { ExactSums }
import ./masked { MaskedSums }
import ./matrix { Job, Matrix }
import ./packed { Packed }
import ./pages { Bands, Writer }
import ./quick { QuickSums }

// Why there's no product.
pub type ProductError =
  | shape_mismatch(left_columns: Int, right_rows: Int)
  | wrong_mask_shape(expected_rows: Int, expected_columns: Int)
  | overflow(row: Int, column: Int)

pub ProductError is Shown {
  fn text(self) -> Text {
    match self {
      :shape_mismatch(left_columns, right_rows) => {
        "the left matrix's width is {left_columns}, but the right one's height is {right_rows}"
      }
      :wrong_mask_shape(rows, columns) =>
        "the mask has to be {rows} by {columns}, as the product is"
      :overflow(row, column) => "the product overflows at row {row}, column {column}"
    }
  }
}

// Where a row is summed.
pub type Method = hashed | dense

// A row is dense if it might fill at least one column in this many.
const columns_per_dense_entry = 64

// A product with fewer terms is over before packing could pay.
const min_packed_terms = 1 << 13

// About this many of the left matrix's entries are read to estimate the work.
const max_sampled_entries = 1024

// Chooses for a row that has at most `bound` entries, and whose dense array would have `width`
// slots.
pub fn method_for(bound: Size, width: Size) -> Method {
  claim if bound == width { result == :dense }

  // A short row never pays for the width of the matrix, in time or in memory.
  claim if result == :dense { width <= 64 * bound }

  if bound * columns_per_dense_entry >= width { :dense } else { :hashed }
}

// Packing the right matrix costs a little for each of its rows and entries, and saves more on each
// term. Under a mask each job also reads it all, and needs an array as wide as it is.
pub fn is_worth_packing(term_count: Int, right: Matrix, is_masked: Bool) -> Bool {
  // That array of two bytes a column is never larger than the matrix itself.
  claim if result and is_masked {
    2 * right.column_count <= 8 * right.row_count() + 16 * right.entry_count()
  }

  size = right.row_count() + right.entry_count()
  if is_masked {
    term_count >= min_packed_terms + size and right.column_count <= 4 * size
  } else {
    term_count >= min_packed_terms + size / 8
  }
}

// Users always get method_for and is_worth_packing. Tests and benchmarks pass others.
pub fn multiply(
  left: Matrix,
  right: Matrix,
  mask: read Matrix?,
  choose: pure fn(Size, Size) -> Method,
  should_pack: fn(Int, Matrix, Bool) -> Bool,
) -> Matrix fails ProductError {
  check_shapes(left, right, mask)

  terms_per_entry = mean_terms_per_entry(left, right)
  is_packed = should_pack(terms_per_entry * left.entry_count(), right, mask is not none)
    and (mask is not some(marks) or masked.can_index(left, marks))
  packed = if is_packed { Packed.of(right) } else { none }

  most_jobs = if packed is not none and mask is some(wanted) {
    masked_job_count(right, wanted)
  } else {
    matrix.usual_job_count
  }

  jobs = matrix.divide_rows(left.row_count(), most_jobs, (first, end) => {
    end - first + terms_per_entry * left.entry_count_in(first, end)
  })

  parts = parallel.map(jobs, job => multiply_rows(left, right, packed, mask, job, choose))
  Matrix.joined(right.column_count, parts)
}

// Each job spreads out most of the right matrix's rows again, so a small mask gets few jobs.
fn masked_job_count(right: Matrix, mask: Matrix) -> Size {
  (32 * mask.entry_count() / (right.entry_count() + 1)).clamp(8, matrix.usual_job_count)
}

// Tries each row with the code for small numbers, and sums it exactly if that gives up.
fn multiply_rows(
  left: Matrix,
  right: Matrix,
  packed_right: read Packed?,
  mask: read Matrix?,
  job: Job,
  choose: pure fn(Size, Size) -> Method,
) -> Bands fails ProductError {
  var writer = Writer(job.first_row, job.end_row), exact = ExactSums()
  packed = packed_right else {
    for _ in job.first_row..job.end_row { exact.write_row(left, right, mask, choose, edit writer) }
    return writer.finish()
  }

  if mask is some(wanted) {
    var sums = MaskedSums(left, packed, wanted, job)
    for _ in job.first_row..job.end_row {
      if sums.try_write_row(proof_only(left), right, packed, wanted, choose, edit writer) {
        continue
      }

      exact.write_row(left, right, mask, choose, edit writer)
    }
  } else {
    var sums = QuickSums()
    for _ in job.first_row..job.end_row {
      if sums.try_write_row(left, packed, choose, edit writer) { continue }
      exact.write_row(left, right, mask, choose, edit writer)
    }
  }

  writer.finish()
}

// Estimates how many terms an entry of the left matrix gives rise to, from a sample of them.
fn mean_terms_per_entry(left: Matrix, right: Matrix) -> Int {
  var term_count = 0, sample_size = 0
  left.sample_entries(max_sampled_entries, entry => {
    term_count += right.row(entry.column).size
    sample_size += 1
  })

  term_count.ceil_div(max(sample_size, 1))
}

fn check_shapes(left: Matrix, right: Matrix, mask: read Matrix?) fails ProductError {
  if left.column_count != right.row_count() {
    fail :shape_mismatch(left.column_count, right.row_count())
  }

  if mask is some(wanted)
      and (wanted.row_count() != left.row_count() or wanted.column_count != right.column_count) {
    fail :wrong_mask_shape(left.row_count(), right.column_count)
  }
}
