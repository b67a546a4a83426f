// Multiplies a row at a time, by Gustavson's method: row r of the product is the sum of the right
// matrix's rows, each scaled by its entry in row r of the left.
part proofs/product

import parallel
import ./matrix { Entry, Matrix }
import ./matrix/pages { PagedRows, Writer }
import ./matrix/sharing { RowRange }
import ./product/choices { Choices }
import ./product/paths { Paths, Source }
import ./product/sampling
import ./quick/masked
import ./quick/packed { Packed }
import ./sifting/draft { Draft }
import ./sifting/huge
import ./sifting/sieve { Sieve }
import ./specs/best_entries
import ./specs/ordinary
import ./specs/sparse

// Why there's no product.
pub type ProductError =
  | shape_mismatch(left_columns: Int, right_rows: Int)
  | wrong_mask_shape(expected_rows: Int, expected_columns: Int)
  | wrong_exclusion_shape(expected_rows: Int, expected_columns: Int)
  | overflow(row: Int, column: Int)

pub ProductError is Shown {
  fn text(self) -> Text {
    match self {
      :shape_mismatch(left_columns, right_rows) => {
        "the left matrix's width is {left_columns}, but the right one's height is {right_rows}"
      }
      :wrong_mask_shape(rows, columns) =>
        "the mask has to be {rows} by {columns}, as the product is"
      :wrong_exclusion_shape(rows, columns) =>
        "the exclusion has to be {rows} by {columns}, as the product is"
      :overflow(row, column) => "the product overflows at row {row}, column {column}"
    }
  }
}

// Where a row is summed.
pub type Method = hashed | dense

// A row is dense if it might fill at least one column in this many.
const columns_per_dense_entry = 64

// A product with fewer terms is over before packing could pay.
const min_packed_terms = 1 << 13

// For each column that the mask wants, the jobs may spread out this many of the right matrix's
// entries in all. It was chosen by timing: with half as many, bench/load.stet's triangles had too
// few jobs for the cores to finish together.
const spread_entries_per_wanted_column = 32

// However small the mask is, there are enough jobs for four cores to have two each.
const min_masked_job_count = 8

// Chooses for a row that has at most `bound` entries, and whose dense array would have `width`
// slots.
pub fn method_for(bound: Size, width: Size) -> Method {
  claim if bound == width { result == :dense }

  // A short row never pays for the width of the matrix, in time or in memory.
  claim if result == :dense { width <= 64 * bound }

  if bound * columns_per_dense_entry >= width { :dense } else { :hashed }
}

// Packing the right matrix costs a little for each of its rows and entries, and saves more on each
// term. Under a mask each job also reads it all, and needs an array as wide as it is.
pub fn is_worth_packing(term_count: Int, right: Matrix, is_masked: Bool) -> Bool {
  // That array of two bytes a column is never larger than the matrix itself.
  claim if result and is_masked {
    2 * right.column_count <= 8 * right.row_count() + 16 * right.entry_count()
  }

  size = right.row_count() + right.entry_count()
  if is_masked {
    term_count >= min_packed_terms + size and right.column_count <= 4 * size
  } else {
    term_count >= min_packed_terms + size / 8
  }
}

// Users always get method_for and is_worth_packing. Tests and benchmarks pass others.
pub fn multiply(
  left: Matrix,
  right: Matrix,
  choices: Choices,
  choose: pure fn(Size, Size) -> Method,
  should_pack: fn(Int, Matrix, Bool) -> Bool,
) -> Matrix fails ProductError {
  claim if succeeds {
    result.row_count() == left.row_count() and result.column_count == right.column_count
  }

  claim if succeeds {
    ordinary.shapes_match(left, right, choices)
      and every row, entries in result.rows() { is_right(entries, left, right, choices, row) }
  }

  claim if fails problem {
    if ordinary.shapes_match(left, right, choices) {
      is_first_overflow(problem, left, right, choices, 0)
    } else {
      problem == shape_error(left, right, choices)
    }
  }

  check_shapes(left, right, choices)

  terms_per_entry = sampling.mean_terms_per_entry(left, right, choices.mask)
  is_packed = should_pack(terms_per_entry * left.entry_count(), right, choices.mask is not none)
    and (choices.mask is not some(marks) or masked.can_index(left, marks))
  packed = if is_packed { Packed.of(right) } else { none }

  most_jobs = if packed is not none and choices.mask is some(wanted) {
    masked_job_count(right, wanted)
  } else {
    sharing.usual_job_count
  }

  jobs = sharing.divide_rows(left.row_count(), most_jobs, may_split_bands: true, (first, end) => {
    end - first + terms_per_entry * left.entry_count_in(first, end)
  })

  parts = run_jobs(left, Source(right, packed), choices, jobs, choose)
  proof sharing.joins_jobs(parts, jobs, left.row_count())

  Matrix.joined(right.column_count, parts)
}

// Runs the jobs on all cores.
fn run_jobs(
  left: Matrix,
  source: Source,
  choices: Choices,
  jobs: [RowRange],
  choose: pure fn(Size, Size) -> Method,
) -> List<PagedRows> fails ProductError {
  proved require sharing.covers(jobs, left.row_count())
  claim if succeeds {
    result.size == jobs.size
      and every at, job in jobs { is_done(result[at], left, source.right, choices, job) }
  }

  claim if fails problem { is_first_overflow(problem, left, source.right, choices, 0) }

  reports = parallel.map(jobs, job => run_job(left, source, choices, job, choose))
  var parts = List<PagedRows>()
  for at, report in take reports {
    invariant parts.size == at
      and every i, part in parts { is_done(part, left, source.right, choices, jobs[i]) }
    invariant at == 0 or every row in 0..jobs[at - 1].end_row {
      ordinary.row_fits(left, source.right, choices, row)
    }

    match take report {
      :done(part) => parts.push(part)
      :failed(problem) => fail problem
    }
  }

  parts
}

// How a job ended. A failure is kept as a value, so that a proof can see that the first one wins.
type Report = done(PagedRows) | failed(ProductError)

fn run_job(
  left: Matrix,
  source: Source,
  choices: Choices,
  job: RowRange,
  choose: pure fn(Size, Size) -> Method,
) -> Report {
  claim is_true_report(result, left, source.right, choices, job)

  Report.done(multiply_rows(left, source, choices, job, choose)) catch problem {
    Report.failed(problem)
  }
}

pub spec fn is_right(
  entries: [Entry],
  left: Matrix,
  right: Matrix,
  choices: Choices,
  row: Int,
) -> Bool {
  opaque

  claim if result {
    sparse.is_compact(entries, right.column_count) and ordinary.row_fits(left, right, choices, row)
  }

  ordinary.is_product_row(entries, left, right, choices, row)
    and ordinary.row_fits(left, right, choices, row)
}

// Whether a failure names the first entry that overflows, from a row on.
pub spec fn is_first_overflow(
  problem: ProductError,
  left: Matrix,
  right: Matrix,
  choices: Choices,
  first_row: Int,
) -> Bool {
  problem is :overflow(row, column)
    and first_row <= row < left.row_count()
    and ordinary.is_first_overflow(left, right, choices, row, column)
    and every earlier in first_row..row { ordinary.row_fits(left, right, choices, earlier) }
}

// The failure for shapes that don't match.
pub spec fn shape_error(left: Matrix, right: Matrix, choices: Choices) -> ProductError {
  if left.column_count != right.row_count() {
    return :shape_mismatch(left.column_count, right.row_count())
  }

  if not ordinary.has_product_shape(choices.mask, left, right) {
    return :wrong_mask_shape(left.row_count(), right.column_count)
  }

  :wrong_exclusion_shape(left.row_count(), right.column_count)
}

// Each job spreads out most of the right matrix's rows again, so a small mask gets few jobs.
fn masked_job_count(right: Matrix, mask: Matrix) -> Size {
  affordable = spread_entries_per_wanted_column * mask.entry_count() / (right.entry_count() + 1)
  affordable.clamp(min_masked_job_count, sharing.usual_job_count)
}

// Makes one job's rows of the product. A row goes straight to its page, unless it has to be sifted.
// Then it's summed into a draft, or comes back as a list if its sums may not fit in 64 bits.
fn multiply_rows(
  left: Matrix,
  source: Source,
  choices: Choices,
  job: RowRange,
  choose: pure fn(Size, Size) -> Method,
) -> PagedRows fails ProductError {
  claim if succeeds { is_done(result, left, source.right, choices, job) }
  claim if succeeds {
    every row in job.first_row..job.end_row { ordinary.row_fits(left, source.right, choices, row) }
  }

  claim if fails problem {
    is_first_overflow(problem, left, source.right, choices, job.first_row)
  }

  spec right = source.right
  var writer = Writer(job.first_row, job.end_row), paths = Paths(left, source, choices.mask, job)
  var draft = Draft {}, sifter = Sieve()
  needs_sifting = choices.needs_sifting()
  for row in job.first_row..job.end_row {
    invariant paths.is_ready(row) and has_written(writer, left, right, choices, job.first_row, row)

    spec before = writer
    if not needs_sifting {
      _ = paths.write_row(row, choose, :check, edit writer)
      proof writes_one_more(writer, before, left, right, choices, job.first_row)
    } else if paths.write_row(row, choose, :list, edit draft) is some(sums) {
      kept = huge.sift(sums, choices, row, proof_only(left), proof_only(right))
      writer.push_row(kept)
      proof pushes_one_more(writer, before, kept, left, right, choices, job.first_row)
    } else {
      edit entries = draft.entries
      spec summed = entries

      // The proof can do without these steps and pushes_one_more, but then takes each importer half
      // a minute.
      prove ordinary.is_summed(summed, left, right.rows(), choices.mask, row)
      proof best_entries.summed_row_is_masked(summed, left, right, choices, row)
      sifter.sift(edit entries, choices, row)
      proof best_entries.sifting_makes_the_row(entries, summed, left, right, choices, row)
      writer.push_row(entries)
      proof pushes_one_more(writer, before, entries, left, right, choices, job.first_row)
    }
  }

  writer.finish()
}

fn check_shapes(left: Matrix, right: Matrix, choices: Choices) fails ProductError {
  claim succeeds == ordinary.shapes_match(left, right, choices)
  claim if fails problem { problem == shape_error(left, right, choices) }

  if left.column_count != right.row_count() {
    fail :shape_mismatch(left.column_count, right.row_count())
  }

  (height, width) = (left.row_count(), right.column_count)
  if not has_shape(choices.mask, height, width) { fail :wrong_mask_shape(height, width) }
  if not has_shape(choices.exclusion, height, width) { fail :wrong_exclusion_shape(height, width) }
}

fn has_shape(marks: read Matrix?, height: Size, width: Size) -> Bool {
  marks is not some(given) or (given.row_count() == height and given.column_count == width)
}
