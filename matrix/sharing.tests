import random
import ../spgemm { Matrix, multiply }
import ../support/model { grid }

test "a band isn't split for the sake of one long row" {
  jobs = divide_rows(1 << 20, usual_job_count, may_split_bands: true, (from, to) => {
    to - from + if from <= 999_999 < to { 1 << 30 } else { 0 }
  })

  expect jobs.all(job => pages.starts_band(job.first_row))
}

test "no job gets most of the work, wherever the busy rows are and however few" (seed: Int) {
  var rng = random.new(seed)
  busy_count = 64 + rng.below(1 << rng.below(18))
  (first, row_work) = (rng.below(1 << rng.below(22)), (1 << 30) / busy_count)
  row_count = first + busy_count + rng.below(1 << rng.below(22))
  jobs = divide_rows(row_count, usual_job_count, may_split_bands: true, (from, to) => {
    to - from + row_work * max(min(to, first + busy_count) - max(from, first), 0)
  })

  for job in jobs {
    busy_rows = min(job.end_row, first + busy_count) - max(job.first_row, first)
    expect busy_rows <= 2 * busy_count / 5
  }
}

test "the first entry that overflows is reported, whichever job finds it" {
  right = grid([List.filled(100, 2)])
  largest = Int.max_value()
  left = grid(List.filled_by(1000, row => [if row == 400 or row == 900 { largest } else { 1 }]))
  expect multiply(left, right) fails :overflow(400, 0)
}

test "a product is stored alike if several jobs had to share one of its bands" {
  right = grid([List.filled(1000, 1)])
  first = each(2048, 2140, 2260)
  left = grid(List.filled_by(2400, row => [Int(first <= row < first + 140)]))
  var pushed = Matrix(1000)
  for row in 0..2400 { pushed.push_row(right.row(0)[..1000 * left.get(row, 0)]) }
  is_same = multiply(left, right) == pushed
  expect is_same
}
