import random

test "a band isn't split for the sake of one long row" {
  jobs = divide_rows(1 << 20, usual_job_count, may_split_bands: true, (from, to) => {
    to - from + if from <= 999_999 < to { 1 << 30 } else { 0 }
  })

  expect jobs.all(job => pages.starts_band(job.first_row))
}

test "no job gets most of the work, wherever the busy rows are and however few" (seed: Int) {
  var rng = random.new(seed)
  busy_count = 64 + rng.below(1 << rng.below(18))
  (first, row_work) = (rng.below(1 << rng.below(22)), (1 << 30) / busy_count)
  row_count = first + busy_count + rng.below(1 << rng.below(22))
  jobs = divide_rows(row_count, usual_job_count, may_split_bands: true, (from, to) => {
    to - from + row_work * max(min(to, first + busy_count) - max(from, first), 0)
  })

  for job in jobs {
    busy_rows = min(job.end_row, first + busy_count) - max(job.first_row, first)
    expect busy_rows <= 2 * busy_count / 5
  }
}
