// Divides a matrix's rows into jobs of about equal work, for the cores to share.
import ../matrix { Entry }
import ./pages { PagedRows }

// Work is divided into about this many jobs for the cores to share, if there's enough of it.
pub const usual_job_count = 64

// It isn't worth waking another core for fewer entries or terms than this.
const min_job_size = 1 << 14

// A band with less work couldn't give each of four cores a job, so it isn't worth copying.
const min_split_band_size = 4 * min_job_size

// The rows first_row..end_row.
pub data RowRange { first_row: Size, end_row: Size }

// Whether the ranges take each row once, in order.
pub spec fn covers(ranges: [RowRange], row_count: Int) -> Bool { covers_from(ranges, 0, row_count) }

pub spec fn covers_from(ranges: [RowRange], first_row: Int, end_row: Int) -> Bool {
  (every at, range in ranges {
    range.first_row == (if at == 0 { first_row } else { ranges[at - 1].end_row })
      and first_row <= range.first_row < range.end_row <= end_row
  }) and end_row == if ranges.size == 0 { first_row } else { ranges[ranges.size - 1].end_row }
}

// Divides a matrix's rows into jobs of about equal work, given the work in each range of rows.
// A band that's split has to be copied afterward, so that only pays if the work is more than
// copying.
pub fn divide_rows(
  row_count: Size,
  most_jobs: Size,
  may_split_bands: Bool,
  work_in: fn(Size, Size) -> Int,
) -> List<RowRange> {
  claim covers(result, row_count)

  var runs = weigh_runs(row_count, pages.band_end, work_in)
  total = runs.sum(((_, work)) => work)
  job_size = max(min_job_size, total.ceil_div(most_jobs))

  // A band is only split if it would leave most of the cores idle.
  busy = runs.filter_map(((band, work)) => {
    is_busy = may_split_bands and work > max(total / 3, min_split_band_size)
    if is_busy and is_spread(band, work, work_in) { band } else { none }
  })

  if not busy.is_empty() {
    runs = weigh_runs(row_count, row => {
      is_busy = busy.any(band => band.first_row <= row < band.end_row)
      if is_busy { row + pages.short_band_size } else { pages.band_end(row) }
    }, work_in)
  }

  // A run goes to the job whose share of the work its middle falls in.
  var jobs = List<RowRange>(), done = 0, last_share = -1
  spec all = runs.map(run => run.0)
  for at, (run, work) in runs {
    invariant covers(jobs, if at == 0 { 0 } else { all[at - 1].end_row })

    share = (done + work / 2) / job_size
    if share == last_share { jobs[jobs.size - 1].end_row = run.end_row } else { jobs.push(run) }
    (done, last_share) = (done + work, share)
  }

  jobs
}

// Cuts the rows into runs, given where one that begins at a row ends, and finds the work in each.
fn weigh_runs(
  row_count: Size,
  end_of: fn(Size) -> Int,
  work_in: fn(Size, Size) -> Int,
) -> List<(RowRange, Int)> {
  claim covers(result.map(run => run.0), row_count)

  var runs = List<(RowRange, Int)>(), row = 0
  while row < row_count {
    invariant 0 <= row <= row_count and covers(runs.map(run => run.0), row)

    end_row = min(end_of(row), row_count)
    runs.push((RowRange { first_row: row, end_row }, work_in(row, end_row)))
    row = end_row
  }

  runs
}

// Whether splitting a band would help. It wouldn't if most of its work is in a few rows, such as a
// hub's.
fn is_spread(band: RowRange, work: Int, work_in: fn(Size, Size) -> Int) -> Bool {
  for row in band.first_row..band.end_row by pages.short_band_size {
    if 2 * work_in(row, min(row + pages.short_band_size, band.end_row)) > work { return false }
  }

  true
}

pub spec fn all_rows(parts: [PagedRows]) -> [[Entry]] {
  if parts.size == 0 {
    []
  } else {
    all_rows(parts[..parts.size - 1]) + parts[parts.size - 1].rows()
  }
}

// The job that takes a row.
pub spec fn job_of(jobs: [RowRange], row: Int) -> Int {
  if jobs.size == 0 or jobs[jobs.size - 1].first_row <= row { return jobs.size - 1 }
  job_of(jobs[..jobs.size - 1], row)
}

// Joining the jobs' parts puts each row where it belongs.
pub proof fn joins_jobs(parts: [PagedRows], jobs: [RowRange], row_count: Int) {
  require covers(jobs, row_count), parts.size == jobs.size
  require every at, job in jobs { parts[at].rows().size == job.end_row - job.first_row }
  decreases jobs.size
  claim all_rows(parts).size == row_count
  claim every row in 0..all_rows(parts).size {
    at = job_of(jobs, row)
    0 <= at < jobs.size
      and jobs[at].first_row <= row < jobs[at].end_row
      and all_rows(parts)[row] == parts[at].rows()[row - jobs[at].first_row]
  }

  last = jobs.size - 1
  if last >= 0 {
    joins_jobs(parts[..last], jobs[..last], jobs[last].first_row)
  }
}
