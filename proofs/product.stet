// Why the jobs' rows make up the product, and the first failure is the first overflow.
part of product

spec fn is_true_report(
  report: Report,
  left: Matrix,
  right: Matrix,
  choices: Choices,
  job: RowRange,
) -> Bool {
  match report {
    :done(part) => is_done(part, left, right, choices, job)
      and every row in job.first_row..job.end_row { ordinary.row_fits(left, right, choices, row) }
    :failed(problem) => is_first_overflow(problem, left, right, choices, job.first_row)
  }
}

spec fn is_done(
  part: PagedRows,
  left: Matrix,
  right: Matrix,
  choices: Choices,
  job: RowRange,
) -> Bool {
  part.is_valid()
    and part.rows().size == job.end_row - job.first_row
    and every at, entries in part.rows() {
      is_right(entries, left, right, choices, job.first_row + at)
    }
}

// Whether the writer has the product's rows first_row..end_row.
spec fn has_written(
  writer: Writer,
  left: Matrix,
  right: Matrix,
  choices: Choices,
  first_row: Int,
  end_row: Int,
) -> Bool {
  writer.is_ready()
    and writer.next_row() == end_row
    and writer.rows.size == end_row - first_row
    and (every at, entries in writer.rows {
      is_right(entries, left, right, choices, first_row + at)
    })
    and every row in first_row..end_row { ordinary.row_fits(left, right, choices, row) }
}

proof fn writes_one_more(
  writer: Writer,
  before: Writer,
  left: Matrix,
  right: Matrix,
  choices: Choices,
  first_row: Int,
) {
  spec row = before.next_row()

  require has_written(before, left, right, choices, first_row, row), writer.has_added_to(before)
  require ordinary.is_summed(writer.last_row(), left, right.rows(), choices.mask, row)
  require not choices.needs_sifting()

  claim has_written(writer, left, right, choices, first_row, row + 1)

  ordinary.sums_make_the_row(writer.last_row(), left, right, choices, row)
}

proof fn pushes_one_more(
  writer: Writer,
  before: Writer,
  entries: [Entry],
  left: Matrix,
  right: Matrix,
  choices: Choices,
  first_row: Int,
) {
  spec row = before.next_row()

  require has_written(before, left, right, choices, first_row, row)
  require writer.is_ready(), writer.rows == before.rows + [entries], writer.next_row() == row + 1
  require ordinary.is_product_row(entries, left, right, choices, row)
  require ordinary.row_fits(left, right, choices, row)

  claim has_written(writer, left, right, choices, first_row, row + 1)
}
