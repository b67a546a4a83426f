// Checks products whose jobs share one band, on four cores and on one, and products that fill a
// page exactly.
import cores
import ../spgemm { Entry, Matrix, multiply }
import ../support/checks { WrongAnswer, confirm }
import ../support/graphs

// All the work is in the last 300 rows, which are in one band.
fn late_rows() -> List<List<Entry>> {
  List.filled_by(40_960 + 300, row => if row < 40_960 { [] } else { [Entry(0, 1)] })
}

fn ones_and_a_two() -> List<Entry> {
  List.filled_by(1000, column => Entry(column, 1 + Int(column == 700)))
}

fn check_change_in_shared_band() {
  (left, full) = (late_rows(), ones_and_a_two())
  var rows = left.map(row => copy full[..1000 * row.size])
  var product = multiply(Matrix.from_rows(1, left), Matrix.from_rows(1000, [full]))
  confirm("a shared band", product.entry_count() == 300_000 and graphs.total(product) == 300_300)
  confirm("a shared band's pages", product == graphs.pushed(1000, rows))

  product.add_at(41_000, 700, -2)
  _ = rows[41_000].remove(700)
  confirm("a change in a shared band", product.entry_count() == 299_999)
  confirm("a changed band's pages", product == graphs.pushed(1000, rows))
}

fn check_overflow_in_shared_band(limit: Size?) {
  var rows = late_rows()
  for row in [41_100, 41_200] { rows[row] = [Entry(0, 1 << 62)] }
  (left, right) = (Matrix.from_rows(1, rows), Matrix.from_rows(1000, [ones_and_a_two()]))
  _ = multiply(left, right, limit: limit) catch problem {
    if problem == :overflow(41_100, 700) { return }
    fail problem
  }

  fail WrongAnswer { name: "an overflow in a shared band" }
}

// The first two rows fill a page exactly, unless the limit takes an entry from each.
fn check_full_page() {
  width = 1 << 19
  ones = List.filled_by(width, column => Entry(column, 1))
  var right = Matrix.from_rows(width, [ones, ones, [Entry(0, 1)]])
  identity = Matrix.from_rows(3, List.filled_by(3, row => [Entry(row, 1)]))
  confirm("a full page", multiply(identity, right) == right)
  confirm("a full page, under a mask", multiply(identity, right, mask: right) == right)

  limited = multiply(identity, right, limit: width - 1)
  for row in 0..2 { right.add_at(row, width - 1, -1) }
  confirm("a page that's nearly full", limited == right)
}

fn main() {
  for core_count in [4, 1] {
    cores.at_most(core_count)
    check_change_in_shared_band()
    check_overflow_in_shared_band(none)
    check_overflow_in_shared_band(1)
    check_full_page()
  }
}
