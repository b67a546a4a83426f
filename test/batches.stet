// Multiplies a few masked rows at a time by a large matrix. Each call has to cost about as much as
// the columns that it wants, and not as much as the matrix.
import tasks
import ../spgemm { Entry, Matrix, multiply }
import ../support/checks { confirm }
import ../support/graphs

const node_count = 1_000_000

// Each check takes a few hundredths of a second, and reading the matrix in each call takes seconds.
const limits = tasks.Limits { cpu: :total(500ms) }

fn check_wheel() {
  links = graphs.wheel(node_count)
  graph = graphs.adjacency(links)
  six = Matrix.from_rows(node_count, links[1..7])
  scores = quick_product(six, graph, mask: six)
  confirm("the first of six rows", scores.row(0) == [Entry(0, 2), Entry(2, 1), Entry(999_999, 1)])
  confirm("the last of six rows", scores.row(5) == [Entry(0, 2), Entry(5, 1), Entry(7, 1)])
  for size in [5, 10, 100, 1000] {
    batches = links[1..20_001].chunks(size).map(rows => Matrix.from_rows(node_count, rows))
    products =
      tasks.isolated(limits, () => batches.map(batch => multiply(batch, graph, mask: batch)))
    confirm("the entries in batches of {size}", products.sum(it => it.entry_count()) == 60_000)
    confirm("the total of batches of {size}", products.sum(graphs.total) == 80_000)
  }
}

fn check_one_long_row() {
  width = 10_000_000
  right = Matrix.from_rows(width, [List.filled_by(width, column => Entry(column, 1))])
  left = Matrix.from_rows(1, [[Entry(0, 1)], [Entry(0, 1)]])
  mask = Matrix.from_rows(width, [[Entry(0, 1)], [Entry(1, 1)]])
  confirm("one long row", quick_product(left, right, mask) == mask)
}

// Returns a product, once it has been made a thousand times within the limits.
fn quick_product(left: Matrix, right: Matrix, mask: Matrix) -> Matrix {
  tasks.isolated(limits, () => {
    for _ in 0..1000 { _ = multiply(left, right, mask) }
  })

  multiply(left, right, mask)
}

fn main() {
  check_wheel()
  check_one_long_row()
}
