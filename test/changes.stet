// Changes large matrices, and compares each with the one that building it again gives.
import random
import tasks
import ../matrix/pages { max_page_size }
import ../spgemm { Entry, Matrix }
import ../support/checks { confirm }
import ../support/graphs

const node_count = 1_000_000

// A thousand changes take under a second, and as many builds would take minutes.
const limits = tasks.Limits { cpu: :total(5s) }

fn with_new_links(take graph: Matrix) -> Matrix {
  for i in 0..1000 { graph.add_at(1000 * i, 1000 * i + 500, 1) }

  graph
}

fn check_ring() {
  var links = graphs.ring(node_count, 10)
  graph = graphs.adjacency(links)
  changed = tasks.isolated(limits, () => with_new_links(graph))
  for i in 0..1000 { links[1000 * i].push(Entry(1000 * i + 500, 1)) }

  expected = List.filled_by(10, at => Entry(1001 + at, 1)) + [Entry(1500, 1)]
  confirm("the ring's links", changed.entry_count() == 10_001_000 and changed.row(1000) == expected)
  confirm("the ring's pages", changed == graphs.adjacency(links))
}

// Rows that are each within an entry of filling a page, half of one or none, so that many changes
// move a row to another page. The last few are in a second band.
fn check_page_turns(seed: Int) {
  var rng = random.new(seed)
  var rows = List.filled_by(11, _ => {
    size = [1, 1, max_page_size / 2, max_page_size / 2, max_page_size][rng.below(5)]
    List.filled_by(size - rng.below(2), column => Entry(column, 1))
  })

  width = 2 * max_page_size
  var matrix = Matrix.from_rows(width, rows)
  for step in 0..20 {
    row = rng.below(rows.size)
    if rng.below(2) == 0 and rows[row].pop() is some(last) {
      matrix.add_at(row, last.column, -1)
    } else {
      column = rows[row].size
      matrix.add_at(row, column, 1)
      rows[row].push(Entry(column, 1))
    }

    confirm("step {step} of seed {seed}", matrix == Matrix.from_rows(width, rows))
  }
}

fn main() {
  check_ring()
  for seed in 0..6 { check_page_turns(seed) }
}
