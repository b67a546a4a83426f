// Picks two new links for each node of a star. Its whole square has over 100 million entries and
// would take 1.6 GB, so this finishes only if the entries that aren't kept never pile up.
import tasks
import ../spgemm { Entry, Matrix }
import ../support/checks { confirm }

const node_count = 10_001
const limits = tasks.Limits { memory: 8 << 20 }

// Node 0 is linked both ways to each of the others.
fn star(weight: Int) -> Matrix {
  spokes = List.filled_by(node_count - 1, at => Entry(1 + at, weight))
  leaf: List<Entry> = [Entry(0, weight)]
  Matrix.from_rows(node_count, [spokes] + List.filled(node_count - 1, leaf))
}

// Each leaf gets the first two of the other leaves, and the hub gets nothing.
fn first_two_others(value: Int) -> Matrix {
  Matrix.from_rows(node_count, List.filled_by(node_count, node => {
    if node == 0 { return [] }
    [1, 2, 3].filter(other => other != node)[..2].map(other => Entry(other, value))
  }))
}

fn check(name: Str, expected: Matrix, product: fn() -> Matrix fails spgemm.ProductError) {
  confirm(name, tasks.isolated(limits, () => product()) == expected)
}

fn main() {
  // The second weight takes the exact path, and makes the hub's diagonal entry overflow.
  for weight in [1, 1 << 30] {
    graph = star(weight)
    check("a weight of {weight}", first_two_others(weight * weight), () => {
      spgemm.multiply(graph, graph, exclusion: graph, no_diagonal: true, limit: 2)
    })
  }

  plain = star(1)
  nothing = Matrix.from_rows(node_count, List.filled(node_count, List<Entry>()))
  check("a floor and a huge limit", nothing, () => {
    spgemm.multiply(plain, plain, no_diagonal: true, floor: 2, limit: 1 << 56)
  })

  // Work that has a limit runs on one core, so this is made again on all of them.
  best = spgemm.multiply(plain, plain, exclusion: plain, no_diagonal: true, limit: 2)
  confirm("all cores", best == first_two_others(1))
}
