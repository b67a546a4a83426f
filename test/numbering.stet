// Squares one graph with its linked nodes numbered in several ways, on all the cores.
import random
import ../spgemm { Entry, Matrix, multiply }
import ../support/checks { confirm }
import ../support/graphs
import ../support/plain
import ../support/timing

const node_count = 1 << 20

// On four cores, leaving the work to one takes three times as long.
const most_ratio = 1.5

// The nodes from `first` on each link to `degree` of their own number, and the rest to none.
fn cluster(first: Size, size: Size, degree: Size) -> Matrix {
  var rng = random.new(7)
  graphs.adjacency(List.filled_by(node_count, node => {
    var targets = Set<Int>()
    while first <= node < first + size and targets.size < degree { targets.add(rng.below(size)) }
    targets.map(target => Entry(first + target, 1))
  }))
}

fn check_cluster(size: Size, degree: Size) {
  front = cluster(0, size, degree)
  for first in [node_count / 2, node_count - size] {
    moved = cluster(first, size, degree)
    (name, total) = ("{size} nodes from {first}", size * degree * degree)
    confirm(name, is_renumbered(multiply(moved, moved), multiply(front, front), first, total))
    timing.check_ratio(
      name,
      most_ratio,
      () => multiply(moved, moved),
      () => multiply(front, front),
      clock: :since_boot,
    )
  }
}

// Whether two squares are the same but for the numbering, and have the right total.
fn is_renumbered(moved: Matrix, front: Matrix, first: Size, total: Int) -> Bool {
  graphs.total(moved) == total
    and moved.entry_count() == front.entry_count()
    and every row in first..node_count {
      moved.row(row) == front.row(row - first).map(it => Entry(first + it.column, it.value))
    }
}

// These nodes are all in one band, which several jobs write, and whose square needs several pages.
fn check_split_band() {
  graph = cluster(node_count - 4000, 4000, 50)
  squares = [
    multiply(graph, graph),
    multiply(graph, graph, graph),
    multiply(graph, graph, limit: 9),
  ]
  for at, square in squares {
    rows = List.filled_by(node_count, row => copy square.row(row))
    confirm("square {at} of a split band", square == graphs.pushed(node_count, rows))
  }

  confirm("a split band, under a mask", squares[1] == plain.multiply(graph, graph, graph))
}

fn main() {
  check_cluster(1 << 15, 50)
  check_cluster(1 << 10, 500)
  check_split_band()
}
