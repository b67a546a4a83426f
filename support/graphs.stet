// Made-up graphs, which are the same on every run. Each is a list of entries for each node, in no
// order, as an analyst would have them.
import random
import ../spgemm { Entry, Matrix }

pub type Graph = List<List<Entry>>

pub fn adjacency(graph: Graph) -> Matrix { Matrix.from_rows(graph.size, graph) }

// Builds a matrix a row at a time, which lays out its pages without any jobs.
pub fn pushed(width: Size, rows: [List<Entry>]) -> Matrix {
  var matrix = Matrix(width)
  for row in rows { matrix.push_row(row) }
  matrix
}

// Returns the sum of a matrix's entries.
pub fn total(matrix: Matrix) -> Int {
  var sum = 0
  for row in 0..matrix.row_count() { sum += matrix.row(row).sum(entry => entry.value) }
  sum
}

// Each node links to the next `degree` of them.
pub fn ring(node_count: Size, degree: Size) -> Graph {
  List.filled_by(node_count, node => {
    List.filled_by(degree, at => Entry((node + 1 + at) % node_count, 1))
  })
}

// Node 0 is a hub that's linked both ways to all the others, and those make a ring.
pub fn wheel(node_count: Size, weight: Int = 1) -> Graph {
  ring_size = node_count - 1
  List.filled_by(node_count, node => {
    if node == 0 {
      return List.filled_by(ring_size, at => Entry(1 + at, weight))
    }

    [0, 1 + node % ring_size, 1 + (node - 2).floor_mod(ring_size)].map(to => Entry(to, weight))
  })
}

// Each node links to between `fewest` and `most` others, chosen at random.
pub fn scattered(node_count: Size, fewest: Size, most: Size) -> Graph {
  var rng = random.new(1)
  List.filled_by(node_count, node => {
    degree = fewest + rng.below(most - fewest + 1)
    links_from(node, List.filled_by(degree, _ => rng.below(node_count)))
  })
}

// Each cell of a square links to itself and to the eight around it.
pub fn mesh(side: Size) -> Graph {
  List.filled_by(side * side, cell => {
    var targets = List<Int>()
    for y in max(cell / side - 1, 0)..min(cell / side + 2, side) {
      for x in max(cell % side - 1, 0)..min(cell % side + 2, side) { targets.push(y * side + x) }
    }

    links_from(cell, targets)
  })
}

// An undirected R-MAT graph of 2^scale nodes, a few of which have most of the links, as in a social
// network. Its nodes are shuffled, and have a little under `degree` links on average.
pub fn social(scale: Size, degree: Size) -> Graph {
  var rng = random.new(2), names = List.filled_by(1 << scale, node => node)
  rng.shuffle(edit names)
  var targets = List.filled(1 << scale, List<Int>())
  for _ in 0..(degree << scale) / 2 {
    var from = 0, to = 0
    for _ in 0..scale {
      roll = rng.below(100)
      from = 2 * from + Int(roll >= 76)
      to = 2 * to + Int(57 <= roll < 76 or roll >= 95)
    }

    if from == to { continue }
    targets[names[from]].push(names[to])
    targets[names[to]].push(names[from])
  }

  List.filled_by(targets.size, node => links_from(node, targets[node]))
}

// Returns `count` rows that each mark one node that has links.
pub fn starting_rows(graph: Graph, count: Size) -> List<List<Entry>> {
  var rng = random.new(3), rows = List<List<Entry>>()
  while rows.size < count {
    node = rng.below(graph.size)
    if not graph[node].is_empty() { rows.push([Entry(node, 1)]) }
  }

  rows
}

// Seven links in eight have a weight of 1, and the rest a small count. It's the same both ways.
fn links_from(node: Int, targets: [Int]) -> List<Entry> {
  Set.of(targets).map(target => {
    Entry(target, if (node + target) % 8 == 0 { 2 + (node ^ target) % 7 } else { 1 })
  })
}
