// Adjacency matrices of made-up graphs, which are the same on every run.
import random
import ../spgemm { Entry, Matrix }

// Each node links to about `degree` others, chosen at random.
pub fn uniform(node_count: Size, degree: Size) -> Matrix {
  var rng = random.new(1)
  from_links(List.filled_by(node_count, _ => List.filled_by(degree, _ => rng.below(node_count))))
}

// Each cell of a square links to itself and to the eight around it.
pub fn grid(side: Size) -> Matrix {
  from_links(List.filled_by(side * side, cell => {
    var links = List<Int>()
    for y in max(cell / side - 1, 0)..min(cell / side + 2, side) {
      for x in max(cell % side - 1, 0)..min(cell % side + 2, side) { links.push(y * side + x) }
    }

    links
  }))
}

// An R-MAT graph of 2^scale nodes, a few of which have most of the links, as in a social network.
// Each link goes from the higher node to the lower.
pub fn skewed(scale: Size, degree: Size) -> Matrix {
  var rng = random.new(2), links = List.filled(1 << scale, List<Int>())
  for _ in 0..(degree << scale) {
    var from = 0, to = 0
    for _ in 0..scale {
      roll = rng.below(100)
      from = 2 * from + Int(roll >= 76)
      to = 2 * to + Int(57 <= roll < 76 or roll >= 95)
    }

    if from != to { links[max(from, to)].push(min(from, to)) }
  }

  from_links(links)
}

fn from_links(links: [List<Int>]) -> Matrix {
  var matrix = Matrix(links.size)
  for targets in links {
    matrix.push_row(Set.of(targets).map(target => Entry(target, 1)))
  }

  matrix
}
