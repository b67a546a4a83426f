// Checks products that are too large for the model, in built code, against the plain version.
import ../bench/graphs { Graph }
import ../bench/plain
import ../spgemm { Matrix }

data WrongProduct { graph: Text }

fn check_square(name: Str, links: Graph) {
  graph = graphs.adjacency(links)
  for is_masked in [false, true] {
    mask: read Matrix? = if is_masked { graph } else { none }
    if spgemm.multiply(graph, graph, mask) != plain.multiply(graph, graph, mask) {
      fail WrongProduct { graph: name }
    }
  }
}

fn main() {
  check_square("a million short rows", graphs.scattered(1_000_000, 2, 2))
  check_square("mesh", graphs.mesh(200))
  check_square("social, with both hashed and dense rows", graphs.social(14, 8))
}
