// Checks products that are too large for the model, in built code, against the plain version.
import ../bench/graphs
import ../bench/plain
import ../spgemm { Matrix }

data WrongProduct { graph: Text }

fn check_square(name: Str, graph: Matrix) {
  for is_masked in [false, true] {
    mask: read Matrix? = if is_masked { graph } else { none }
    if spgemm.multiply(graph, graph, mask) != plain.multiply(graph, graph, mask) {
      fail WrongProduct { graph: name }
    }
  }
}

fn main() {
  check_square("a million short rows", graphs.uniform(1_000_000, 2))
  check_square("grid", graphs.grid(200))
  check_square("skewed, with both hashed and dense rows", graphs.skewed(14, 4))
}
