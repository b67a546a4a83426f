// Counts the triangles of a million nodes that all link to one hub. The unmasked product would have
// a trillion terms, so this finishes only if the ones that the mask doesn't want are never made.
import tasks
import ../spgemm { Entry, Matrix }

const node_count = 1_000_000

// Each product takes under a second, and scanning the hub's row for each node takes many minutes.
const limits = tasks.Limits { cpu: :total(30s) }

data WrongSum { found: Int, expected: Int }

// Node 0 is the hub, and the others make a ring around it. The hub's link to node 1 may have a
// weight of its own.
fn wheel(weight: Int, first_weight: Int? = none, width: Size = node_count) -> Matrix {
  ring_size = node_count - 1
  Matrix.from_rows(width, List.filled_by(node_count, node => {
    if node == 0 {
      var spokes = List.filled_by(ring_size, at => Entry(1 + at, weight))
      spokes[0].value = first_weight else weight
      return spokes
    }

    [0, 1 + node % ring_size, 1 + (node - 2).floor_mod(ring_size)].map(to => Entry(to, weight))
  }))
}

fn check_sum(left: Matrix, right: Matrix, expected: Int) {
  // Work that has a limit runs on one core, so the product is then made again on all of them.
  _ = tasks.isolated(limits, () => spgemm.multiply(left, right, mask: right).entry_count())
  closed = spgemm.multiply(left, right, mask: right)
  var found = 0
  for row in 0..closed.row_count() { found += closed.row(row).sum(entry => entry.value) }
  if found != expected { fail WrongSum { found, expected } }
}

fn main() {
  // Each link of the ring makes a triangle, which has six paths of two steps.
  path_count = 6 * (node_count - 1)
  plain = wheel(1)
  check_sum(plain, plain, path_count)

  // Two of those paths begin with the heavy link, and two end with it.
  heavy = wheel(1, first_weight: 50_000)
  check_sum(heavy, heavy, path_count + 4 * (50_000 - 1))
  check_sum(wheel(32_768), plain, 32_768 * path_count)
  check_sum(plain, wheel(1, width: 1 << 32), path_count)
}
