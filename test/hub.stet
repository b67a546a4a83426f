// Counts the triangles of a million nodes that all link to one hub. The unmasked product would have
// a trillion terms, so this finishes only if the ones that the mask doesn't want are never made.
import tasks
import ../spgemm { Entry, Matrix }
import ../support/checks { confirm }
import ../support/graphs

const node_count = 1_000_000

// Each product takes under a second, and scanning the hub's row for each node takes many minutes.
const limits = tasks.Limits { cpu: :total(30s) }

// The hub's link to node 1 may have a weight of its own.
fn wheel(weight: Int, first_weight: Int? = none, width: Size = node_count) -> Matrix {
  var links = graphs.wheel(node_count, weight)
  links[0][0].value = first_weight else weight
  Matrix.from_rows(width, links)
}

fn check_sum(left: Matrix, right: Matrix, expected: Int) {
  // Work that has a limit runs on one core, so the product is then made again on all of them.
  _ = tasks.isolated(limits, () => spgemm.multiply(left, right, mask: right).entry_count())
  found = graphs.total(spgemm.multiply(left, right, mask: right))
  confirm("a sum of {found}, against {expected}", found == expected)
}

// Each node's best link is to the hub, and the hub's is to node 1. Both have two paths.
fn check_best(left: Matrix, right: Matrix, path_weight: Int) {
  _ = tasks.isolated(
    limits,
    () => spgemm.multiply(left, right, mask: right, limit: 1).entry_count(),
  )
  best = spgemm.multiply(left, right, mask: right, limit: 1)
  for row in 0..node_count {
    confirm("the best of row {row}", best.row(row) == [Entry(Int(row == 0), 2 * path_weight)])
  }
}

// Every sum that the mask wants is far below the floor, or is excluded, and none of them fits.
fn check_nothing_kept() {
  (left, right) = (wheel(-(1 << 40)), wheel(1 << 40))
  count = tasks.isolated(limits, () => {
    spgemm.multiply(left, right, mask: right, floor: 0, limit: 1).entry_count()
      + spgemm.multiply(right, right, mask: right, exclusion: left, no_diagonal: true).entry_count()
  })

  confirm("{count} entries kept, against none", count == 0)
}

fn main() {
  // Each link of the ring makes a triangle, which has six paths of two steps.
  path_count = 6 * (node_count - 1)
  plain = wheel(1)
  check_sum(plain, plain, path_count)

  // Two of those paths begin with the heavy link, and two end with it.
  heavy = wheel(1, first_weight: 50_000)
  check_sum(heavy, heavy, path_count + 4 * (50_000 - 1))
  check_sum(wheel(32_768), plain, 32_768 * path_count)
  check_sum(plain, wheel(1, width: 1 << 32), path_count)

  check_best(plain, plain, 1)
  check_best(wheel(1 << 40), plain, 1 << 40)
  check_best(plain, wheel(1, width: 1 << 32), 1)
  check_nothing_kept()
}
