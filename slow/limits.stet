// Times choosing ten entries from each row, against the whole product.
// Run it from `stet build`. With the argument `quick`, as in test/times.sh, it does only the first
// checks. On a processor without AVX-512, give it `no-avx512`, which allows more time.
import cores
import random
import ../spgemm { Entry, Matrix, multiply }
import ../support/checks { confirm }
import ../support/graphs
import ../support/timing

// Choosing from long rows takes less time than the whole product.
const most_for_long_rows = 1.3

fn most_for_short_rows() -> F64 {
  if timing.has_argument("no-avx512") { 2.0 } else { 1.6 }
}

fn check_time(name: Str, most: F64, left: Matrix, right: Matrix) {
  timing.check_ratio(
    name,
    most,
    () => multiply(left, right, limit: 10),
    () => multiply(left, right),
  )
}

// Each row of the product has these values, of which the best ten begin at a column.
fn check_long_rows(name: Str, values: [Int], first_best: Size) {
  row = List.filled_by(values.size, column => Entry(column, values[column]))
  (left, right) =
    (Matrix.from_rows(1, List.filled(5000, [Entry(0, 1)])), Matrix.from_rows(row.size, [row]))
  best = Matrix.from_rows(row.size, List.filled(5000, copy row[first_best..][..10]))
  confirm(name, multiply(left, right, limit: 10) == best)
  check_time(name, most_for_long_rows, left, right)
}

// Each node has from `fewest` to `most` random links, whose weights are from 1 to `heaviest`.
fn weighted_graph(node_count: Size, fewest: Size, most: Size, heaviest: Size) -> Matrix {
  var rng = random.new(8)
  graphs.adjacency(graphs.scattered(node_count, fewest, most).map(row => {
    row.map(entry => Entry(entry.column, 1 + rng.below(heaviest)))
  }))
}

fn check_two_links() {
  two = weighted_graph(1_000_000, 2, 2, 1)
  confirm("two links", multiply(two, two, limit: 10) == multiply(two, two))
  check_time("two links", most_for_short_rows(), two, two)
}

// Chooses new matches too. Rows of a few dozen entries take longer, as README.md says.
fn check_any_short_rows(seed: Int) {
  var rng = random.new(seed)
  fewest = 1 + seed % 4
  most_links = fewest + rng.below(3)
  graph = weighted_graph(500_000, fewest, most_links, 1 << rng.below(11))
  most = most_for_short_rows() + if most_links <= 3 { 0.0 } else { 0.3 }
  check_time("seed {seed}", most, graph, graph)
  timing.check_ratio(
    "seed {seed}, new matches",
    most,
    () => multiply(graph, graph, exclusion: graph, no_diagonal: true, limit: 10),
    () => multiply(graph, graph),
  )
}

fn main() {
  cores.at_most(1)
  check_long_rows("falling", List.filled_by(20_000, column => 20_000 - column), 0)
  check_long_rows("rising", List.filled_by(20_000, column => column + 1), 19_990)
  check_two_links()
  if timing.has_argument("quick") { return }
  four = weighted_graph(1_000_000, 4, 4, 1000)
  check_time("four links", most_for_short_rows(), four, four)
  for seed in 0..8 { check_any_short_rows(seed) }
}
