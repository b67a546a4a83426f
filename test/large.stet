// Checks products that are too large for the model, in built code, against the plain version.
import random
import ../spgemm { Entry, Matrix }
import ../support/checks { WrongAnswer, confirm }
import ../support/graphs { Graph }
import ../support/plain

fn checked_product(name: Str, left: Matrix, right: Matrix, mask: read Matrix? = none) -> Matrix {
  product = spgemm.multiply(left, right, mask)
  confirm(name, product == plain.multiply(left, right, mask))
  product
}

// Sifts a whole product as an analyst would by hand, with a sort for each row.
fn best_by_hand(whole: Matrix, links: Matrix, floor: Int, limit: Size) -> Matrix {
  Matrix.from_rows(whole.column_count, List.filled_by(whole.row_count(), row => {
    var entries = whole.row(row).filter(entry => {
      entry.column != row and entry.value >= floor and links.get(row, entry.column) == 0
    })

    entries.sort_by(entry => (-entry.value, entry.column))
    entries.truncate(limit)
    entries
  }))
}

fn check_square(name: Str, links: Graph) {
  graph = graphs.adjacency(links)
  whole = checked_product(name, graph, graph)
  for (floor, limit) in [(Int.min_value(), 10), (2, 300)] {
    best =
      spgemm.multiply(graph, graph, exclusion: graph, no_diagonal: true, floor: floor, limit: limit)
    confirm("{name}, with a limit of {limit}", best == best_by_hand(whole, graph, floor, limit))
  }

  _ = checked_product("{name}, masked by itself", graph, graph, graph)
}

// Half the values turn negative, so sums cancel, and a few grow too large for the narrow types.
fn with_odd_values(links: Graph) -> Graph {
  var rng = random.new(4)
  links.map(row => row.map(entry => {
    shift = if rng.below(3000) == 0 { 8 + rng.below(16) } else { 0 }
    Entry(entry.column, (2 * rng.below(2) - 1) * (entry.value << shift))
  }))
}

fn check_candidates_and_steps(links: Graph) {
  graph = graphs.adjacency(links)
  _ = checked_product(
    "candidates",
    graph,
    graph,
    graphs.adjacency(graphs.scattered(links.size, 0, 12)),
  )
  var reached = Matrix.from_rows(links.size, graphs.starting_rows(links, 40))
  for step in 1..=5 { reached = checked_product("step {step}", reached, graph) }
}

// Each band of this product has more entries than one page holds.
fn check_long_rows() {
  width = 300_000
  right = Matrix.from_rows(width, List.filled_by(2, row => {
    List.filled_by(width, column => Entry(column, 1 + row * (column % 2)))
  }))

  left = Matrix.from_rows(2, List.filled_by(12, row => [Entry(0, 1), Entry(1, row % 3 - 1)]))
  whole = checked_product("long rows", left, right)

  // Rows that lose most of their entries have to be laid out like any others, or `==` would fail.
  links = Matrix.from_rows(width, List.filled(12, List<Entry>()))
  best = spgemm.multiply(left, right, no_diagonal: true, limit: 140_000)
  confirm("long rows, with a limit", best == best_by_hand(whole, links, Int.min_value(), 140_000))
}

// Several cores find an overflow at once, and the first row's has to be the one that's reported.
fn check_first_overflow() {
  graph = graphs.adjacency(graphs.mesh(300))
  left = Matrix.from_rows(
    graph.row_count(),
    List.filled_by(graph.row_count(), row => {
      [Entry(0, if row >= 40_000 { Int.max_value() } else { 1 }), Entry(row + 1 - row / 2, 1)]
    }),
  )

  _ = spgemm.multiply(left, graph) catch e {
    if e == :overflow(40_000, 0) { return }
    fail e
  }

  fail WrongAnswer { name: "overflow" }
}

fn main() {
  check_square("a million short rows", graphs.scattered(1_000_000, 2, 2))
  check_square("scattered, with odd values", with_odd_values(graphs.scattered(30_000, 4, 16)))
  check_square("mesh", graphs.mesh(200))
  social = graphs.social(14, 8)
  check_square("social, with both hashed and dense rows", social)
  check_square("social, with odd values", with_odd_values(graphs.social(12, 16)))
  check_candidates_and_steps(social)
  check_long_rows()
  check_first_overflow()
}
