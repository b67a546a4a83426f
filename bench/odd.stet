// Times tiny and unusual inputs, which the tuning for bench/load.stet mustn't make slow.
import spgemm { Entry, Matrix, multiply }
import ../support/graphs { Graph }
import ../support/timing

fn time_calls<E>(name: Str, count: Size, job: fn() -> Int fails E) {
  var total = 0
  elapsed = timing.time(() => {
    for _ in 0..count { total += job() }
  })

  Console.print("{name}: {elapsed.micros() * 1000 / count} ns, total {total}")
}

fn time_product(name: Str, count: Size, left: Matrix, right: Matrix, mask: read Matrix? = none) {
  time_calls(name, count, () => multiply(left, right, mask).entry_count())
}

fn changed(graph: Graph, width: Size, change: fn(Entry) -> Entry) -> Matrix {
  Matrix.from_rows(width, graph.map(row => row.map(change)))
}

fn main() {
  for (node_count, count) in [(3, 100_000), (30, 10_000), (300, 1000), (30_000, 10)] {
    lists = graphs.scattered(node_count, 2, 4)
    small = graphs.adjacency(lists)
    time_calls("build {node_count} rows", count, () => graphs.adjacency(lists).entry_count())
    time_product("square {node_count} rows", count, small, small)
    time_product("square {node_count} rows, masked", count, small, small, mask: small)
  }

  graph = graphs.scattered(100_000, 4, 16)
  links = graphs.adjacency(graph)
  time_product("one row", 1000, Matrix.from_rows(graph.size, graph[..1]), links)
  huge = changed(graph, graph.size, entry => Entry(entry.column, entry.value << 40))
  time_product("huge values", 3, links, huge)
  wide = changed(graph, 1 << 50, entry => Entry(entry.column << 30, entry.value))
  time_product("very wide", 3, links, wide)
  clumped = changed(graph, 1 << 24, entry => Entry(entry.column + ((entry.column % 2) << 23), 1))
  time_product("clumped columns", 3, links, clumped)
  time_product("a mask that wants it all", 3, links, links, mask: multiply(links, links))
  chains = graphs.adjacency(graphs.scattered(1_000_000, 1, 1))
  time_product("one link a row", 3, chains, chains)
  time_calls("push_row", 10, () => graphs.pushed(graph.size, graph).entry_count())
  time_calls("get", 10, () => {
    var total = 0
    for at in 0..graph.size { total += links.get(at * 7919 % graph.size, at) }
    total
  })
}
