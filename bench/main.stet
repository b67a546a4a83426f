// Times the squaring of some large graphs by each method, and checks that the answers agree. Give
// it a word to run only the graphs whose names contain it.
import ../product { Method }
import ../product/choices { Choices }
import ../spgemm { Matrix }
import ../support/checks { confirm }
import ../support/graphs { Graph }
import ../support/plain
import ../support/timing

// Returns the best of three times, in milliseconds.
fn best_time<E>(method: Str, expected: Matrix, run: fn() -> Matrix fails E) -> Text {
  times = List.filled_by(3, _ => {
    var answer = Matrix(0)
    elapsed = timing.time(() => { answer = run() })
    confirm(method, answer == expected)
    elapsed.ms()
  })

  "{method} {times.sorted()[0]} ms"
}

fn compare(name: Str, links: Graph, is_masked: Bool = false) {
  graph = graphs.adjacency(links)
  mask: read Matrix? = if is_masked { graph } else { none }
  var expected = Matrix(0)
  plain_time = timing.time(() => { expected = plain.multiply(graph, graph, mask) })
  var times: List<Text> = ["plain {plain_time.ms()} ms"]
  for method in Method.all {
    times.push(
      best_time(
        method.name,
        expected,
        () => product.multiply(
          graph,
          graph,
          Choices { mask },
          (_, _) => method,
          product.is_worth_packing,
        ),
      )
    )
  }

  times.push(best_time("automatic", expected, () => spgemm.multiply(graph, graph, mask)))
  Console.print(
    "{name}: {graph.entry_count().with_commas()} entries in, {expected.entry_count().with_commas()} out"
  )
  Console.print("  {times.join(", ")}")
}

fn main() {
  word = match Env.args() {
    [first] => "{first}"
    else => ""
  }

  if "short rows".contains(word) { compare("short rows", graphs.scattered(1_000_000, 4, 4)) }
  if "medium rows".contains(word) { compare("medium rows", graphs.scattered(100_000, 16, 16)) }
  if "long rows".contains(word) { compare("long rows", graphs.scattered(10_000, 64, 64)) }
  if "mesh".contains(word) { compare("mesh", graphs.mesh(700)) }
  if "social".contains(word) { compare("social", graphs.social(15, 8)) }
  if "triangles".contains(word) { compare("triangles", graphs.social(17, 16), is_masked: true) }
}
