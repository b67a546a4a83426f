// Times the squaring of some large graphs by each method, and checks that the answers agree. Give
// it a word to run only the graphs whose names contain it.
import ../choices { Choices }
import ../product { Method }
import ../spgemm { Matrix }
import ./graphs { Graph }
import ./plain

data WrongAnswer { method: Text }

// Returns the best of three times, in milliseconds.
fn time<E>(method: Str, expected: Matrix, run: fn() -> Matrix fails E) -> Text {
  times = List.filled_by(3, _ => {
    start = Clock.monotonic()
    answer = run()
    elapsed = Clock.monotonic() - start
    if answer != expected { fail WrongAnswer { method } }
    elapsed.ms()
  })

  "{method} {times.sorted()[0]} ms"
}

fn compare(name: Str, links: Graph, is_masked: Bool = false) {
  graph = graphs.adjacency(links)
  mask: read Matrix? = if is_masked { graph } else { none }
  start = Clock.monotonic()
  expected = plain.multiply(graph, graph, mask)
  var times: List<Text> = ["plain {(Clock.monotonic() - start).ms()} ms"]
  for method in Method.all {
    times.push(
      time(
        method.name,
        expected,
        () => product.multiply(
          graph,
          graph,
          Choices { mask },
          (_, _) => method,
          product.is_worth_packing,
        ),
      )
    )
  }

  times.push(time("automatic", expected, () => spgemm.multiply(graph, graph, mask)))
  Console.print(
    "{name}: {graph.entry_count().with_commas()} entries in, {expected.entry_count().with_commas()} out"
  )
  Console.print("  {times.join(", ")}")
}

fn main() {
  word = match Env.args() {
    [first] => "{first}"
    else => ""
  }

  if "short rows".contains(word) { compare("short rows", graphs.scattered(1_000_000, 4, 4)) }
  if "medium rows".contains(word) { compare("medium rows", graphs.scattered(100_000, 16, 16)) }
  if "long rows".contains(word) { compare("long rows", graphs.scattered(10_000, 64, 64)) }
  if "mesh".contains(word) { compare("mesh", graphs.mesh(700)) }
  if "social".contains(word) { compare("social", graphs.social(15, 8)) }
  if "triangles".contains(word) { compare("triangles", graphs.social(17, 16), is_masked: true) }
}
