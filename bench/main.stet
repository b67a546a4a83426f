// Times the squaring of some large graphs by each method, and checks that the answers agree. Give
// it a word to run only the graphs whose names contain it.
import ../product { Method }
import ../spgemm { Matrix }
import ./graphs
import ./plain

data WrongAnswer { method: Text }

// Returns the best of three times, in milliseconds.
fn time<E>(method: Str, expected: Matrix, run: fn() -> Matrix fails E) -> Text {
  times = List.filled_by(3, _ => {
    start = Clock.monotonic()
    answer = run()
    elapsed = Clock.monotonic() - start
    if answer != expected { fail WrongAnswer { method } }
    elapsed.ms()
  })

  "{method} {times.sorted()[0]} ms"
}

fn compare(name: Str, graph: Matrix, is_masked: Bool = false) {
  mask: read Matrix? = if is_masked { graph } else { none }
  start = Clock.monotonic()
  expected = plain.multiply(graph, graph, mask)
  var times: List<Text> = ["plain {(Clock.monotonic() - start).ms()} ms"]
  for method in Method.all {
    times.push(
      time(method.name, expected, () => product.multiply(graph, graph, mask, (_, _) => method))
    )
  }

  times.push(time("automatic", expected, () => spgemm.multiply(graph, graph, mask)))
  Console.print(
    "{name}: {graph.entry_count().with_commas()} entries in, {expected.entry_count().with_commas()} out"
  )
  Console.print("  {times.join(", ")}")
}

fn main() {
  word = match Env.args() {
    [first] => "{first}"
    else => ""
  }

  if "short rows".contains(word) { compare("short rows", graphs.uniform(1_000_000, 4)) }
  if "medium rows".contains(word) { compare("medium rows", graphs.uniform(100_000, 16)) }
  if "long rows".contains(word) { compare("long rows", graphs.uniform(10_000, 64)) }
  if "grid".contains(word) { compare("grid", graphs.grid(700)) }
  if "skewed".contains(word) { compare("skewed", graphs.skewed(16, 8)) }
  if "triangles".contains(word) { compare("triangles", graphs.skewed(17, 16), is_masked: true) }
}
