// Times what an analyst does: build graphs from lists of entries, and multiply them. Give it the
// name of a load to run only that one.
import spgemm { Matrix, multiply }
import ../support/graphs { Graph }
import ../support/timing

const repeats = 9

type Load =
  | scattered
  | mesh
  | social
  | triangles
  | candidates
  | steps
  | scattered_best
  | mesh_best
  | social_best

// Runs a job several times, and prints its first and its median time, which include freeing it all.
fn time_load<E>(load: Load, job: fn() -> Matrix fails E) {
  var summary = ""
  times = List.filled_by(repeats, _ => timing.time(() => { summary = summarize(job()) }))
  median = times.sorted()[repeats / 2]
  Console.print("{load.name}: {median.ms()} ms, at first {times[0].ms()} ms, {summary}")
}

// Returns a line by which two builds can be compared, without reading the whole product.
fn summarize(product: Matrix) -> Text {
  var digest = 0
  for row in 0..product.row_count() by 101 {
    for entry in product.row(row) { digest = (digest *% 31 +% entry.column) *% 31 +% entry.value }
  }

  "{product.entry_count().with_commas()} entries, digest {u32.wrap(digest)}"
}

fn time_square(load: Load, graph: Graph) {
  time_load(load, () => {
    links = graphs.adjacency(graph)
    multiply(links, links)
  })
}

// Finds each node's ten best matches among those that it isn't linked to.
fn time_best(load: Load, graph: Graph) {
  time_load(load, () => {
    links = graphs.adjacency(graph)
    multiply(links, links, exclusion: links, no_diagonal: true, limit: 10)
  })
}

fn run(load: Load) {
  match load {
    :scattered => time_square(load, graphs.scattered(1_000_000, 4, 16))
    :mesh => time_square(load, graphs.mesh(1000))
    :social => time_square(load, graphs.social(16, 16))
    :scattered_best => time_best(load, graphs.scattered(1_000_000, 4, 16))
    :mesh_best => time_best(load, graphs.mesh(1000))
    :social_best => time_best(load, graphs.social(16, 16))
    :triangles => {
      graph = graphs.social(18, 16)
      time_load(load, () => {
        links = graphs.adjacency(graph)
        multiply(links, links, mask: links)
      })
    }
    :candidates => {
      graph = graphs.social(18, 16)
      pairs = graphs.scattered(graph.size, 2, 6)
      time_load(load, () => {
        links = graphs.adjacency(graph)
        multiply(links, links, mask: graphs.adjacency(pairs))
      })
    }
    :steps => {
      graph = graphs.social(18, 16)
      starts = graphs.starting_rows(graph, 300)
      time_load(load, () => {
        links = graphs.adjacency(graph)
        var reached = Matrix.from_rows(graph.size, starts)
        for _ in 0..3 { reached = multiply(reached, links) }
        reached
      })
    }
  }
}

fn main() {
  for load in Load.all {
    if Env.args() is [name] and "{name}" != load.name { continue }
    run(load)
  }
}
