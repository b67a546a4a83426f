// Times changes to single entries of large graphs, beside building those graphs again.
import random
import spgemm { Entry }
import ./graphs { Graph }

const change_count = 1000

// Makes a link between two nodes that are chosen at random, and then takes it away again.
fn time(name: Str, links: Graph) {
  began = Clock.monotonic()
  var graph = graphs.adjacency(links), rng = random.new(5), times = List<Duration>()
  building = Clock.monotonic() - began
  while times.size < change_count {
    (from, to) = (rng.below(links.size), rng.below(links.size))
    for amount in [1, -1] {
      start = Clock.monotonic()
      graph.add_at(from, to, amount)
      times.push(Clock.monotonic() - start)
    }
  }

  times.sort()
  mean = times.sum(it => it.micros()) / times.size
  slowest = times[times.size - 1].micros()
  Console.print("{name}: built in {building.ms()} ms, changed in {mean} us, at worst {slowest} us")
}

fn ring(node_count: Size, degree: Size) -> Graph {
  List.filled_by(node_count, node => {
    List.filled_by(degree, at => Entry((node + 1 + at) % node_count, 1))
  })
}

fn main() {
  time("ring", ring(1_000_000, 10))
  time("ring whose pages are exactly full", ring(1_000_000, 32))
  time("ring of ten million", ring(10_000_000, 10))
  time("social", graphs.social(18, 16))
}
