// Times changes to single entries of large graphs, beside building those graphs again.
import random
import spgemm { Matrix }
import ../support/graphs { Graph }
import ../support/timing

const change_count = 1000

// Makes a link between two nodes that are chosen at random, and then takes it away again.
fn time_changes(name: Str, links: Graph) {
  var graph = Matrix(0), rng = random.new(5), times = List<Duration>()
  building = timing.time(() => { graph = graphs.adjacency(links) })
  while times.size < change_count {
    (from, to) = (rng.below(links.size), rng.below(links.size))
    for amount in [1, -1] {
      times.push(timing.time(() => graph.add_at(from, to, amount)))
    }
  }

  times.sort()
  mean = times.sum(it => it.micros()) / times.size
  slowest = times[times.size - 1].micros()
  Console.print("{name}: built in {building.ms()} ms, changed in {mean} us, at worst {slowest} us")
}

fn main() {
  time_changes("ring", graphs.ring(1_000_000, 10))
  time_changes("ring whose pages are exactly full", graphs.ring(1_000_000, 32))
  time_changes("ring of ten million", graphs.ring(10_000_000, 10))
  time_changes("social", graphs.social(18, 16))
}
