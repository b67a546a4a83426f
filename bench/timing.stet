// Compares the times of two products, for the programs in test/ and slow/.
import unix { SystemClock }
import ../spgemm { Matrix }

// A busy machine can spoil a round, so a product may have many tries at winning a few.
const needed_wins = 3
const max_rounds = 20

pub data TooSlow { name: Text, ratios: List<Text> }

pub fn has_argument(word: Str) -> Bool { Env.args().any(argument => "{argument}" == word) }

// Fails unless a product takes at most `most` times as long as another. By default it counts this
// thread's CPU time, which other programs disturb least, so the caller has to keep to one core.
pub fn check_ratio<E>(
  name: Str,
  most: F64,
  product: fn() -> Matrix fails E,
  baseline: fn() -> Matrix fails E,
  clock: SystemClock = :thread,
) {
  // The first run pays for new memory.
  _ = baseline()

  var ratios = List<F64>()
  while ratios.count(ratio => ratio <= most) < needed_wins {
    if ratios.size == max_rounds {
      fail TooSlow { name, ratios: ratios.map(ratio => ratio.to_fixed(1)) }
    }

    ratios.push(time(clock, product) / time(clock, baseline))
  }

  Console.print("{name}: {ratios.sorted()[ratios.size / 2].to_fixed(2)} times as long")
}

fn time<E>(clock: SystemClock, product: fn() -> Matrix fails E) -> F64 {
  start = unix.Process.read_clock(clock)
  _ = product()
  F64(unix.Process.read_clock(clock) - start)
}
