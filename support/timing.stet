// Times work, and compares the times of two products, for the programs in test/, slow/ and bench/.
import unix { SystemClock }
import ../spgemm { Matrix }

// A busy machine can spoil a round, so a product may have many tries at winning a few.
const needed_wins = 3
const max_rounds = 20

pub data TooSlow { name: Text, ratios: List<Text> }

pub fn has_argument(word: Str) -> Bool { Env.args().any(argument => "{argument}" == word) }

// Returns how long some work takes, by default on the wall clock.
pub fn time<E>(work: fn() fails E, clock: SystemClock = :since_boot) -> Duration {
  start = unix.Process.read_clock(clock)
  work()
  1us * ((unix.Process.read_clock(clock) - start) / 1000)
}

// Fails unless a product takes at most `most` times as long as another. By default it counts this
// thread's CPU time, which other programs disturb least, so the caller has to keep to one core.
pub fn check_ratio<E>(
  name: Str,
  most: F64,
  product: fn() -> Matrix fails E,
  baseline: fn() -> Matrix fails E,
  clock: SystemClock = :thread,
) {
  // The first run pays for new memory.
  _ = baseline()

  var ratios = List<F64>()
  while ratios.count(ratio => ratio <= most) < needed_wins {
    if ratios.size == max_rounds {
      fail TooSlow { name, ratios: ratios.map(ratio => ratio.to_fixed(1)) }
    }

    taken = time(() => { _ = product() }, clock)
    ratios.push(taken.float_seconds() / time(() => { _ = baseline() }, clock).float_seconds())
  }

  Console.print("{name}: {ratios.sorted()[ratios.size / 2].to_fixed(2)} times as long")
}
