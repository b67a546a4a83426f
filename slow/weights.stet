// Times masked products that use a long row, with large numbers against small ones.
// Run it from `stet build`. With the argument `quick`, as in test/times.sh, it does only the first
// checks.
import cores
import random
import ../spgemm { Entry, Matrix, multiply }
import ../support/checks { confirm }
import ../support/graphs
import ../support/timing

const width = 1_000_000

// Large numbers take two to four times as long.
const most_ratio = 6.0

fn random_row(edit rng: random.Rng, size: Size) -> List<Entry> {
  Set.of(List.filled_by(size, _ => rng.below(width))).map(column => Entry(column, 1))
}

fn full_row(first: Int) -> Matrix {
  entries = List.filled_by(width, column => Entry(column, if column == 0 { first } else { 1 }))
  Matrix.from_rows(width, [entries])
}

fn check_one_weight() {
  var rng = random.new(6)
  left = Matrix.from_rows(1, List.filled(20_000, [Entry(0, 1)]))
  scattered = Matrix.from_rows(width, List.filled_by(20_000, _ => random_row(edit rng, 500)))
  regular = Matrix.from_rows(width, List.filled_by(20_000, row => {
    List.filled_by(500, at => Entry(row % 2000 + 2000 * at, 1))
  }))

  light = full_row(2047)
  for (weight, total) in [(2047, 10_020_460), (2048, 10_020_470), (1 << 40, 10_995_126_277_750)] {
    (name, right) = ("a weight of {weight}", full_row(weight))
    product = multiply(left, right, mask: regular)
    confirm(name, product.entry_count() == 10_000_000 and graphs.total(product) == total)
    check_time(name, left, right, left, light, regular)
    check_time("{name}, with a random mask", left, right, left, light, scattered)
  }
}

fn check_time(
  name: Str,
  left: Matrix,
  right: Matrix,
  light_left: Matrix,
  light_right: Matrix,
  mask: Matrix,
) {
  timing.check_ratio(
    name,
    most_ratio,
    () => multiply(left, right, mask),
    () => multiply(light_left, light_right, mask),
  )
}

// Each row of the product uses a hub and a few short rows. The large number is one of the hub's
// values, all of them, or the scale that the left matrix gives it.
fn check_any_weight(seed: Int) {
  var rng = random.new(seed)
  (height, wanted_count, short_count) = (8000, 300 + rng.below(300), rng.below(3))
  gap = 1 << rng.below(3)
  hub = List.filled_by(width / gap, at => Entry(at * gap + rng.below(gap), 1))
  shorts = List.filled_by(short_count, _ => random_row(edit rng, 5))
  scales = List.filled_by(1 + short_count, column => Entry(column, 1))
  mask = Matrix.from_rows(width, List.filled_by(height, _ => random_row(edit rng, wanted_count)))

  weight = (2 * rng.below(2) - 1) << (32 + rng.below(31))
  var heavy_hub = copy hub, heavy_scales = copy scales
  match seed % 3 {
    0 => heavy_hub[rng.below(hub.size)].value = weight
    1 => heavy_hub = hub.map(entry => Entry(entry.column, weight))
    else => heavy_scales[0].value = weight
  }

  check_time(
    "seed {seed}",
    Matrix.from_rows(scales.size, List.filled(height, heavy_scales)),
    Matrix.from_rows(width, [heavy_hub] + shorts),
    Matrix.from_rows(scales.size, List.filled(height, scales)),
    Matrix.from_rows(width, [hub] + shorts),
    mask,
  )
}

fn main() {
  cores.at_most(1)
  check_one_weight()
  if timing.has_argument("quick") { return }
  for seed in 0..6 { check_any_weight(seed) }
}
