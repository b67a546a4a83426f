import random
import tasks
import ./support/model { Factors, Outcome }

test "a row turns dense once its bound reaches a 64th of the width" {
  expect method_for(99, 6400) == :hashed
  expect method_for(100, 6400) == :dense
  expect method_for(100, 6401) == :hashed
}

type Policy = always_hashed | always_dense | by_parity

fn method_under(policy: Policy, bound: Size) -> Method {
  match policy {
    :always_hashed => :hashed
    :always_dense => :dense
    :by_parity => Method.all[bound % 2]
  }
}

fn outcome_under(policy: Policy, is_packed: Bool, factors: Factors) -> Outcome {
  model.outcome_of(
    () => multiply(
      factors.left,
      factors.right,
      factors.choices(),
      (bound, _) => method_under(policy, bound),
      (_, _, _) => is_packed,
    )
  )
}

test "the choice of method never changes the answer" (seed: Int) {
  var rng = random.new(seed)
  width = [1, 5, 63, 64, 65, 300, 70_000][rng.below(7)]
  factors = model.random_factors(edit rng, width)
  expected = model.ordinary_product(factors.left, factors.right, factors.choices())
  for policy in Policy.all {
    for is_packed in [false, true] { expect outcome_under(policy, is_packed, factors) == expected }
  }
}

test "the choice of method never changes which entries are kept" (seed: Int) {
  var rng = random.new(seed)
  for width in [5, [1, 63, 64, 65, 300, 70_000][rng.below(6)]] {
    factors = model.random_sifted_factors(edit rng, width)
    expected = model.ordinary_product(factors.left, factors.right, factors.choices())
    for policy in Policy.all {
      for is_packed in [false, true] {
        expect outcome_under(policy, is_packed, factors) == expected
      }
    }
  }
}

// Returns a number that isn't zero, and is as likely to have any count of bits up to 31.
fn any_weight(edit rng: random.Rng) -> Int {
  (2 * rng.below(2) - 1) * ((1 << (1 + rng.below(31))) - rng.below(2))
}

test "under a mask, a long row costs about as much as the columns that are wanted" (seed: Int) {
  var rng = random.new(seed)
  (height, long_size) = (1 << 8, 1 << 14)
  stride = 1 << [0, 0, rng.below(40)][rng.below(3)]
  (scale, value) = (any_weight(edit rng), [1, any_weight(edit rng)][rng.below(2)])
  width = long_size * stride
  wanted = model.random_columns(edit rng, long_size, 1 + rng.below(12)).map(at => at * stride)
  is_sifted = each(false, true)
  factors = Factors {
    left: Matrix.from_rows(1, List.filled(height, [Entry(0, scale)])),
    right: Matrix.from_rows(width, [List.filled_by(long_size, at => Entry(at * stride, value))]),
    mask: Matrix.from_rows(width, List.filled(height, wanted.map(column => Entry(column, 1)))),
    limit: if is_sifted { wanted.size } else { none },
  }

  // Scanning the long row each time would make four million terms. Only a narrow matrix is packed
  // or made dense by force, since both take memory for each column.
  policy = if stride == 1 { Policy.all[rng.below(3)] } else { :always_hashed }
  is_packed = stride == 1 and rng.below(3) > 0
  limits = tasks.Limits { cpu: :total(20ms) }  // A test counts this in steps, so it never varies.
  outcome = tasks.isolated(limits, () => outcome_under(policy, is_packed, factors))
  sums = wanted.map(column => Entry(column, scale * value))
  is_right_answer = outcome == :product(Matrix.from_rows(width, List.filled(height, sums)))
  expect is_right_answer
}
