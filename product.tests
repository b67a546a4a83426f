import random
import ./model { Outcome }

test "a row turns dense once its bound reaches a 64th of the width" {
  expect method_for(99, 6400) == :hashed
  expect method_for(100, 6400) == :dense
  expect method_for(100, 6401) == :hashed
}

type Policy = always_hashed | always_dense | by_parity

fn method_under(policy: Policy, bound: Size) -> Method {
  match policy {
    :always_hashed => :hashed
    :always_dense => :dense
    :by_parity => Method.all[bound % 2]
  }
}

test "the choice of method never changes the answer" (seed: Int) {
  var rng = random.new(seed)
  width = [1, 5, 63, 64, 65, 300][rng.below(6)]
  factors = model.random_factors(edit rng, width)
  expected = model.ordinary_product(factors.left, factors.right, factors.mask)
  for policy in Policy.all {
    outcome = Outcome.product(
      multiply(factors.left, factors.right, factors.mask, (bound, _) => method_under(policy, bound))
    ) catch e {
      Outcome.refused(e)
    }

    expect outcome == expected
  }
}

test "a row's bound is the least of its terms, the width and the mask's row" {
  left = Matrix.from_rows(2, [[Entry(0, 1)], [Entry(0, 1), Entry(1, 1)], []])
  right = Matrix.from_rows(3, [[Entry(0, 1), Entry(1, 1)], [Entry(1, 1), Entry(2, 1)]])
  full = [Entry(0, 1), Entry(1, 1), Entry(2, 1)]
  mask = Matrix.from_rows(3, [full, [Entry(2, 1)], full])
  expect List.filled_by(3, row => row_bound(left, right, none, row)) == [2, 3, 0]
  expect List.filled_by(3, row => row_bound(left, right, mask, row)) == [2, 1, 0]
}
