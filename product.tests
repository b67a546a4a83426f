import random
import ./model { Factors, Outcome }

test "a row turns dense once its bound reaches a 64th of the width" {
  expect method_for(99, 6400) == :hashed
  expect method_for(100, 6400) == :dense
  expect method_for(100, 6401) == :hashed
}

type Policy = always_hashed | always_dense | by_parity

fn method_under(policy: Policy, bound: Size) -> Method {
  match policy {
    :always_hashed => :hashed
    :always_dense => :dense
    :by_parity => Method.all[bound % 2]
  }
}

fn outcome_under(policy: Policy, is_packed: Bool, factors: Factors) -> Outcome {
  product = multiply(
    factors.left,
    factors.right,
    factors.mask,
    (bound, _) => method_under(policy, bound),
    (_, _, _) => is_packed,
  ) catch e {
    return :refused(e)
  }

  :product(product)
}

test "the choice of method never changes the answer" (seed: Int) {
  var rng = random.new(seed)
  width = [1, 5, 63, 64, 65, 300, 70_000][rng.below(7)]
  factors = model.random_factors(edit rng, width)
  expected = model.ordinary_product(factors.left, factors.right, factors.mask)
  for policy in Policy.all {
    for is_packed in [false, true] { expect outcome_under(policy, is_packed, factors) == expected }
  }
}
