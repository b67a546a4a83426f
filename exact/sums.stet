// Exact sums of products, at nearly the speed of 64-bit ones.
//
// An accumulator keeps only the low 64 bits of each sum in its slots. Whatever doesn't fit there is
// carried into a second array, which ordinary data never touches. A sum fits in an Int exactly if
// its carries add up to zero, so the order of its terms makes no difference.

// What one carry is worth.
const carry_unit: i128 = 1 << 64

// A column's whole sum, which fits in an Int if it has no carries.
pub data Sum { column: Int, low: Int, carries: i128 = 0 }

pub spec fn Sum.value(self) -> Int { @low + @carries * carry_unit }

pub spec fn are_distinct(all: [Sum]) -> Bool { all.all_distinct(sum => sum.column) }

pub spec fn has_column(all: [Sum], column: Int) -> Bool {
  any sum in all { sum.column == column }
}

// The slot's whole sum is `low + counts[slot] * carry_unit`. A count can't overflow, since a carry
// is at most 2^62 and a sum has fewer than 2^56 terms.
pub type Carries { counts: List<i128> = [], pub readonly is_in_use: Bool = false }

pub fn Carries.new() -> Carries { Carries {} }

pub fn Carries.grow_to(edit self, slot_count: Size) {
  claim if (old self).is_empty() { @is_empty() }

  @counts.grow_to(slot_count, 0)
}

// Adds a * b to a slot's sum, whose low bits are in `low`.
pub inline fn Carries.add_product(edit self, slot: Int, edit low: Int, a: Int, b: Int) {
  // Nothing is lost, however large the numbers are.
  claim @whole_sum(slot, low) == (old self).whole_sum(slot, old low) + a * b
  claim every other: Int { other == slot or @count(other) == (old self).count(other) }
  claim if (old self).is_valid() { @is_valid() }

  if a.checked_mul(b) is some(product) and low.checked_add(product) is some(sum) {
    low = sum
  } else {
    low = @add_large_product(slot, low, a, b)
  }
}

// Returns the sum's new low bits.
fn Carries.add_large_product(edit self, slot: Int, low: Int, a: Int, b: Int) -> Int {
  claim @whole_sum(slot, result) == (old self).whole_sum(slot, low) + a * b
  claim every other: Int { other == slot or @count(other) == (old self).count(other) }
  claim if (old self).is_valid() { @is_valid() }

  sum = i128(a) * b + low
  carry = (sum - Int.min_value()).floor_div(carry_unit)
  @counts[slot] += carry
  @is_in_use = true
  Int(sum - carry * carry_unit)
}

// Whether the slot's sum fits in an Int, in which case it equals its low bits.
pub fn Carries.fits(self, slot: Int) -> Bool {
  claim if @is_valid() {
    every low: Int {
      result == (Int.min_value() <= @whole_sum(slot, low) <= Int.max_value())
    }
  }

  not @is_in_use or @counts[slot] == 0
}

// Returns the whole sum of a slot, given its column and its low bits.
pub fn Carries.sum_of(self, slot: Int, column: Int, low: Int) -> Sum {
  claim result.column == column and result.value() == @whole_sum(slot, low)

  Sum { column, low, carries: @counts[slot] }
}

// Forgets the carries of one slot. Call finish_row after doing so for each slot that was used.
pub fn Carries.clear(edit self, slot: Int) {
  claim if (old self).is_valid() { @count(slot) == 0 }
  claim every other: Int { other == slot or @count(other) == (old self).count(other) }
  claim if (old self).is_valid() { @is_valid() }

  if @is_in_use { @counts[slot] = 0 }
}

pub fn Carries.finish_row(edit self) { @is_in_use = false }

pub spec fn Carries.count(self, slot: Int) -> Int { @counts.get(slot) else 0 }

pub spec fn Carries.whole_sum(self, slot: Int, low: Int) -> Int { low + @count(slot) * carry_unit }

pub spec fn Carries.is_empty(self) -> Bool {
  not @is_in_use and every slot in 0..@counts.size { @count(slot) == 0 }
}

pub spec fn Carries.is_valid(self) -> Bool { @is_in_use or @is_empty() }
