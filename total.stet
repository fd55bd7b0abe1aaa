// Adds up floats exactly, and rounds only when the total is read. A plain running sum rounds at
// every step, so its last bits would depend on the order in which blocks arrive.

import math { ExactSum }

// The true total is high + low + overflow. Two floats hold about 106 bits, which is nearly always
// enough, so the large and slow ExactSum is only allocated for a number that doesn't fit in them.
pub type Total { high: F64, low: F64, overflow: Box<ExactSum>? }

pub fn Total.new() -> Total { Total { high: 0.0, low: 0.0, overflow: none } }

// The number has to be finite.
pub inline fn Total.add(edit self, number: F64) {
  (high, carry) = two_sum(@high, number)
  (low, lost) = two_sum(@low, carry)

  // If either sum was too large for a float, `lost` is NaN, which isn't 0 either.
  if lost == 0.0 {
    @high = high
    @low = low
  } else {
    @add_to_overflow(number)
  }
}

// What `add` makes of this total. It's here for claims, which can't make a call that edits.
pub fn Total.plus(self, number: F64) -> Total {
  var total = copy self
  total.add(number)
  total
}

fn Total.add_to_overflow(edit self, number: F64) {
  if @overflow is none { @overflow = Box.of(ExactSum.new()) }
  if edit @overflow is some(sum) { sum.add(number) }
}

// Returns the float that's nearest to the true total, or an infinity if that's out of range.
pub fn Total.rounded(self) -> F64 {
  overflow = @overflow else return @high + @low
  var sum = copy overflow.value
  sum.add(@high)
  sum.add(@low)
  sum.value()
}

// Returns the rounded sum and exactly what the rounding took away. This is Knuth's TwoSum.
fn two_sum(a: F64, b: F64) -> (F64, F64) {
  sum = a + b
  from_b = sum - a
  (sum, (a - (sum - from_b)) + (b - from_b))
}

// Whether any two more numbers give the same result in either order. That's true of every total
// that `add` can make, but it rests on exact rounding, so it's only tested.
pub spec fn Total.ignores_order(self) -> Bool {
  every a: F64 {
    every b: F64 {
      if a.is_finite() and b.is_finite() {
        identical(@plus(a).plus(b).rounded(), @plus(b).plus(a).rounded())
      }
    }
  }
}
