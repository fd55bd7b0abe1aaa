import math
import random

fn total_of(numbers: [F64]) -> Total {
  var total = Total.new()
  for number in numbers { total.add(number) }
  total
}

test "the order doesn't change the last bit" {
  expect 0.1 + 0.2 + 0.3 != 0.3 + 0.2 + 0.1
  expect total_of([0.1, 0.2, 0.3]).rounded() == 0.6
  expect total_of([0.3, 0.2, 0.1]).rounded() == 0.6
}

test "ordinary weights allocate nothing" {
  expect total_of(List.filled_by(1000, i => 1.0 / F64(i + 1))).overflow is none
}

test "numbers of very different sizes are all kept" {
  expect total_of([1e200, 1.0, 1e-200, -1e200, -1.0]).rounded() == 1e-200

  // The first two make a tie, which only the third breaks.
  expect total_of([1.0, F64.epsilon() / 2.0, 1e-200]).rounded() == 1.0 + F64.epsilon()
}

test "a total is infinite only if the true one is out of range" {
  most = F64.max_value()
  expect total_of([most, most, -most]).rounded() == most
  expect total_of([most, most]).rounded() == F64.infinity()
  expect total_of([-most, -most]).rounded() == -F64.infinity()
}

test "a total of zero is never negative" {
  expect total_of([-0.0]).rounded().bits() == 0
  expect total_of([-1.0, 1.0]).rounded().bits() == 0
  expect total_of([-1e200, -1.0, -1e-200, 1e200, 1.0, 1e-200]).rounded().bits() == 0
}

// The exponents lie in a band, which may be narrow or wide, and may touch either end of the range.
test "it's the exact sum, rounded once, in any order" (seed: u64) {
  var rng = random.new(seed)
  for _ in 0..50 {
    width = [1, 30, 60, 120, 2047][rng.below(5)]
    lowest = [0, (2047 - width) / 2, 2047 - width][rng.below(3)]
    var numbers = List.filled_by(rng.below(12), _ => {
      sign_and_exponent = rng.below(2) * 2048 + lowest + rng.below(width)
      fraction = [0, (1 << 52) - 1, rng.below(1 << 52)][rng.below(3)]
      F64.from_bits((u64(sign_and_exponent) << 52) | u64(fraction))
    })

    expected = math.exact_sum(numbers)
    expect total_of(numbers).rounded() == expected
    rng.shuffle(edit numbers)
    expect total_of(numbers).rounded() == expected
  }
}

// This is `ignores_order`, which the proof about swapping two blocks takes as given. Generated
// floats lean toward zeros, ties and the ends of the range.
test "two more numbers give the same bits in either order" (earlier: List<F64>, a: F64, b: F64) {
  if not a.is_finite() or not b.is_finite() { return }  // A block with such a weight is refused.
  numbers = earlier.filter(number => number.is_finite())
  total = total_of(numbers)
  expected = math.exact_sum(numbers + [a, b]) + 0.0  // Adding 0 turns -0 into 0.
  expect total.plus(a).plus(b).rounded().bits() == expected.bits()
  expect total.plus(b).plus(a).rounded().bits() == expected.bits()
}
