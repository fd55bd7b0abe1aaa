// Combines the values that are written at one position.

import ./counts { one_more }
import ./total { Total }

// What some values combine to, with their total weight and how many there are.
pub type Cell<T: Owned + Copy> {
  pub readonly value: T?,
  pub readonly weight: Total,
  pub readonly count: Size,
}
  claim @count > 0 or @value is none and identical(@weight, Total.new())

pub fn Cell.hole() -> Cell<T> { Cell { value: none, weight: Total.new(), count: 0 } }

pub fn Cell.add(edit self, value: T, weight: F64, combine: pure fn(T, T) -> T) {
  claim @has_added(old self, value, weight, combine)

  @value = if @value is some(so_far) { combine(so_far, value) } else { value }
  @weight.add(weight)
  @count = one_more(@count)
}

// The claims are written in terms of these definitions, which are never compiled.

// A position that has no cell is a hole.
pub spec fn cell_at<T: Owned + Copy>(cells: Deque<Cell<T>>, index: Int) -> Cell<T> {
  if 0 <= index < cells.size { cells[index] } else { Cell.hole() }
}

pub spec fn Cell.is_hole(self) -> Bool {
  @value is none and identical(@weight, Total.new()) and @count == 0
}

// Whether this is the earlier cell with exactly one more value and its weight.
pub spec fn Cell.has_added(
  self,
  before: Cell<T>,
  value: T,
  weight: F64,
  combine: fn(T, T) -> T,
) -> Bool {
  opaque
  combined = if before.value is some(so_far) { combine(so_far, value) } else { value }
  identical(@value, some(combined))
    and identical(@weight, before.weight.plus(weight))
    and @count == before.count + 1
}
