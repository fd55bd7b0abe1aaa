// Describes a block as it goes into the buffer: its values, their weights and its key.

import ./history { Entry, WriterKey }

pub type Weights = uniform(F64) | per_value([F64])

// The first value is for position `at`.
pub data Block<T: Owned + Copy> { at: Int, values: [T], weights: Weights, key: WriterKey? }

internal fn Weights.at(self, index: Int) -> F64 {
  claim identical(result, @of(index))

  match self {
    :uniform(weight) => weight
    :per_value(weights) => weights[index]
  }
}

// The claims are written in terms of these definitions, which are never compiled.

// What the block adds at this position.
pub spec fn Block.entry_at(self, position: Int) -> Entry<T>? {
  index = position - @at
  if 0 <= index < @values.size {
    Entry { key: @key, value: @values[index], weight: @weights.of(index) }
  } else {
    none
  }
}

// The weight that goes with the block's value at this index.
internal spec fn Weights.of(self, index: Int) -> F64 {
  match self {
    :uniform(weight) => weight
    :per_value(weights) => weights.get(index) else 0.0
  }
}

// Whether these are valid weights for a block of this size.
internal spec fn Weights.suit(self, size: Int) -> Bool {
  match self {
    :uniform(weight) => weight.is_finite()
    :per_value(weights) => weights.size == size and every weight in weights { weight.is_finite() }
  }
}
