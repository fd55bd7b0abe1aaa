// Helpers that several test files share.
import ../history { WriterKey }
import ../overlap { Output, Released }
import ../writers { Writers }

pub fn add(a: Int, b: Int) -> Int { a + b }

// This is neither associative, commutative nor idempotent, so a value shows exactly what went into
// it, and in what order.
pub fn nest(earlier: Text, new: Text) -> Text { "({earlier}{new})" }

pub fn hole_at(position: Int) -> Output<Int> {
  Output { position, value: none, weight: 0.0, count: 0 }
}

pub fn values_of<T: Owned + Copy>(take released: Released<T>) -> List<T?> {
  (take released).map(output => output.value)
}

// Returns each output's value, weight and count.
pub fn summaries_of<T: Owned + Copy>(take released: Released<T>) -> List<(T?, F64, Int)> {
  (take released).map(output => (output.value, output.weight, output.count))
}

// Opens a writer, and returns its first `count` keys.
pub fn open_keys(edit writers: Writers, count: Size) -> List<WriterKey> {
  writer = writers.open(Int.min_value(), tag: 7)
  List.filled_by(count, number => WriterKey { writer, number })
}
