// This file is only here for its proofs, and the package's users can't import it.
import ./overlap { Buffer, Writer }

pub data Block { writer: Writer, at: Int, values: List<Int>, weights: List<F64> }

// A claim is proved for the combiners that it's given. These are associative and commutative.
pub type Combiner = wrapping_sum | largest

fn Combiner.apply(self, a: Int, b: Int) -> Int {
  match self {
    :wrapping_sum => a +% b
    :largest => max(a, b)
  }
}

// Returns whether the block was accepted.
fn offer(edit buffer: Buffer<Int>, block: Block, combiner: Combiner) -> Bool {
  buffer.write(
    block.writer,
    block.at,
    block.values,
    (a, b) => combiner.apply(a, b),
    :per_value(block.weights),
  ) catch _ {
    return false
  }

  true
}

// Swapping two blocks changes neither which of them are accepted, nor any position's value or
// count.
pub fn order_is_ignored(
  buffer: Buffer<Int>,
  a: Block,
  b: Block,
  combiner: Combiner,
  position: Int,
) -> Bool {
  claim result

  var a_first = copy buffer, b_first = copy buffer
  a_accepted_first = offer(edit a_first, a, combiner)
  b_accepted_second = offer(edit a_first, b, combiner)
  b_accepted_first = offer(edit b_first, b, combiner)
  a_accepted_second = offer(edit b_first, a, combiner)

  (left, right) = (a_first.peek(position), b_first.peek(position))
  a_accepted_first == a_accepted_second
    and b_accepted_first == b_accepted_second
    and left?.value == right?.value
    and left?.count == right?.count
}
