// This file is only here for its proofs, and the package's users can't import it.
import ./overlap { Buffer, Refusal, Writer }

pub data Block { writer: Writer, at: Int, values: List<Int>, weights: List<F64> }

// A claim is proved for the combiners that it's given. These are associative and commutative.
pub type Combiner = wrapping_sum | largest

fn Combiner.apply(self, a: Int, b: Int) -> Int {
  match self {
    :wrapping_sum => a +% b
    :largest => max(a, b)
  }
}

// Returns why the block was refused, or none if it was accepted.
fn offer(edit buffer: Buffer<Int>, block: Block, combiner: Combiner) -> Refusal? {
  buffer.write(
    block.writer,
    block.at,
    block.values,
    (a, b) => combiner.apply(a, b),
    :per_value(block.weights),
  ) catch refusal {
    return refusal
  }

  none
}

spec fn have_same_writers(left: Buffer<Int>, right: Buffer<Int>) -> Bool {
  every writer: Writer { left.promise_of(writer) == right.promise_of(writer) }
}

// Swapping two blocks changes neither one's answer, nor the stream's length, nor any position's
// value or count. Nor does it change a weight, given that a Total ignores the order of its numbers.
pub fn order_is_ignored(
  buffer: Buffer<Int>,
  a: Block,
  b: Block,
  combiner: Combiner,
  position: Int,
) -> ProofOnly<Bool> {
  claim result

  var a_first = copy buffer, b_first = copy buffer
  a_early = offer(edit a_first, a, combiner)
  b_late = offer(edit a_first, b, combiner)
  b_early = offer(edit b_first, b, combiner)
  a_late = offer(edit b_first, a, combiner)

  (left, right) = (a_first.peek(position), b_first.peek(position))
  proof_only(
    a_early == a_late
      and b_early == b_late
      and a_first.has_same_extent(b_first)
      and have_same_writers(a_first, b_first)
      and left?.value == right?.value
      and left?.count == right?.count
      and if buffer.total_at(position).ignores_order() { identical(left?.weight, right?.weight) },
  )
}
