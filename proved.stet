// This file is only here for its proofs, and the package's users can't import it.
import ./overlap { Buffer, Weights, Writer }

// The claims of a function that takes a combiner are proved for the combiners that it's given.
pub fn write_sum(
  edit buffer: Buffer<Int>,
  writer: Writer,
  at: Int,
  values: [Int],
  weights: Weights,
) {
  buffer.write(writer, at, values, (a, b) => a + b, weights)
}
