// Revising and withdrawing blocks, as a user of the package sees them.
import overlap { Buffer, Output }
import ./helpers { add, nest, summaries_of, values_of }

fn peeked(buffer: Buffer<Text>, positions: [Int]) -> List<Text?> {
  positions.map(position => buffer.peek(position)?.value)
}

test "a revision removes the key's values from its position on, and arrives after the others" {
  var buffer = Buffer<Text>.new(8)
  (a, b) = (buffer.open(0), buffer.open(0))
  buffer.write(a, 0, ["a", "b", "c", "d"], nest, key: 1)
  buffer.write(b, 1, ["p", "q", "r"], nest)
  buffer.write(a, 2, ["x"], nest, :uniform(0.5), key: 1)
  buffer.close(a)
  buffer.close(b)
  expect summaries_of(buffer.release())
    == [("a", 1.0, 1), ("(bp)", 2.0, 2), ("(qx)", 1.5, 2), ("r", 1.0, 1)]
}

test "a refused revision removes nothing, and an empty one shortens the stream" {
  var buffer = Buffer<Text>.new(8)
  a = buffer.open(0)
  buffer.write(a, 6, ["a", "b"], nest, key: 1)
  expect buffer.write(a, 6, ["x", "y", "z"], nest, key: 1) fails :over_capacity(8)
  expect buffer.write(a, 6, ["x"], nest, :uniform(0.0 / 0.0), key: 1) fails :weight_not_finite
  expect peeked(buffer, [6, 7]) == ["a", "b"]

  buffer.write(a, 7, [], nest, key: 1)
  buffer.close(a)
  outputs = summaries_of(buffer.release())
  expect outputs.size == 7 and outputs[6] == ("a", 1.0, 1)
  expect outputs[..6].all(output => output == (none, 0.0, 0))
}

test "a key may hold several runs, and a revision removes all the later ones" {
  var buffer = Buffer<Text>.new(8)
  a = buffer.open(0)
  buffer.write(a, 0, ["a", "b"], nest, key: 1)
  buffer.write(a, 4, ["c"], nest, key: 1)
  expect peeked(buffer, [0, 1, 2, 3, 4]) == ["a", "b", none, none, "c"]
  buffer.write(a, 1, ["x"], nest, key: 1)
  buffer.close(a)
  expect summaries_of(buffer.release()) == [("a", 1.0, 1), ("x", 1.0, 1)]
}

// The block starts with every fault that it can have, and loses one at each step.
test "an empty block under a key is refused as a withdrawal is, and then for its weights" {
  var buffer = Buffer<Text>.new(8)
  (closed, a) = (buffer.open(2), buffer.open(2))
  buffer.close(closed)
  buffer.write(a, 2, ["a"], nest, key: 1)
  expect buffer.write(closed, 1, [], nest, :per_value([1.0]), key: 1) fails :closed_writer
  expect buffer.write(a, 1, [], nest, :per_value([1.0]), key: 1) fails :broken_promise(2)
  expect buffer.write(a, 2, [], nest, :per_value([1.0]), key: 1) fails :wrong_weight_count
  expect buffer.write(a, 2, [], nest, :uniform(F64.infinity()), key: 1) fails :weight_not_finite
  expect buffer.write(a, Int.max_value(), [], nest, key: 1) succeeds
  expect peeked(buffer, [2]) == ["a"]
}

test "a closed writer's keyed values lengthen the stream, when another's further ones are removed" {
  var buffer = Buffer<Text>.new(8)
  (a, b) = (buffer.open(0), buffer.open(0))
  buffer.write(a, 1, ["a"], nest, key: 1)
  buffer.write(b, 1, ["p", "q", "r"], nest, key: 1)
  buffer.close(a)
  buffer.write(b, 0, [], nest, key: 1)
  buffer.close(b)
  expect buffer.finished_before() == 2
  expect summaries_of(buffer.release()) == [(none, 0.0, 0), ("a", 1.0, 1)]
}

test "a closed writer's keyed values keep their places in the order of arrival" {
  var buffer = Buffer<Text>.new(8)
  (a, b) = (buffer.open(0), buffer.open(0))
  buffer.write(a, 0, ["a"], nest, key: 1)
  buffer.write(b, 0, ["b"], nest, key: 1)
  buffer.write(a, 0, ["c"], nest, key: 2)
  buffer.write(b, 0, ["d"], nest)
  buffer.close(a)
  buffer.write(b, 0, ["e"], nest)
  expect peeked(buffer, [0]) == ["((((ab)c)d)e)"]
  expect buffer.withdraw(b, 1, nest) == 1
  buffer.close(b)
  expect summaries_of(buffer.release()) == [("(((ac)d)e)", 4.0, 4)]
}

test "a withdrawal leaves no trace in a float's last bits, or in the weight" {
  var buffer = Buffer<F64>.new(8)
  a = buffer.open(0)
  buffer.write(a, 0, [0.1], (x, y) => x + y)
  buffer.write(a, 0, [0.2, 0.2], (x, y) => x + y, :uniform(1e300), key: 1)
  expect buffer.withdraw(a, 1, (x, y) => x + y) == 2
  buffer.promise(a, 2)
  expect summaries_of(buffer.release()) == [(0.1, 1.0, 1), (none, 0.0, 0)]
}

fn subtract(earlier: Int, new: Int) -> Int { earlier - new }

test "what remains is combined in order of arrival, even by subtraction" {
  var buffer = Buffer<Int>.new(8)
  a = buffer.open(0)
  buffer.write(a, 0, [10], subtract, key: 1)
  buffer.write(a, 0, [3], subtract, key: 2)
  buffer.write(a, 0, [2], subtract)
  buffer.write(a, 0, [1], subtract, key: 3)
  expect buffer.peek(0) == Output<Int> { position: 0, value: 4, weight: 4.0, count: 4 }
  buffer.withdraw(a, 2, subtract)
  expect buffer.peek(0) == Output<Int> { position: 0, value: 7, weight: 3.0, count: 3 }
  buffer.withdraw(a, 1, subtract)
  expect buffer.peek(0) == Output<Int> { position: 0, value: 1, weight: 2.0, count: 2 }
}

test "nothing before the writer's promise can be revised or withdrawn" {
  var buffer = Buffer<Text>.new(8)
  a = buffer.open(0)
  buffer.write(a, 0, ["a", "b", "c", "d"], nest, key: 1)
  buffer.promise(a, 2)
  expect buffer.withdraw(a, 1, nest, from: 1) fails :broken_promise(2)
  expect buffer.withdraw(a, 9, nest, from: 1) fails :broken_promise(2)
  expect buffer.write(a, 1, ["x"], nest, key: 1) fails :broken_promise(2)
  expect buffer.write(a, 1, [], nest, key: 1) fails :broken_promise(2)
  expect summaries_of(buffer.release()) == [("a", 1.0, 1), ("b", 1.0, 1)]

  expect buffer.withdraw(a, 1, nest, from: 100) == 0
  expect buffer.withdraw(a, 1, nest) == 2
  expect buffer.withdraw(a, 1, nest) == 0
  buffer.close(a)
  expect summaries_of(buffer.release()) == [] and buffer.position == 2
}

test "a key belongs to its writer, and can be used again" {
  var buffer = Buffer<Text>.new(8), other = Buffer<Text>.new(8)
  (a, b) = (buffer.open(0), buffer.open(0))
  buffer.write(a, 0, ["a"], nest, key: 7)
  buffer.write(b, 0, ["b"], nest, key: 7)
  expect buffer.withdraw(a, 7, nest) == 1
  buffer.close(b)
  expect buffer.withdraw(b, 7, nest) fails :closed_writer
  expect buffer.withdraw(other.open(0), 7, nest) fails :closed_writer
  buffer.write(a, 0, ["c"], nest, key: 7)
  buffer.close(a)
  expect summaries_of(buffer.release()) == [("(bc)", 2.0, 2)]
}

test "keys and positions at the ends of Int don't overflow" {
  (lowest, highest) = (Int.min_value(), Int.max_value())
  (start, key) = (each(lowest, highest - 2), each(lowest, highest))
  var buffer = Buffer<Text>.new(8, start)
  a = buffer.open(start)
  buffer.write(a, start, ["a", "b"], nest, key: key)
  expect buffer.withdraw(a, key, nest, from: highest) == 0
  expect buffer.withdraw(a, key, nest, from: start + 1) == 1
  buffer.close(a)
  expect summaries_of(buffer.release()) == [("a", 1.0, 1)]
}

// test/cost.py runs this for five million rounds, and measures its memory.
test "a stream of fresh keys, each revised once, gives only the revisions" {
  var buffer = Buffer<Int>.new(8)
  a = buffer.open(0)
  for n in 0..100 {
    buffer.write(a, n, [1, 1, 1, 1], add, key: n)
    buffer.write(a, n, [2, 2, 2, 2], add, key: n)
    buffer.promise(a, n + 1)
    count = min(n + 1, 4)
    expect summaries_of(buffer.release()) == [(2 * count, F64(count), count)]
  }
}

test "a copy of a buffer has keyed values of its own" {
  var original = Buffer<Text>.new(8)
  a = original.open(0)
  original.write(a, 0, ["a", "b"], nest, key: 1)
  original.write(a, 0, ["p"], nest)
  var duplicate = copy original
  expect duplicate.withdraw(a, 1, nest) == 2
  original.write(a, 1, ["x"], nest, key: 1)
  original.close(a)
  duplicate.close(a)
  expect values_of(original.release()) == ["(ap)", "x"]
  expect values_of(duplicate.release()) == ["p"]
}

test "a withdrawal straight after two closes keeps the closed writers' values in order" {
  var buffer = Buffer<Text>.new(8)
  (a, b, c) = (buffer.open(0), buffer.open(0), buffer.open(0))
  buffer.write(a, 0, ["a"], nest, key: 1)
  buffer.write(b, 0, ["b"], nest, key: 1)
  buffer.write(c, 0, ["c", "d"], nest, key: 1)
  buffer.write(a, 0, ["e"], nest, key: 2)
  buffer.close(b)
  buffer.close(a)
  expect peeked(buffer, [0]) == ["(((ab)c)e)"]
  expect buffer.withdraw(c, 1, nest) == 2
  buffer.close(c)
  expect summaries_of(buffer.release()) == [("((ab)e)", 3.0, 3)]
}

test "a key can be revised after another's close and a partial release" {
  var buffer = Buffer<Text>.new(8)
  (a, b) = (buffer.open(0), buffer.open(0))
  buffer.write(a, 0, ["a", "b", "c"], nest, key: 1)
  buffer.write(b, 0, ["p", "q", "r"], nest, key: 1)
  buffer.close(a)
  buffer.promise(b, 2)
  expect values_of(buffer.release(1)) == ["(ap)"]

  buffer.write(b, 2, ["x", "y"], nest, key: 1)
  buffer.close(b)
  outputs = buffer.release().list()
  expect outputs.map(output => output.value) == ["(bq)", "(cx)", "y"]
  expect outputs.map(output => output.position) == [1, 2, 3]
}

test "a withdrawal brings an infinite weight back into range" {
  var buffer = Buffer<Int>.new(8)
  a = buffer.open(0)
  most = F64.max_value()
  buffer.write(a, 0, [1], add, :uniform(most))
  buffer.write(a, 0, [2], add, :uniform(most), key: 1)
  expect buffer.peek(0)?.weight == F64.infinity()
  expect buffer.withdraw(a, 1, add) == 1
  expect buffer.peek(0) == Output<Int> { position: 0, value: 1, weight: most, count: 1 }
}
