import ./tests/helpers { add, nest, values_of }

test "a position is finished once every open writer has moved past it" {
  var buffer = Buffer<Int>.new(8)
  fast = buffer.open(0)
  slow = buffer.open(0)
  buffer.promise(fast, 6)
  expect buffer.finished_before() == 0
  buffer.promise(slow, 2)
  expect buffer.finished_before() == 2
  buffer.close(slow)
  expect buffer.finished_before() == 6
  buffer.close(fast)
  expect buffer.finished_before() == 6
}

test "a promise can be repeated, but not taken back" {
  var buffer = Buffer<Int>.new(8)
  writer = buffer.open(3)
  buffer.promise(writer, 3)
  expect buffer.promise(writer, 2) fails :broken_promise(3)
  expect buffer.promise_of(writer) == 3
}

test "a closed writer can't promise" {
  var buffer = Buffer<Int>.new(8)
  writer = buffer.open(0)
  buffer.close(writer)
  expect buffer.promise(writer, 1) fails :closed_writer
  expect buffer.promise_of(writer) is none
}

test "a writer can't start before the stream does" {
  var buffer = Buffer<Int>.new(8, start: -4)
  expect buffer.open(-5) fails :already_released(-4)
  expect buffer.promise_of(buffer.open(-4)) == -4
}

test "overlapping blocks are combined and counted" {
  var buffer = Buffer<Int>.new(8)
  writer = buffer.open(0)
  buffer.write(writer, 1, [1, 2], add)
  buffer.write(writer, 2, [10, 20], add)
  expect buffer.peek(0) == Output<Int> { position: 0, value: none, weight: 0.0, count: 0 }
  expect buffer.peek(1) == Output<Int> { position: 1, value: 1, weight: 1.0, count: 1 }
  expect buffer.peek(2) == Output<Int> { position: 2, value: 12, weight: 2.0, count: 2 }
  expect buffer.peek(3) == Output<Int> { position: 3, value: 20, weight: 1.0, count: 1 }
  expect buffer.peek(4) == Output<Int> { position: 4, value: none, weight: 0.0, count: 0 }
  expect buffer.peek(-1) is none
}

test "the combiner gets the earlier value first" {
  var buffer = Buffer<Text>.new(1)
  writer = buffer.open(0)
  for word in ["a", "b", "c"] { buffer.write(writer, 0, [word], nest) }
  expect buffer.peek(0)?.value == "((ab)c)"
}

test "a block that partly breaks a rule is refused whole" {
  var buffer = Buffer<Int>.new(4)
  writer = buffer.open(2)
  expect buffer.write(writer, 1, [1, 1], add) fails :broken_promise(2)
  expect buffer.write(writer, 2, [1, 1, 1], add) fails :over_capacity(4)
  buffer.write(writer, 2, [5, 6], add)
  buffer.close(writer)
  expect buffer.write(writer, 2, [1], add) fails :closed_writer
  expect [1, 2, 3, 4].map(at => buffer.peek(at)?.value) == [none, 5, 6, none]
  expect buffer.finished_before() == 4
}

test "an empty block is accepted anywhere, and doesn't lengthen the stream" {
  var buffer = Buffer<Int>.new(4)
  writer = buffer.open(2)
  buffer.write(writer, each(Int.min_value(), 0, 3, Int.max_value()), [], add)
  buffer.close(writer)
  expect buffer.finished_before() == 2
  expect buffer.write(writer, 2, [], add) fails :closed_writer
}

test "positions at the ends of Int don't overflow" {
  (lowest, highest) = (Int.min_value(), Int.max_value())
  var early = Buffer<Int>.new(4, lowest), late = Buffer<Int>.new(4, highest - 2)
  first = early.open(lowest)
  early.write(first, lowest, [1], add)
  expect early.write(first, highest, [1], add) fails :over_capacity(_)
  expect early.peek(lowest)?.value == 1 and early.peek(highest)?.count == 0

  last = late.open(highest - 2)
  late.write(last, highest - 2, [1, 2], add)
  expect late.write(last, highest - 1, [1, 2], add) fails :over_capacity(_)
  expect late.peek(highest - 1)?.value == 2
}

test "the slowest writer holds back the release" {
  var buffer = Buffer<Int>.new(8)
  fast = buffer.open(0)
  slow = buffer.open(0)
  buffer.write(fast, 0, [1, 1, 1, 1], add)
  buffer.close(fast)
  expect values_of(buffer.release()) == []

  buffer.write(slow, 1, [10, 10], add)
  buffer.promise(slow, 2)
  expect values_of(buffer.release()) == [1, 11]
  expect values_of(buffer.release()) == []

  buffer.close(slow)
  expect buffer.release().list() == [
    Output<Int> { position: 2, value: 11, weight: 2.0, count: 2 },
    Output<Int> { position: 3, value: 1, weight: 1.0, count: 1 },
  ]
}

test "holes are released too, up to the furthest promise" {
  var buffer = Buffer<Int>.new(4)
  writer = buffer.open(1)
  buffer.write(writer, 2, [7], add)
  buffer.promise(writer, 6)
  buffer.close(writer)
  expect values_of(buffer.release()) == [none, none, 7, none, none, none]
}

test "a limit leaves the rest for a later release" {
  var buffer = Buffer<Int>.new(4)
  writer = buffer.open(0)
  buffer.write(writer, 0, [1, 2, 3], add)
  buffer.close(writer)
  expect values_of(buffer.release(0)) == []
  expect values_of(buffer.release(2)) == [1, 2]
  expect values_of(buffer.release(2)) == [3]
}

test "a release makes room, and a promise alone doesn't" {
  var buffer = Buffer<Int>.new(2)
  writer = buffer.open(0)
  buffer.write(writer, 0, [1, 2], add)
  buffer.promise(writer, 1)
  expect buffer.write(writer, 1, [10, 20], add) fails :over_capacity(2)
  expect values_of(buffer.release()) == [1]
  buffer.write(writer, 1, [10, 20], add)
  buffer.close(writer)
  expect values_of(buffer.release()) == [12, 20]
}

test "a late writer can add to what's finished, but not to what's released" {
  var buffer = Buffer<Int>.new(4)
  first = buffer.open(0)
  buffer.write(first, 0, [1, 2, 3], add)
  buffer.close(first)
  expect values_of(buffer.release(1)) == [1]

  expect buffer.open(0) fails :already_released(1)
  late = buffer.open(1)
  expect values_of(buffer.release()) == []
  buffer.write(late, 1, [10], add)
  buffer.close(late)
  expect values_of(buffer.release()) == [12, 3]
}

test "a promise at the far end of Int is released at once" {
  var buffer = Buffer<Int>.new(4, Int.min_value())
  writer = buffer.open(Int.min_value())
  buffer.write(writer, Int.min_value(), [1], add)
  buffer.promise(writer, Int.max_value())
  var released = buffer.release()
  expect released.start == Int.min_value() and released.end == Int.max_value()
  expect released.next()?.value == 1 and released.next()?.count == 0
  expect values_of(buffer.release(5)) == []
}

test "weights are added up, and leave the values as they are" {
  var buffer = Buffer<Int>.new(4)
  writer = buffer.open(0)
  buffer.write(writer, 0, [1, 2], add, :uniform(0.5))
  buffer.write(writer, 1, [10, 20], add, :per_value([-0.25, 0.0]))
  buffer.close(writer)
  expect buffer.release().list() == [
    Output<Int> { position: 0, value: 1, weight: 0.5, count: 1 },
    Output<Int> { position: 1, value: 12, weight: 0.25, count: 2 },
    Output<Int> { position: 2, value: 20, weight: 0.0, count: 1 },
  ]
}

test "a block with bad weights is refused whole" {
  var buffer = Buffer<Int>.new(4)
  writer = buffer.open(0)
  bad = each(0.0 / 0.0, F64.infinity(), -F64.infinity())
  expect buffer.write(writer, 0, [1, 2], add, :uniform(bad)) fails :weight_not_finite
  expect buffer.write(writer, 0, [1, 2], add, :per_value([1.0, bad])) fails :weight_not_finite
  expect buffer.write(writer, 0, [1, 2], add, :per_value([1.0])) fails :wrong_weight_count
  expect buffer.write(writer, 0, [], add, :per_value([1.0])) fails :wrong_weight_count
  buffer.close(writer)
  expect values_of(buffer.release()) == []
}

// The block starts with every fault, and loses one at each step.
test "a block with several faults is refused for the first of them" {
  var buffer = Buffer<Int>.new(4)
  closed = buffer.open(2)
  buffer.close(closed)
  writer = buffer.open(2)
  nan = 0.0 / 0.0
  expect buffer.write(closed, 1, [1, 2, 3, 4], add, :per_value([nan])) fails :closed_writer
  expect buffer.write(writer, 1, [1, 2, 3, 4], add, :per_value([nan])) fails :broken_promise(2)
  expect buffer.write(writer, 2, [1, 2, 3, 4], add, :per_value([nan])) fails :over_capacity(4)
  expect buffer.write(writer, 2, [1, 2], add, :per_value([nan])) fails :wrong_weight_count
  expect buffer.write(writer, 2, [1], add, :per_value([nan])) fails :weight_not_finite
  expect buffer.write(writer, 2, [1], add, :per_value([1.0])) succeeds
}

test "each refusal says what was wrong" {
  expect "{Refusal.closed_writer}" == "the writer is closed, or belongs to another buffer"
  expect "{Refusal.already_released(-3)}" == "every position before -3 has been released"
  expect "{Refusal.broken_promise(4)}" == "the writer promised to write nothing before position 4"
  expect "{Refusal.over_capacity(5)}" == "the buffer's capacity only has room before position 5"
  expect "{Refusal.wrong_weight_count}" == "the block doesn't have one weight for each value"
  expect "{Refusal.weight_not_finite}" == "a weight is infinite or isn't a number"
}

test "a new buffer has nothing to release" {
  start = each(Int.min_value(), -3, 0, 5, Int.max_value())
  var buffer = Buffer<Int>.new(4, start)
  expect buffer.finished_before() == start
  expect values_of(buffer.release()) == [] and buffer.position == start
}

test "the stream ends at the furthest opening, block or promise, and no refused call moves it" {
  (opened, written, promised) = (each(1, 6), each(2, 5), each(3, 4))
  var buffer = Buffer<Int>.new(8)
  writer = buffer.open(0)
  buffer.close(buffer.open(opened))
  buffer.write(writer, written - 1, [1], add)
  buffer.promise(writer, promised)
  expect buffer.write(writer, 8, [1], add) fails :over_capacity(8)
  buffer.close(writer)
  expect buffer.promise(writer, 9) fails :closed_writer
  expect values_of(buffer.release()).size == max(opened, max(written, promised))
}

test "a position's weight is exact, and infinite only while its true total is out of range" {
  var buffer = Buffer<Int>.new(2)
  writer = buffer.open(0)
  most = F64.max_value()
  for weights in [[1e200, most], [1.0, most], [1e-200, 0.0]] {
    buffer.write(writer, 0, [1, 1], add, :per_value(weights))
  }

  expect buffer.peek(1)?.weight == F64.infinity()
  buffer.write(writer, 0, [1, 1], add, :per_value([-1e200, -most]))
  buffer.write(writer, 0, [1], add, :uniform(-1.0))
  buffer.close(writer)
  expect buffer.release().map(output => output.weight) == [1e-200, most]
}

test "another buffer's writer can't close, promise or write for one of this buffer's" {
  var first = Buffer<Int>.new(4), second = Buffer<Int>.new(4)
  foreign = first.open(0)
  own = second.open(0)
  second.write(own, 0, [1, 2], add)

  expect second.promise_of(foreign) is none
  expect second.promise(foreign, 2) fails :closed_writer
  expect second.write(foreign, 0, [10], add) fails :closed_writer
  second.close(foreign)
  expect values_of(second.release()) == []
  expect second.promise_of(own) == 0 and first.promise_of(foreign) == 0

  second.close(own)
  expect values_of(second.release()) == [1, 2]
}

// A test that has parameters gets generated answers from Random, as a user's own tests would.
test "closing another buffer's writer releases nothing, wherever the two start" (from: u8) {
  var first = Buffer<Int>.new(256), second = Buffer<Int>.new(256)
  foreign = first.open(from)
  own = second.open(from)
  second.write(own, from, [1], add)
  second.close(foreign)
  expect second.release().end == from and second.promise_of(own) == Int(from)
}

test "buffers that are given the same calls never give out the same writer" {
  handles = List.filled_by(20_000, _ => {
    var buffer = Buffer<Int>.new(4)
    buffer.open(0)
  })

  expect Set.of(handles).size == handles.size
}

test "a copy of a buffer shares only the writers that were open when it was made" {
  var original = Buffer<Int>.new(4)
  before = original.open(3)
  var duplicate = copy original
  foreign = original.open(0)
  own = duplicate.open(1)

  duplicate.close(foreign)
  expect duplicate.finished_before() == 1 and original.promise_of(own) is none
  duplicate.close(before)
  expect duplicate.promise_of(before) is none and original.promise_of(before) == 3
}

test "a release that's kept still gives its outputs after the buffer has moved on" {
  var buffer = Buffer<Text>.new(3)
  writer = buffer.open(0)
  buffer.write(writer, 0, ["a", "b", "c"], nest)
  buffer.promise(writer, 3)
  var kept = buffer.release()
  expect kept.next()?.value == "a"
  expect values_of(buffer.release()) == [] and buffer.position == 3
  expect buffer.write(writer, 3, ["x", "y", "z"], nest) succeeds
  expect (take kept).list() == [
    Output<Text> { position: 1, value: "b", weight: 1.0, count: 1 },
    Output<Text> { position: 2, value: "c", weight: 1.0, count: 1 },
  ]
}

test "a buffer with no capacity takes only empty blocks, and still releases holes" {
  var buffer = Buffer<Text>.new(0)
  writer = buffer.open(0)
  expect buffer.write(writer, 0, [], nest, key: 1) succeeds
  expect buffer.write(writer, 0, ["a"], nest) fails :over_capacity(0)
  buffer.promise(writer, 2)
  expect values_of(buffer.release()) == [none, none]
  expect buffer.write(writer, 2, ["a"], nest) fails :over_capacity(2)
}

test "a value that's none isn't a hole" {
  var buffer = Buffer<Int?>.new(8)
  writer = buffer.open(0)
  nothing: Int? = none
  buffer.write(writer, 1, [nothing], (earlier, _) => earlier)
  buffer.close(writer)
  expect buffer.release().list() == [
    Output<Int?> { position: 0, value: none, weight: 0.0, count: 0 },
    Output<Int?> { position: 1, value: some(nothing), weight: 1.0, count: 1 },
  ]
}
