// Releasing up to a given position, as a user of the package sees it.
import overlap { Buffer, Output }
import ./helpers { add, hole_at, summaries_of, values_of }

const hole: (Int?, F64, Int) = (none, 0.0, 0)

test "a release past the end of the stream gives holes, and makes room" {
  var buffer = Buffer<Int>.new(8)
  a = buffer.open(0)
  buffer.write(a, 0, [5, 6], add)
  buffer.close(a)
  expect summaries_of(buffer.release_before(4)) == [(5, 1.0, 1), (6, 1.0, 1), hole, hole]
  expect buffer.position == 4 and buffer.finished_before() == 4 and buffer.room_before() == 12
  expect values_of(buffer.release()) == []

  expect buffer.open(3) fails :already_released(4)
  b = buffer.open(4)
  expect buffer.write(b, 4, [1, 2, 3, 4, 5, 6, 7, 8], add) succeeds
}

test "the two releases can be mixed, and a position that has passed gives nothing" {
  var buffer = Buffer<Int>.new(8)
  a = buffer.open(0)
  buffer.write(a, 0, [1, 2, 3, 4, 5], add)
  buffer.promise(a, 5)
  expect values_of(buffer.release_before(2)) == [1, 2]
  for passed in [2, -3, Int.min_value()] {
    released = buffer.release_before(passed)
    expect released.start == 2 and released.end == 2 and values_of(released) == []
    expect buffer.position == 2 and buffer.promise_of(a) == 5
  }

  expect values_of(buffer.release(1)) == [3]
  expect values_of(buffer.release_before(5)) == [4, 5]
}

test "what isn't released keeps its keys" {
  var buffer = Buffer<Int>.new(8)
  (a, b) = (buffer.open(0), buffer.open(0))
  buffer.write(a, 0, [1, 2, 3, 4], add, key: 1)
  buffer.promise(a, 2)
  buffer.write(b, 1, [10], add, :uniform(0.5))
  buffer.promise(b, 3)
  expect summaries_of(buffer.release_before(2)) == [(1, 1.0, 1), (12, 1.5, 2)]
  expect buffer.withdraw(a, 1, add) == 2

  buffer.close(a)
  buffer.close(b)
  expect summaries_of(buffer.release_before(5)) == [hole, hole, hole]
}

test "a later value stays where it is" {
  var buffer = Buffer<Int>.new(8)
  a = buffer.open(0)
  buffer.write(a, 6, [9], add)
  buffer.close(a)
  expect summaries_of(buffer.release_before(3)) == [hole, hole, hole]
  expect buffer.peek(6) == Output<Int> { position: 6, value: 9, weight: 1.0, count: 1 }
  expect summaries_of(buffer.release()) == [hole, hole, hole, (9, 1.0, 1)]
}

test "a position far past the capacity is reached at once" {
  far = 1_000_000_000_000
  var buffer = Buffer<Int>.new(8)
  var released = buffer.release_before(far)
  expect released.start == 0 and released.end == far and released.next() == hole_at(0)

  a = buffer.open(far)
  buffer.write(a, far, [7], add)
  buffer.close(a)
  expect summaries_of(buffer.release()) == [(7, 1.0, 1)]
}

test "a release can reach the largest Int, even from the smallest" {
  (lowest, highest) = (Int.min_value(), Int.max_value())
  var late = Buffer<Int>.new(8, highest - 2), early = Buffer<Int>.new(8, lowest)
  expect late.release_before(highest).list() == [hole_at(highest - 2), hole_at(highest - 1)]
  expect values_of(late.release_before(highest)) == []

  var released = early.release_before(highest)
  expect released.start == lowest and released.end == highest
  expect released.next() == hole_at(lowest)
}

test "a keyed value doesn't slow a release across all of Int" {
  (lowest, highest) = (Int.min_value(), Int.max_value())
  var buffer = Buffer<Int>.new(8, lowest)
  a = buffer.open(lowest)
  buffer.write(a, lowest + 1, [7], add, key: 1)
  if each(true, false) { buffer.close(a) } else { buffer.promise(a, highest) }

  var released = buffer.release_before(highest)
  expect released.end == highest and buffer.position == highest
  expect released.next() == hole_at(lowest) and released.next()?.value == 7
  expect released.next() == hole_at(lowest + 2)
}

test "a sound that starts after a second of silence is accepted, and is played on time" {
  var buffer = Buffer<Int>.new(1024)
  for now in 0..47_872 by 256 {
    expect values_of(buffer.release_before(now + 256)).size == 256
  }

  sound = buffer.open(48_000)
  buffer.write(sound, 48_000, [7], add)
  buffer.close(sound)
  tick = values_of(buffer.release_before(48_128))
  expect tick.size == 256 and tick[128] == 7 and tick.count(value => value is not none) == 1
}

test "it stops at an open writer's promise, and the writer can carry on from there" {
  var buffer = Buffer<Int>.new(8)
  (fast, slow) = (buffer.open(0), buffer.open(0))
  buffer.write(fast, 0, [1, 2, 3, 4], add)
  buffer.promise(fast, 6)
  buffer.write(slow, 1, [10, 10], add, key: 1)
  buffer.promise(slow, 2)
  expect values_of(buffer.release_before(5)) == [1, 12]
  expect values_of(buffer.release_before(5)) == []
  expect buffer.position == 2 and buffer.promise_of(slow) == 2

  expect buffer.withdraw(slow, 1, add) == 1
  buffer.write(slow, 3, [20], add)
  buffer.close(slow)
  expect values_of(buffer.release_before(5)) == [3, 24, none]
}

test "a release that stops short doesn't lengthen the stream" {
  var buffer = Buffer<Int>.new(8)
  a = buffer.open(2)
  expect values_of(buffer.release_before(100)) == [none, none]
  buffer.close(a)
  expect buffer.finished_before() == 2 and values_of(buffer.release()) == []
}
