test "a position is finished once every open writer has moved past it" {
  var buffer = Buffer<Int>.new(8)
  fast = buffer.open(0)
  slow = buffer.open(0)
  buffer.promise(fast, 6)
  expect buffer.finished_before() == 0
  buffer.promise(slow, 2)
  expect buffer.finished_before() == 2
  buffer.close(slow)
  expect buffer.finished_before() == 6
  buffer.close(fast)
  expect buffer.finished_before() == 6
}

test "a promise can be repeated, but not taken back" {
  var buffer = Buffer<Int>.new(8)
  writer = buffer.open(3)
  buffer.promise(writer, 3)
  expect buffer.promise(writer, 2) fails :broken_promise(3)
  expect buffer.promise_of(writer) == 3
}

test "a closed writer can't promise" {
  var buffer = Buffer<Int>.new(8)
  writer = buffer.open(0)
  buffer.close(writer)
  expect buffer.promise(writer, 1) fails :closed_writer
  expect buffer.promise_of(writer) is none
}

test "a writer can't start before the stream does" {
  var buffer = Buffer<Int>.new(8, start: -4)
  expect buffer.open(-5) fails :already_released(-4)
  expect buffer.promise_of(buffer.open(-4)) == -4
}
