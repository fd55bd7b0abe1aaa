test "the earliest promise follows the writer that's furthest behind" {
  var writers = Writers.new()
  expect writers.earliest_promise() is none
  first = writers.open(3)
  second = writers.open(5)
  expect writers.earliest_promise() == 3
  writers.set_promise(first, 9)
  expect writers.earliest_promise() == 5 and writers.promise_of(first) == 9
  writers.close(second)
  expect writers.earliest_promise() == 9
  writers.close(first)
  expect writers.earliest_promise() is none
}

test "writers with the same promise each hold it" {
  var writers = Writers.new()
  first = writers.open(4)
  _ = writers.open(4)
  writers.close(first)
  writers.close(first)
  expect writers.earliest_promise() == 4
}

test "a closed writer isn't mistaken for a later one" {
  var writers = Writers.new()
  closed = writers.open(0)
  writers.close(closed)
  later = writers.open(0)
  expect later != closed and writers.promise_of(closed) is none
}
