test "the earliest promise follows the writer that's furthest behind" {
  var writers = Writers.new()
  expect writers.earliest_promise() is none
  first = writers.open(3, tag: 7)
  second = writers.open(5, tag: 7)
  expect writers.earliest_promise() == 3
  writers.set_promise(first, 9)
  expect writers.earliest_promise() == 5 and writers.promise_of(first) == 9
  writers.close(second)
  expect writers.earliest_promise() == 9
  writers.close(first)
  expect writers.earliest_promise() is none
}

test "writers with the same promise each hold it" {
  var writers = Writers.new()
  first = writers.open(4, tag: 7)
  _ = writers.open(4, tag: 7)
  writers.close(first)
  writers.close(first)
  expect writers.earliest_promise() == 4
}

test "a closed writer isn't mistaken for a later one" {
  var writers = Writers.new()
  closed = writers.open(0, tag: 7)
  writers.close(closed)
  later = writers.open(0, tag: 7)
  expect later != closed and writers.promise_of(closed) is none
}

test "a writer with the same id and another tag isn't open" {
  var writers = Writers.new(), others = Writers.new()
  own = writers.open(4, tag: 7)
  foreign = others.open(4, tag: 8)
  writers.close(foreign)
  expect writers.promise_of(foreign) is none and writers.promise_of(own) == 4
  expect writers.earliest_promise() == 4
}
