import ./writers { Writers }

fn two_writers() -> (Writer, Writer) {
  var writers = Writers.new()
  (writers.open(0, tag: 7), writers.open(0, tag: 7))
}

test "nothing is kept of a key or its writer once its positions are all removed or released" {
  (writer, _) = two_writers()
  key = WriterKey { writer, number: 1 }
  var holdings = Holdings.new()
  for position in [3, 5] { holdings.push_back(key, position) }
  for first in [3, 5] {
    if each(true, false) {
      holdings.pop_front(key, proof_only(first))
    } else {
      _ = holdings.pop_back(key, from: 0)
    }
  }

  expect holdings.by_writer.is_empty()
}

test "removing a writer gives what all its keys held, and leaves another's alone" {
  (writer, other) = two_writers()
  var holdings = Holdings.new()
  for (number, position) in [(1, 3), (1, 9), (2, 5)] {
    holdings.push_back(WriterKey { writer, number }, position)
  }

  holdings.push_back(WriterKey { writer: other, number: 1 }, 20)
  expect holdings.remove_writer(writer).sorted() == [3, 5, 9]
  expect holdings.by_writer.keys() == [other]
  expect holdings.remove_writer(other) == [20]
}
