import ./tests/helpers { open_keys }
import ./writers { Writers }

test "nothing is kept of a key or its writer once its positions are all removed or released" {
  var writers = Writers.new(), holdings = Holdings.new()
  key = open_keys(edit writers, 1)[0]
  for position in [3, 5] { holdings.push_back(key, position) }
  for first in [3, 5] {
    if each(true, false) {
      holdings.pop_front(key, proof_only(first))
    } else {
      _ = holdings.pop_back(key, from: 0)
    }
  }

  expect holdings.by_writer.is_empty()
}

test "removing a writer gives what all its keys held, and leaves another's alone" {
  var writers = Writers.new(), holdings = Holdings.new()
  own = open_keys(edit writers, 2)
  other = open_keys(edit writers, 1)[0]
  for (key, position) in [(own[0], 3), (own[0], 9), (own[1], 5), (other, 20)] {
    holdings.push_back(key, position)
  }

  expect holdings.remove_writer(own[0].writer).sorted() == [3, 5, 9]
  expect holdings.by_writer.keys() == [other.writer]
  expect holdings.remove_writer(other.writer) == [20]
}
