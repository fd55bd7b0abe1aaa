import ./tests/helpers { add }
import ./writers { Writers }

fn key(number: Int) -> WriterKey {
  var writers = Writers.new()
  WriterKey { writer: writers.open(0, tag: 7), number }
}

fn record_one(edit keys: Keys<Int>, position: Int, key: WriterKey?) {
  keys.record(
    position,
    Cell.hole(),
    Entry { key, value: 1, weight: 1.0 },
    proof_only(Writers.new()),
  )
}

// The positions that are listed for all those keys, which have the same writer.
fn held(keys: Keys<Int>) -> List<Int> {
  var holdings = copy keys.holdings
  holdings.remove_writer(key(0).writer).sorted()
}

test "a key's values are removed from the furthest back, as far as they're asked for" {
  var keys = Keys<Int>.new(start: -3)
  for position in [-3, 0, 1000] { record_one(edit keys, position, key(1)) }
  record_one(edit keys, 0, key(2))
  record_one(edit keys, 0, none)

  expect keys.remove_last(key(1), 0, Writers.new(), add) is some((1000, Cell { value: none, .. }))
  expect keys.remove_last(key(1), 0, Writers.new(), add) is some((0, Cell { value: some(2), .. }))
  expect keys.remove_last(key(1), 0, Writers.new(), add) is none
  expect keys.remove_last(key(3), 0, Writers.new(), add) is none
  expect held(keys) == [-3, 0] and keys.histories[0].entries[0].key == key(2)
}

test "a value with no key is only kept where there's a keyed one" {
  var keys = Keys<Int>.new(start: -3)
  record_one(edit keys, 0, none)
  expect keys.histories.is_empty()
}

test "nothing is kept of a key whose values were all removed or released" {
  var keys = Keys<Int>.new(start: -3)
  for position in 0..2 {
    for number in 0..2 { record_one(edit keys, position, key(number)) }
    record_one(edit keys, position, none)
  }

  keys.forget_before(1)
  expect keys.histories.keys() == [1] and held(keys) == [1, 1]
  if each(true, false) {
    keys.forget_before(Int.max_value())
  } else {
    for number in 0..2 {
      expect keys.remove_last(key(number), 1, Writers.new(), add) is not none
    }
  }

  expect keys.histories.is_empty() and held(keys).is_empty()
}

test "a close forgets a position where nothing can be removed, and leaves the others to be settled" {
  var writers = Writers.new(), keys = Keys<Int>.new(start: 0)
  closed = WriterKey { writer: writers.open(0, tag: 7), number: 1 }
  open = WriterKey { writer: writers.open(0, tag: 7), number: 1 }
  for position, log in [[closed, none, none], [closed, none, open], [open, none, closed]] {
    for owner in log { record_one(edit keys, position, owner) }
  }

  earlier = copy writers
  writers.close(closed.writer)
  expect keys.close(closed.writer, writers, proof_only(earlier)) == 2 and not keys.histories.has(0)
  keys.settle(proof_only(writers), add)
  expect keys.histories[1].settled.value == 2 and keys.histories[1].entries.size == 1
  expect keys.histories[2].entries.size == 3 and keys.unsettled.is_empty()
}
