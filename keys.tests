import ./tests/helpers { add, open_keys }
import ./writers { Writers }

fn record_one(edit keys: Keys<Int>, position: Int, key: WriterKey?, writers: Writers) {
  keys.record(position, Cell.hole(), Entry { key, value: 1, weight: 1.0 }, proof_only(writers))
}

// The positions that are listed for all of the writer's keys.
fn held(keys: Keys<Int>, writer: Writer) -> List<Int> {
  var holdings = copy keys.holdings
  holdings.remove_writer(writer).sorted()
}

test "a key's values are removed from the furthest back, as far as they're asked for" {
  var writers = Writers.new(), keys = Keys<Int>.new(start: -3)
  own = open_keys(edit writers, 3)
  for position in [-3, 0, 1000] { record_one(edit keys, position, own[0], writers) }
  record_one(edit keys, 0, own[1], writers)
  record_one(edit keys, 0, none, writers)

  expect keys.remove_last(own[0], 0, writers, add) is some((1000, Cell { value: none, .. }))
  expect keys.remove_last(own[0], 0, writers, add) is some((0, Cell { value: some(2), .. }))
  expect keys.remove_last(own[0], 0, writers, add) is none
  expect keys.remove_last(own[2], 0, writers, add) is none
  expect held(keys, own[0].writer) == [-3, 0] and keys.histories[0].entries[0].key == own[1]
}

test "a value with no key is only kept where there's a keyed one" {
  var keys = Keys<Int>.new(start: -3)
  record_one(edit keys, 0, none, Writers.new())
  expect keys.histories.is_empty()
}

test "nothing is kept of a key whose values were all removed or released" {
  var writers = Writers.new(), keys = Keys<Int>.new(start: -3)
  own = open_keys(edit writers, 2)
  for position in 0..2 {
    for key in own { record_one(edit keys, position, key, writers) }
    record_one(edit keys, position, none, writers)
  }

  keys.forget_before(1)
  expect keys.histories.keys() == [1] and held(keys, own[0].writer) == [1, 1]
  if each(true, false) {
    keys.forget_before(Int.max_value())
  } else {
    for key in own { expect keys.remove_last(key, 1, writers, add) is not none }
  }

  expect keys.histories.is_empty() and held(keys, own[0].writer).is_empty()
}

test "a close forgets a position where nothing can be removed, and leaves the others to be settled" {
  var writers = Writers.new(), keys = Keys<Int>.new(start: 0)
  closed = open_keys(edit writers, 1)[0]
  open = open_keys(edit writers, 1)[0]
  for position, log in [[closed, none, none], [closed, none, open], [open, none, closed]] {
    for owner in log { record_one(edit keys, position, owner, writers) }
  }

  earlier = copy writers
  writers.close(closed.writer)
  expect keys.close(closed.writer, writers, proof_only(earlier)) == 2 and not keys.histories.has(0)
  keys.settle(proof_only(writers), add)
  expect keys.histories[1].settled.value == 2 and keys.histories[1].entries.size == 1
  expect keys.histories[2].entries.size == 3 and keys.unsettled.is_empty()
}
