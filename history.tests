import ./tests/helpers { nest }
import ./writers { Writers }

fn key(number: Int) -> WriterKey {
  var writers = Writers.new()
  WriterKey { writer: writers.open(0, tag: 7), number }
}

test "what remains is combined in order of arrival" {
  var history = History<Text>.new(Cell.hole())
  history.add(Entry { key: key(1), value: "a", weight: 0.1 })
  history.add(Entry { key: key(2), value: "b", weight: 1e300 })
  history.add(Entry { key: none, value: "c", weight: 0.2 })
  history.add(Entry { key: none, value: "d", weight: 0.3 })
  expect history.combined(nest).value == "(((ab)c)d)"

  history.remove(key(2), Writers.new(), nest)
  cell = history.combined(nest)
  expect cell.value == "((ac)d)" and cell.weight.rounded() == 0.6 and cell.count == 3
}

test "removing the only value leaves a hole" {
  var history = History<Text>.new(Cell.hole())
  history.add(Entry { key: key(1), value: "a", weight: 2.0 })
  history.remove(key(1), Writers.new(), nest)
  cell = history.combined(nest)
  expect cell.value is none and cell.weight.rounded() == 0.0 and cell.count == 0
}

test "values with no key aren't kept apart once no keyed value is before them" {
  var history = History<Text>.new(Cell.hole())
  for (number, value) in [(1, "a"), (2, "b")] {
    history.add(Entry { key: key(number), value, weight: 1.0 })
    history.add(Entry { key: none, value: value + "'", weight: 1.0 })
  }

  history.remove(key(1), Writers.new(), nest)
  expect history.entries.map(entry => entry.value) == ["b", "b'"]
  history.remove(key(2), Writers.new(), nest)
  expect history.entries.is_empty() and history.combined(nest).value == "(a'b')"
}
