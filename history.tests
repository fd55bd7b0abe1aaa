import ./tests/helpers { nest, open_keys }
import ./writers { Writers }

test "what remains is combined in order of arrival" {
  var writers = Writers.new(), history = History<Text>.new(Cell.hole())
  own = open_keys(edit writers, 2)
  history.add(Entry { key: own[0], value: "a", weight: 0.1 })
  history.add(Entry { key: own[1], value: "b", weight: 1e300 })
  history.add(Entry { key: none, value: "c", weight: 0.2 })
  history.add(Entry { key: none, value: "d", weight: 0.3 })
  expect history.combined(nest).value == "(((ab)c)d)"

  history.remove(own[1], writers, nest)
  cell = history.combined(nest)
  expect cell.value == "((ac)d)" and cell.weight.rounded() == 0.6 and cell.count == 3
}

test "removing the only value leaves a hole" {
  var writers = Writers.new(), history = History<Text>.new(Cell.hole())
  own = open_keys(edit writers, 1)
  history.add(Entry { key: own[0], value: "a", weight: 2.0 })
  history.remove(own[0], writers, nest)
  cell = history.combined(nest)
  expect cell.value is none and cell.weight.rounded() == 0.0 and cell.count == 0
}

test "values with no key aren't kept apart once no keyed value is before them" {
  var writers = Writers.new(), history = History<Text>.new(Cell.hole())
  own = open_keys(edit writers, 2)
  for (key, value) in [(own[0], "a"), (own[1], "b")] {
    history.add(Entry { key, value, weight: 1.0 })
    history.add(Entry { key: none, value: value + "'", weight: 1.0 })
  }

  history.remove(own[0], writers, nest)
  expect history.entries.map(entry => entry.value) == ["b", "b'"]
  history.remove(own[1], writers, nest)
  expect history.entries.is_empty() and history.combined(nest).value == "(a'b')"
}
