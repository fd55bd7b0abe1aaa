import system { FakeLog, FakeStdout }

test "each day is printed once it's finished" {
  var stdout = FakeStdout.new()
  code = with Console = edit stdout, Log = FakeLog.new() { main() }
  expect code == 0
  expect stdout.out.utf8_lossy().lines() == [
    "Sales has moved on to day 6, and planning to day 3.",
    "  day 1: 100.0 units, from 1 forecast",
    "  day 2: 90.0 units, from 2 forecasts",
    "A forecast from day 4 is refused: the writer promised to write nothing before position 6.",
    "A forecast from day 8 is refused: the buffer's capacity only has room before position 10.",
    "Both have closed.",
    "  day 3: 100.0 units, from 2 forecasts",
    "  day 4: 95.0 units, from 1 forecast",
    "  day 5: no forecast",
    "  day 6: 130.0 units, from 1 forecast",
    "  day 7: 140.0 units, from 1 forecast",
    "  day 8: 150.0 units, from 1 forecast",
  ]
}
