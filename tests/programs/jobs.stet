// Runs one long job that uses keys, and checks its output. test/cost.py names the job by its
// function, and measures it.
import overlap { Buffer }

fn add(a: Int, b: Int) -> Int { a + b }

// Each round writes a block under a fresh key, revises it, and releases one position.
fn fresh_keys(rounds: Int) {
  var buffer = Buffer<Int>.new(8)
  writer = buffer.open(0)
  for n in 0..rounds {
    buffer.write(writer, n, [1, 1, 1, 1], add, key: n)
    buffer.write(writer, n, [2, 2, 2, 2], add, key: n)
    buffer.promise(writer, n + 1)
    outputs = buffer.release().list()
    count = min(n + 1, 4)
    check(outputs.size == 1 and outputs[0].value == 2 * count)
    check(outputs[0].weight == F64(count) and outputs[0].count == count)
  }
}

// Each round writes under a fresh key and withdraws it, and nothing is released.
fn withdrawn_keys(rounds: Int) {
  var buffer = Buffer<Int>.new(8)
  writer = buffer.open(0)
  for n in 0..rounds {
    buffer.write(writer, 0, [1, 1, 1, 1], add, key: n)
    check(buffer.withdraw(writer, n, add) == 4)
  }
}

// One key is revised at the same place, between blocks that have no key.
fn one_key(rounds: Int) {
  var buffer = Buffer<Int>.new(8)
  writer = buffer.open(0)
  for n in 0..rounds {
    buffer.write(writer, 0, [n, n, n, n], add, key: 1)
    buffer.write(writer, 0, [1, 1, 1, 1], add)
    check(buffer.peek(3)?.value == 2 * n + 1)
  }
}

// One key is revised as the stream moves on, so it always holds something.
fn one_moving_key(rounds: Int) {
  var buffer = Buffer<Int>.new(8)
  writer = buffer.open(0)
  for n in 0..rounds {
    buffer.write(writer, n, [n, n, n, n], add, key: 1)
    buffer.promise(writer, n + 1)
    check(buffer.release().list()[0].value == n)
  }
}

// One key holds a value on each side of many other keys, and both are revised. Prints the
// seconds that a million such rounds took.
fn among_keys(others: Size) {
  var buffer = Buffer<Int>.new(2 * others + 2)
  writer = buffer.open(0)
  for n in 1..=others { buffer.write(writer, n, [1], add, key: n) }

  start = Clock.monotonic()
  for n in 0..1_000_000 {
    buffer.write(writer, 0, [n], add, key: 0)
    check(buffer.peek(2 * others + 1)?.count == 0)
    buffer.write(writer, 2 * others + 1, [n], add, key: 0)
  }

  Console.print("{(Clock.monotonic() - start).float_seconds()}")
}

// Each month has two forecasts, which are both revised after 5,000 orders.
fn forecasts(months: Size) {
  var buffer = Buffer<Int>.new(30 * months)
  writer = buffer.open(0)
  block = List.filled(30, 1)
  for month in 0..months {
    keys = [2 * month, 2 * month + 1]
    for key in keys { buffer.write(writer, 30 * month, block, add, key: key) }
    for _ in 0..5000 { buffer.write(writer, 30 * month, block, add) }
    for key in keys { buffer.write(writer, 30 * month, block, add, key: key) }
  }

  buffer.close(writer)
  check_ones(edit buffer, outputs: 30 * months, count: 5002)
}

// Each day has 500 bids, and all but the first are withdrawn.
fn bids(days: Size) {
  var buffer = Buffer<Int>.new(days)
  writer = buffer.open(0)
  for day in 0..days {
    for bid in 0..500 { buffer.write(writer, day, [1], add, key: 500 * day + bid) }
    for bid in 1..500 { buffer.withdraw(writer, 500 * day + bid, add) }
  }

  buffer.close(writer)
  check_ones(edit buffer, outputs: days, count: 1)
}

fn keys_cut_by_withdrawals(keys: Size) { cut_keys(keys, is_revised: false) }
fn keys_cut_by_revisions(keys: Size) { cut_keys(keys, is_revised: true) }

// Each key writes a long block, and is cut back to its first value, or revised to its first two.
fn cut_keys(keys: Size, is_revised: Bool) {
  var buffer = Buffer<Int>.new(50_000)
  writer = buffer.open(0)
  block = List.filled(48_000, 1)
  for n in 0..keys {
    buffer.write(writer, n, block, add, key: n)
    if is_revised {
      buffer.write(writer, n + 1, [2], add, key: n)
    } else {
      buffer.withdraw(writer, n, add, from: n + 1)
    }
  }

  buffer.close(writer)
  expected = if is_revised { [1] + List.filled(keys - 1, 3) + [2] } else { List.filled(keys, 1) }
  check(buffer.release().map(output => output.value else 0) == expected)
}

// Each round, a hundred keys write a block and one distant value, and the block is released.
fn keys_cut_by_releases(rounds: Size) {
  far = 500 * rounds
  var buffer = Buffer<Int>.new(far + rounds)
  writer = buffer.open(0)
  block = List.filled(500, 1)
  for round in 0..rounds {
    for key in 100 * round..100 * (round + 1) {
      buffer.write(writer, 500 * round, block, add, key: key)
      buffer.write(writer, far + round, [1], add, key: key)
    }

    buffer.promise(writer, 500 * (round + 1))
    check_ones(edit buffer, outputs: 500, count: 100)
  }

  buffer.close(writer)
  check_ones(edit buffer, outputs: rounds, count: 100)
}

// Each round schedules a sound a minute ahead, cancels it, and closes the only writer.
fn canceled_sounds(rounds: Size) {
  var buffer = Buffer<Int>.new(3_000_000)
  first = buffer.open(0)
  buffer.write(first, 5, [7], add, key: 1)
  buffer.close(first)
  for _ in 0..rounds {
    sound = buffer.open(0)
    buffer.write(sound, 2_880_000, [1], add, key: 1)
    buffer.withdraw(sound, 1, add)
    buffer.close(sound)
  }

  check(buffer.release().map(output => output.value) == [none, none, none, none, none, 7])
}

// One writer closes with a keyed block, and another writes over it with no key.
fn over_a_closed_key(rounds: Size) {
  var buffer = Buffer<Int>.new(100)
  (a, b) = (buffer.open(0), buffer.open(0))
  block = List.filled(100, 1)
  buffer.write(a, 0, block, add, key: 1)
  buffer.close(a)
  for _ in 0..rounds { buffer.write(b, 0, block, add) }
  buffer.close(b)
  check_ones(edit buffer, outputs: 100, count: rounds + 1)
}

// Writers in turn open, write the same block under a key, and close.
fn closed_keys(writers: Size) {
  var buffer = Buffer<Int>.new(100)
  block = List.filled(100, 1)
  for _ in 0..writers {
    writer = buffer.open(0)
    buffer.write(writer, 0, block, add, key: 1)
    buffer.close(writer)
  }

  check_ones(edit buffer, outputs: 100, count: writers)
}

// One writer closes with a keyed block, and another revises its own between blocks with no key.
fn revised_over_a_closed_key(rounds: Size) {
  var buffer = Buffer<Int>.new(100)
  (a, b) = (buffer.open(0), buffer.open(0))
  block = List.filled(30, 1)
  buffer.write(a, 0, block, add, key: 1)
  buffer.close(a)
  for _ in 0..rounds {
    buffer.write(b, 0, block, add)
    buffer.write(b, 0, block, add, key: 2)
  }

  buffer.close(b)
  check_ones(edit buffer, outputs: 30, count: rounds + 2)
}

fn crowd_closing_oldest_first(size: Size) { crowd(size, is_oldest_first: true) }
fn crowd_closing_newest_first(size: Size) { crowd(size, is_oldest_first: false) }

// Many writers have a key at one position. They close in turn, while another adds to it.
fn crowd(size: Size, is_oldest_first: Bool) {
  var buffer = Buffer<Int>.new(1)
  other = buffer.open(0)
  writers = List.filled_by(size, _ => buffer.open(0))
  for writer in writers { buffer.write(writer, 0, [1], add, key: 1) }
  for index in 0..size {
    buffer.close(writers[if is_oldest_first { index } else { size - 1 - index }])
    buffer.write(other, 0, [1], add)
  }

  buffer.close(other)
  check_ones(edit buffer, outputs: 1, count: 2 * size)
}

fn idle_writers(count: Size) { leave_idle(count, is_written: false) }
fn idle_writers_after_a_key(count: Size) { leave_idle(count, is_written: true) }

// Many writers stay open, and each withdraws a key, which it may have written under.
fn leave_idle(count: Size, is_written: Bool) {
  var buffer = Buffer<Int>.new(1)
  for _ in 0..count {
    writer = buffer.open(0)
    if is_written { buffer.write(writer, 0, [1], add, key: 1) }
    check(buffer.withdraw(writer, 1, add) == Int(is_written))
  }
}

// Checks that a release gives this many outputs, and that each is the sum of `count` ones.
fn check_ones(edit buffer: Buffer<Int>, outputs: Int, count: Int) {
  released = buffer.release().list()
  check(released.size == outputs)
  for output in released {
    check(output.value == count and output.count == count and output.weight == F64(count))
  }
}

fn check(is_right: Bool) {
  if not is_right { panic("the output is wrong") }
}

fn main() {
  [job, argument] = Env.args() else panic("usage: jobs JOB SIZE")
  size = argument.to_int() else panic("the size isn't a number")
  match job {
    "fresh_keys" => fresh_keys(size)
    "withdrawn_keys" => withdrawn_keys(size)
    "one_key" => one_key(size)
    "one_moving_key" => one_moving_key(size)
    "among_keys" => among_keys(size)
    "forecasts" => forecasts(size)
    "bids" => bids(size)
    "keys_cut_by_withdrawals" => keys_cut_by_withdrawals(size)
    "keys_cut_by_revisions" => keys_cut_by_revisions(size)
    "keys_cut_by_releases" => keys_cut_by_releases(size)
    "canceled_sounds" => canceled_sounds(size)
    "over_a_closed_key" => over_a_closed_key(size)
    "closed_keys" => closed_keys(size)
    "revised_over_a_closed_key" => revised_over_a_closed_key(size)
    "crowd_closing_oldest_first" => crowd_closing_oldest_first(size)
    "crowd_closing_newest_first" => crowd_closing_newest_first(size)
    "idle_writers" => idle_writers(size)
    "idle_writers_after_a_key" => idle_writers_after_a_key(size)
    else => panic("there's no such job")
  }
}
