// Compares the buffer with a plain model, which keeps every contribution and searches them all.
import math
import overlap { Buffer, Output, Refusal, Weights, Writer }
import random
import ./helpers { nest }

data Contribution { writer: Int, key: Int?, position: Int, value: Text, weight: F64 }

// A writer is an index into promises, where a closed one has none.
data Model {
  capacity: Int,
  position: Int,
  promises: List<Int?> = [],
  every_promise: List<Int> = [],
  contributions: List<Contribution> = [],
}

fn Model.open(edit self, from: Int) {
  if from < @position { fail Refusal.already_released(@position) }
  @promises.push(from)
  @every_promise.push(from)
}

fn Model.promise(edit self, writer: Int, position: Int) {
  promise = @promises[writer] else fail Refusal.closed_writer
  if position < promise { fail Refusal.broken_promise(promise) }
  @promises[writer] = position
  @every_promise.push(position)
}

fn Model.withdraw(edit self, writer: Int, key: Int, from: Int?) -> Int {
  promise = @promises[writer] else fail Refusal.closed_writer
  first = from else promise
  if first < promise { fail Refusal.broken_promise(promise) }
  before = @contributions.size
  @contributions.retain(item => item.writer != writer or item.key != key or item.position < first)
  before - @contributions.size
}

fn Model.write(
  edit self,
  writer: Int,
  key: Int?,
  at: Int,
  block: [Contribution],
  weight_count: Int,
) {
  promise = @promises[writer] else fail Refusal.closed_writer
  if key is not none and at < promise { fail Refusal.broken_promise(promise) }
  if block.any(item => item.position < promise) { fail Refusal.broken_promise(promise) }
  limit = @position + @capacity
  if block.any(item => item.position >= limit) { fail Refusal.over_capacity(limit) }
  if weight_count != block.size { fail Refusal.wrong_weight_count }
  if block.any(item => not item.weight.is_finite()) { fail Refusal.weight_not_finite }
  if key is some(number) { _ = @withdraw(writer, number, at) }
  @contributions.extend(block)
}

fn Model.is_finished(self, position: Int) -> Bool {
  is_in_stream = @every_promise.any(promise => promise > position)
    or @contributions.any(item => item.position >= position)

  is_in_stream and not @is_awaited(position)
}

// Whether an open writer could still change the position.
fn Model.is_awaited(self, position: Int) -> Bool {
  @promises.any(promise => promise is some(from) and from <= position)
}

fn Model.output(self, position: Int) -> Output<Text> {
  items = @contributions.filter(item => item.position == position)
  var value: Text? = none
  for item in items {
    value = if value is some(earlier) { nest(earlier, item.value) } else { item.value }
  }

  Output {
    position,
    value,
    weight: math.exact_sum(items.map(item => item.weight)),
    count: items.size,
  }
}

fn Model.release(edit self, limit: Size?) -> List<Output<Text>> {
  var outputs = List<Output<Text>>()
  while @is_finished(@position) and limit != outputs.size {
    outputs.push(@output(@position))
    @position += 1
  }

  outputs
}

fn Model.release_before(edit self, end: Int) -> List<Output<Text>> {
  var outputs = List<Output<Text>>()
  while @position < end and not @is_awaited(@position) {
    outputs.push(@output(@position))
    @position += 1
  }

  outputs
}

// Most are near 1, some are too large or too small to add to those exactly, and a few are refused.
fn random_weight(edit rng: random.Rng) -> F64 {
  if rng.below(30) == 0 { return F64.infinity() }
  (rng.float() - 0.2) * [1.0, 1.0, 1.0, 1e40, 1e-40][rng.below(5)]
}

fn refusal_of(call: fn() fails Refusal) -> Refusal? {
  call() catch refusal { return refusal }
  none
}

test "it agrees with the model, whatever the writers do" (seed: u64) {
  compare_with_model(seed, keys: 0, steps: 150, has_clock: false)
}

test "it agrees with the model when writers revise and withdraw" (seed: u64) {
  compare_with_model(seed, keys: each(1, 4), steps: 250, has_clock: false)
}

test "it agrees with the model when a clock releases too" (seed: u64) {
  compare_with_model(seed, keys: each(0, 4), steps: 200, has_clock: true)
}

// How often each call is drawn, as its share of a run.
table Call       | without_keys: Size | with_keys: Size {
  open           | 1                  | 1
  close          | 1                  | 1
  promise        | 2                  | 2
  release        | 2                  | 2
  foreign_writer | 1                  | 1
  withdraw       | 0                  | 2
  write          | 6                  | 11
}

fn calls_to_draw_from(has_keys: Bool) -> List<Call> {
  Call.all.flat_map(
    call => List.filled(if has_keys { call.with_keys } else { call.without_keys }, call)
  )
}

// Each position is drawn from just around the buffer, so that many calls are refused and many not.
fn compare_with_model(seed: u64, keys: Size, steps: Size, has_clock: Bool) {
  var rng = random.new(seed)
  capacity = rng.below(12)
  start = rng.below(20) - 15
  var buffer = Buffer<Text>.new(capacity, start), model = Model { capacity, position: start }
  var writers = [buffer.open(start)].list()
  model.open(start)
  var other_buffer = Buffer<Text>.new(capacity, start)
  calls = calls_to_draw_from(has_keys: keys > 0)

  for step in 0..steps {
    if has_clock and rng.below(8) == 0 {
      now = model.position - 2 + rng.below(capacity + 6)
      expect buffer.release_before(now).list() == model.release_before(now)
    }

    writer = writers.size - 1 - rng.below(min(writers.size, 3))
    at = model.position - 1 + rng.below(capacity + 4)
    key: Int? = if keys == 0 or rng.below(4) == 0 { none } else { rng.below(keys) }
    match calls[rng.below(calls.size)] {
      :open => {
        refusal = refusal_of(() => writers.push(buffer.open(at)))
        expect refusal == refusal_of(() => model.open(at))
      }
      :close => {
        // The oldest open writer closes, or else it would hold back the stream for good.
        closing = model.promises.find_where(promise => promise is not none) else writer
        buffer.close(writers[closing])
        model.promises[closing] = none
      }
      :promise => {
        refusal = refusal_of(() => buffer.promise(writers[writer], at))
        expect refusal == refusal_of(() => model.promise(writer, at))
      }
      :release => {
        limit: Size? = if rng.below(2) == 0 { none } else { rng.below(4) }
        expect buffer.release(limit).list() == model.release(limit)
      }
      :foreign_writer => {
        // Another buffer's writers have the same ids as this one's, and the model never hears of
        // them.
        foreign = other_buffer.open(start)
        expect buffer.promise(foreign, at) fails :closed_writer
        expect buffer.write(foreign, at, ["foreign"], nest, key: key) fails :closed_writer
        expect buffer.withdraw(foreign, key else 0, nest) fails :closed_writer
        buffer.close(foreign)
      }
      :withdraw => {
        number = key else keys  // Nothing is ever written under that one.
        from: Int? = if rng.below(3) == 0 { none } else { at }
        var removed = 0, expected = 0
        refusal = refusal_of(() => {
          removed = buffer.withdraw(writers[writer], number, nest, from)
        })

        expect refusal == refusal_of(() => { expected = model.withdraw(writer, number, from) })
        expect removed == expected
      }
      :write => {
        block = List.filled_by(rng.below(5), index => {
          Contribution {
            writer,
            key,
            position: at + index,
            value: "{step}.{index}",
            weight: random_weight(edit rng),
          }
        })

        values = block.map(item => item.value)
        var weights = block.map(item => item.weight)
        if rng.below(12) == 0 { weights.push(1.0) }
        refusal = refusal_of(() => {
          buffer.write(writers[writer], at, values, nest, :per_value(weights), key)
        })

        expect refusal == refusal_of(() => model.write(writer, key, at, block, weights.size))
      }
    }

    expect buffer.position == model.position
    expect writers.map(handle => buffer.promise_of(handle)) == model.promises
    for position in model.position..=model.position + capacity {
      expect buffer.peek(position) == model.output(position)
    }
  }

  for writer in writers { buffer.close(writer) }
  model.promises.fill(none)
  expect buffer.release().list() == model.release(none)
}
