// A sliding buffer that combines overlapping blocks written at future positions, and releases each
// position once no open writer can change it.
//
// This file has all that a user can call, and each call's claims say what it promises. Their terms
// are defined in terms.stet, and the top of store.stet explains how the rest fits together.

pub module

import clock { random_id }
import ./blocks { Block }
import ./cells { Cell, cell_at }
import ./history { Entry, WriterKey }
import ./places { Place, is_step, key_at }
import ./store { Store }
import ./writers { Writers }

part terms

pub type Writer = writers.Writer

// A block's weights are `:uniform(weight)` or `:per_value(weights)`, and may be any finite numbers.
// They're added up, and don't scale the values.
pub type Weights = blocks.Weights

// Why a call was refused. A refused call changes nothing.
pub type Refusal =
  | closed_writer          // The writer isn't open on this buffer: it's closed, or it's another's.
  | already_released(Int)  // A writer can't start before this, the next position to be released.
  | broken_promise(Int)    // The writer promised to write nothing before this position.
  | over_capacity(Int)     // Until more is released, a block has to fit before this position.
  | wrong_weight_count     // A block doesn't have one weight for each value.
  | weight_not_finite

Refusal is Shown {
  fn text(self) -> Text {
    match self {
      :closed_writer => "the writer is closed, or belongs to another buffer"
      :already_released(position) => "every position before {position} has been released"
      :broken_promise(promise) => "the writer promised to write nothing before position {promise}"
      :over_capacity(limit) => "the buffer's capacity only has room before position {limit}"
      :wrong_weight_count => "the block doesn't have one weight for each value"
      :weight_not_finite => "a weight is infinite or isn't a number"
    }
  }
}

// What was written at one position. At a hole, the value is none, and the weight and count are 0.
pub data Output<T: Owned + Copy> { position: Int, value: T?, weight: F64, count: Size }

pub type Buffer<T: Owned + Copy> {
  // How many positions, from `position` on, may be written.
  pub readonly capacity: Size,
  // The next position to be released.
  pub readonly position: Int,
  // The stream is known to reach this far: the furthest of its start, a promise, a release and the
  // end of a block with no key. Keyed values may yet be removed, so they only count when their
  // writer closes.
  end: Int,
  writers: Writers,
  store: Store<T>,
}
  claim @store.start == @position <= @end and @store.cells.size <= @capacity
  claim @store.agrees_with(@writers)

  // A position only keeps values apart while an open writer's key holds one of them.
  claim every position: Int {
    if @store.place(position).history is some(history) {
      any entry in history.entries { entry.is_removable(@writers) }
    }
  }

  // All that's past the end of the stream is under the keys of open writers.
  claim every position: Int {
    if position >= @end { @store.place(position).is_all_removable(@writers) }
  }

  // No open writer can change a position that has been released.
  claim every writer: Writer {
    if @writers.promise_of(writer) is some(promise) { @position <= promise <= @end }
  }

  // Only a release moves the position, and no call brings back a writer that has been closed.
  claim every pub method except [release, release_before] { @position == old @position }
  claim every pub method {
    every writer: Writer {
      if (old @writers).has_retired(writer) { @writers.has_retired(writer) }
    }
  }

// A run of released positions, from `start` up to but not including `end`. Loop over it with `for`,
// or call `next`, which advances `start`. The holes past the furthest block that was ever written
// aren't stored, so a promise far in the future costs no memory. Those that a removal left are.
pub type Released<T: Owned + Copy> {
  pub readonly start: Int,
  pub readonly end: Int,
  cells: Deque<Cell<T>>,
}
  claim @start + @cells.size <= @end

pub Released<T> is Iterator {
  fn next(edit self) -> Output<T>? {
    claim (result is none) == (old @start == @end) and @end == old @end
    claim if result is some(output) {
      output.position == old @start
        and @start == old @start + 1
        and output.shows((old self).cell(output.position))
    } else {
      identical(self, old self)
    }

    claim every position: Int {
      if position >= @start { identical(@cell(position), (old self).cell(position)) }
    }

    if @start == @end { return none }
    cell = @cells.pop_front() else Cell.hole()
    @start += 1
    output_of(cell, @start - 1)
  }
}

// The stream begins at `start`, which may be negative.
pub fn Buffer.new(capacity: Size, start: Int = 0) -> Buffer<T> {
  claim result.position == start and result.capacity == capacity
  claim result.end == start
  claim every writer: Writer { result.promise_of(writer) is none }
  claim every position: Int {
    result.cell(position).is_hole() and result.place(position).history is none
  }

  Buffer { capacity, position: start, end: start, writers: Writers.new(), store: Store.new(start) }
}

// Opens a writer that promises to write nothing before `from`. It only works with this buffer, and
// with copies of it that are made later.
pub fn Buffer.open(edit self, from: Int) -> Writer fails Refusal uses Random.bytes {
  claim fails == (from < old @position)
  claim if fails reason { reason is :already_released(next) and next == old @position }
  claim if fails { identical(self, old self) }
  claim if succeeds {
    (old self).promise_of(result) is none and @promise_of(result) == from
  }

  claim if succeeds { @writers.has_same_others(old @writers, result) }
  claim if succeeds { @end == max(old @end, from) }
  claim identical(self, Buffer { ..old self, end: @end, writers: @writers })

  if from < @position { fail :already_released(@position) }
  @end = max(@end, from)

  // Two buffers that were given the same calls are equal values, so only something from outside can
  // tell their writers apart.
  @writers.open(from, tag: random_id(Int.max_value()))
}

// Adds a block whose first value is for position `at`. Where a position already has a value, it
// gets combine(that value, the block's value). The block is accepted or refused whole.
//
// A block under a key first removes all that the writer's key holds at `at` and after, even if the
// block is empty. That combines what remains again, so every call has to pass the same `combine`.
pub fn Buffer.write(
  edit self,
  writer: Writer,
  at: Int,
  values: [T],
  combine: pure fn(T, T) -> T,
  weights: Weights = :uniform(1.0),
  key: Int? = none,
) fails Refusal {
  spec block = Block { at, values, weights, key: key_of(writer, key) }
  claim succeeds == (old self).allows(writer, block)
  claim if fails reason { reason == (old self).first_fault(writer, block) }
  claim if fails { identical(self, old self) }
  claim identical(self, Buffer { ..old self, end: @end, store: @store })

  spec is_for_good = key is none and values.size > 0
  claim @end == if succeeds and is_for_good { max(old @end, at + values.size) } else { old @end }

  // Each position is as if what the key loses had never been written, and the block had come last.
  claim if succeeds {
    every position: Int {
      (removed, added) = (key_at(position, at, block.key), block.entry_at(position))
      @place(position).is_edit_of((old self).place(position), removed, added, @writers, combine)
    }
  }

  // A block with no key adds each value and weight once, and leaves the keys' values alone.
  claim if key is none { @store.has_same_keyed_values(old @store, @writers) }
  claim if succeeds and key is none {
    every position: Int {
      is_step((old self).cell(position), @cell(position), block.entry_at(position), combine)
    }
  }

  // Outside the block, it only touches what this writer's key holds from `at` on.
  claim every position: Int {
    before = (old self).place(position)
    is_touched = at <= position
      and (position < at + values.size or block.key is some(own) and before.holds(own))
    if not is_touched { @place(position).is_settled_from(before, @writers, combine) }
  }

  // Every position is left keeping apart at most twice as many values as it has to.
  claim if succeeds {
    every position: Int { @place(position).is_mostly_needed() }
  }

  if @refusal(writer, at, values.size, key) is some(reason) { fail reason }
  if weights_refusal(weights, values.size) is some(reason) { fail reason }

  writer_key = key.map(number => WriterKey { writer, number })
  @store.settle(proof_only(@writers), combine)
  if writer_key is some(own) { _ = @store.remove(own, at, @writers, combine) }
  if values.is_empty() { return }
  @store.add(Block { at, values, weights, key: writer_key }, proof_only(@writers), combine)
  if key is none { @end = max(@end, at + values.size) }
}

// Removes all that the writer's key holds at `from` and after, and returns how many values went.
// `from` is the writer's promise by default. Pass the same `combine` as to `write`.
pub fn Buffer.withdraw(
  edit self,
  writer: Writer,
  key: Int,
  combine: pure fn(T, T) -> T,
  from: Int? = none,
) -> ignorable Size fails Refusal {
  claim match (old self).promise_of(writer) {
    some(promise) => if from is some(first) and first < promise {
      fails :broken_promise(promise)
    } else {
      succeeds
    }
    none => fails :closed_writer
  }

  claim if fails { identical(self, old self) }
  claim identical(self, Buffer { ..old self, store: @store })

  // It only touches what this writer's key holds, and nothing before the writer's promise.
  spec own = WriterKey { writer, number: key }
  claim every position: Int {
    before = (old self).place(position)
    is_touched =
      (old self).promise_of(writer) is some(promise) and position >= promise and before.holds(own)
    if not is_touched { identical(@place(position), before) }
  }

  claim if succeeds and (old self).promise_of(writer) is some(promise) {
    result == (old @store).count_held(own, from else promise)
  }

  // Each position is as if what the key loses had never been written.
  claim if succeeds and (old self).promise_of(writer) is some(promise) {
    every position: Int {
      @place(position).is_edit_of(
        (old self).place(position),
        key_at(position, from else promise, own),
        none,
        @writers,
        combine,
      )
    }
  }

  promise = @promise_of(writer) else fail :closed_writer
  first = from else promise
  if first < promise { fail :broken_promise(promise) }
  @store.remove(WriterKey { writer, number: key }, first, @writers, combine)
}

fn Buffer.refusal(self, writer: Writer, at: Int, size: Size, key: Int?) -> Refusal? {
  promise = @promise_of(writer) else return :closed_writer
  if size == 0 and key is none { return none }  // It touches no position, wherever it is.
  if at < promise { return :broken_promise(promise) }
  if size > 0 and i128(at) + size > @room_before() { return :over_capacity(@room_before()) }
  none
}

fn weights_refusal(weights: Weights, size: Size) -> Refusal? {
  is_finite = match weights {
    :uniform(weight) => weight.is_finite()
    :per_value(list) if list.size != size => return :wrong_weight_count
    :per_value(list) => list.all(weight => weight.is_finite())
  }

  if is_finite { none } else { :weight_not_finite }
}

// Promises that the writer will write nothing more before `position`. A promise can be repeated,
// but not taken back.
pub fn Buffer.promise(edit self, writer: Writer, position: Int) fails Refusal {
  claim succeeds == ((old self).promise_of(writer) is some(earlier) and earlier <= position)
  claim if fails reason {
    match (old self).promise_of(writer) {
      some(earlier) => reason == :broken_promise(earlier)
      none => reason == :closed_writer
    }
  }

  claim if succeeds { @promise_of(writer) == position } else { identical(self, old self) }
  claim @writers.has_same_others(old @writers, writer)
  claim if succeeds { @end == max(old @end, position) }
  claim identical(self, Buffer { ..old self, end: @end, writers: @writers })

  promise = @promise_of(writer) else fail :closed_writer
  if position < promise { fail :broken_promise(promise) }
  @end = max(@end, position)
  @writers.set_promise(writer, position)
}

// Ends a writer, and keeps what it wrote. It does nothing if the writer isn't open on this buffer.
pub fn Buffer.close(edit self, writer: Writer) {
  claim if (old self).promise_of(writer) is none {
    identical(self, old self)
  } else {
    @writers.has_retired(writer)
  }

  claim @promise_of(writer) is none and @writers.has_same_others(old @writers, writer)
  claim identical(self, Buffer { ..old self, writers: @writers, end: @end, store: @store })
  claim identical(@store.cells, old @store.cells)
  claim every position: Int {
    @place(position).is_closed_from((old self).place(position), @writers)
  }

  // The stream ends at the furthest of its keyed values, if that's past its end.
  claim every position: Int {
    if (old self).place(position).has_any_key_of(writer) { position < @end }
  }

  claim @end == old @end or @end > old @end and (old self).place(@end - 1).has_any_key_of(writer)

  if @promise_of(writer) is none { return }
  spec earlier = @writers
  @writers.close(writer)

  // Nobody can remove the writer's keyed values any more, so they now lengthen the stream.
  if @store.close(writer, @writers, proof_only(earlier)) is some(furthest) {
    @end = max(@end, furthest + 1)
  }
}

// Takes the finished positions out of the buffer: all of them, or the first `limit`.
pub fn Buffer.release(edit self, limit: Size? = none) -> Released<T> {
  claim @has_released(old self, result)
  claim result.end == match limit {
    some(most) => min((old self).finished_before(), result.start + most)
    none => (old self).finished_before()
  }

  // Nothing goes out that's past the end of the stream.
  claim result.end <= old @end
  claim identical(self, Buffer { ..old self, position: @position, store: @store })

  var end = @finished_before()
  if limit is some(most) and i128(@position) + most < end { end = @position + most }
  start = replace(edit @position, end)
  Released { start, end, cells: @store.take_before(end) }
}

// Takes out every position before `position`, even past the capacity or the end of the stream,
// where they're holes. But it stops at the earliest promise of an open writer, as any release does.
pub fn Buffer.release_before(edit self, position: Int) -> Released<T> {
  spec has_writer = any writer: Writer { (old self).promise_of(writer) is not none }
  claim @has_released(old self, result)
  claim result.end == max(
    old @position,
    if has_writer { min(position, (old self).finished_before()) } else { position },
  )

  claim @end == max(old @end, result.end)
  claim identical(self, Buffer { ..old self, position: @position, end: @end, store: @store })
  claim if position <= old @position { identical(self, old self) }

  var end = max(@position, position)
  if @writers.earliest_promise() is some(promise) { end = min(end, promise) }
  @end = max(@end, end)
  start = replace(edit @position, end)
  Released { start, end, cells: @store.take_before(end) }
}

// Returns the writer's latest promise, or none if it isn't open on this buffer.
pub fn Buffer.promise_of(self, writer: Writer) -> Int? { @writers.promise_of(writer) }

// Every position before this one is finished. It's the earliest promise of an open writer, or if
// none is open, the furthest opening, promise, remaining value or release.
pub fn Buffer.finished_before(self) -> Int {
  claim every writer: Writer {
    if @promise_of(writer) is some(promise) { result <= promise }
  }

  claim if any writer: Writer { @promise_of(writer) is not none } {
    any writer: Writer { @promise_of(writer) == result }
  } else {
    result == @end
  }

  @writers.earliest_promise() else @end
}

// A block has to fit before this position, which moves on as positions are released.
pub fn Buffer.room_before(self) -> Int {
  claim result == min(@position + @capacity, Int.max_value())

  @position.checked_add(@capacity) else Int.max_value()  // There are no positions past that.
}

// Returns what has been written so far at a position, or none if it has been released.
pub fn Buffer.peek(self, position: Int) -> Output<T>? {
  claim (result is none) == (position < @position)
  claim if result is some(output) {
    output.position == position and output.shows(@cell(position))
  }

  if position < @position { return none }
  output_of(@store.peek(position), position)
}

fn output_of<T: Owned + Copy>(take cell: Cell<T>, position: Int) -> Output<T> {
  Output { position, value: cell.value, weight: cell.weight.rounded(), count: cell.count }
}
