// Proves the rules that are about several calls, or about panics. Each public function makes the
// real calls, and the claims at its top are its rule. The package's users can't import this file.

import sorted
import ./blocks
import ./cells { Cell }
import ./counts
import ./history { Entry }
import ./overlap { Buffer, Refusal, Released, Weights, Writer, log_is_kept }
import ./places { edited }

pub data Block { writer: Writer, at: Int, values: List<Int>, weights: Weights }

// A claim is proved for the combiners that it's given. These are associative and commutative.
pub type Combiner = wrapping_sum | largest

// The calls that change a buffer but no value.
pub type OtherCall = open(Int) | promise(Writer, Int) | close(Writer) | release(Release)
pub type Release = finished(Size?) | before(Int)
pub type Answer = done | refused(Refusal) | opened(Writer) | released(Released<Int>)

// What comes of offering a block first, and then making a second call, and of the opposite order.
pub data Swap { early: Outcome, late: Outcome }
pub data Outcome { buffer: Buffer<Int>, block_answer: Answer, other_answer: Answer }

// Swapping two blocks changes neither one's answer, nor the stream's length, nor any position's
// value or count. Nor does it change a weight, given that a Total ignores the order of its numbers.
pub fn order_is_ignored(
  buffer: Buffer<Int>,
  a: Block,
  b: Block,
  combiner: Combiner,
  position: Int,
) -> Swap {
  claim result.has_same_answers() and result.has_same_writers()
  claim result.early.buffer.has_same_extent(result.late.buffer)
  claim result.early.buffer.peek(position)?.value == result.late.buffer.peek(position)?.value
  claim result.early.buffer.peek(position)?.count == result.late.buffer.peek(position)?.count
  claim if buffer.cell(position).weight.ignores_order() {
    identical(result.early.buffer.peek(position)?.weight, result.late.buffer.peek(position)?.weight)
  }

  var early = copy buffer, late = copy buffer
  a_first = offer(edit early, a, combiner)
  spec after_a = early.cell(position)
  b_second = offer(edit early, b, combiner)
  b_first = offer(edit late, b, combiner)
  spec after_b = late.cell(position)
  a_second = offer(edit late, a, combiner)

  prove a_first == a_second and b_first == b_second
  proof steps_commute(
    buffer.cell(position),
    after_a,
    after_b,
    early.cell(position),
    late.cell(position),
    a.adds(position, a_first),
    b.adds(position, b_first),
    combiner,
  )

  Swap {
    early: Outcome { buffer: early, block_answer: a_first, other_answer: b_second },
    late: Outcome { buffer: late, block_answer: a_second, other_answer: b_first },
  }
}

// Swapping a block with another writer's call, or with a release, changes no output.
pub fn write_commutes_with_other_calls(
  buffer: Buffer<Int>,
  block: Block,
  call: OtherCall,
  combiner: Combiner,
) -> Swap {
  // Another writer's promise or close changes no answer.
  claim if call is :promise(other, _) | :close(other) and other != block.writer {
    result.has_same_answers() and result.has_same_writers()
  }

  // Nor does opening another writer, apart from that writer's random tag.
  claim if call is :open(_) and result.late.other_answer != :opened(block.writer) {
    result.early.block_answer == result.late.block_answer
      and result.has_same_writers_but_for_a_tag()
  }

  // A release gives the same outputs just before a block as just after it, so it can't have gone
  // out too soon. All that it changes for the block is that there may be more room.
  claim if call is :release(_) {
    result.has_same_outputs()
      and result.has_same_writers()
      and (result.early.block_answer == result.late.block_answer
        or result.early.block_answer is :refused(:over_capacity(_)))
  }

  // If the block is accepted both ways, or refused both ways, the same values are left.
  claim if result.accepts_both_or_neither() {
    result.early.buffer.has_same_extent(result.late.buffer)
      and result.early.buffer.has_same_cells(result.late.buffer)
      and result.has_same_logs(buffer, block, call, combiner)
  }

  var early = copy buffer, late = copy buffer
  block_first = offer(edit early, block, combiner)
  spec written = early
  call_second = call.apply(edit early)
  call_first = call.apply(edit late)
  spec called = late
  block_second = offer(edit late, block, combiner)

  prove early.position == late.position by { cases call }
  prove every position: Int {
    if block_first is :done and block_second is :done and position >= early.position {
      identical(early.cell(position), late.cell(position))
    }
  } by {
    added = block.adds(position, :done)
    a_step_has_one_outcome(
      buffer.cell(position),
      early.cell(position),
      late.cell(position),
      added,
      combiner,
    )
  }

  prove every position: Int {
    every log: List<Entry<Int>> {
      later = edited(log, none, block.adds(position, block_first))
      if call.keeps(position, early) and stands_for(buffer, position, log, combiner) {
        stands_for(early, position, later, combiner) and stands_for(called, position, log, combiner)
      }
    }
  } by {
    later = edited(log, none, block.adds(position, block_first))
    log_is_kept(written, early, position, later, (a, b) => combiner.apply(a, b))

    // The other call keeps the log when it comes before the block, too.
    log_is_kept(buffer, called, position, log, (a, b) => combiner.apply(a, b))
  }

  Swap {
    early: Outcome { buffer: early, block_answer: block_first, other_answer: call_second },
    late: Outcome { buffer: late, block_answer: block_second, other_answer: call_first },
  }
}

// What's finished is safe from revisions and withdrawals: a release gives the same outputs after
// either as it would have without it.
pub fn finished_outputs_are_final(
  buffer: Buffer<Int>,
  block: Block,
  key: Int,
  from: Int?,
  release: Release,
  combiner: Combiner,
) -> (Released<Int>, Released<Int>, Released<Int>) {
  claim result.0.has_same_outputs(result.1) and result.0.has_same_outputs(result.2)

  var untouched = copy buffer, revised = copy buffer, withdrawn = copy buffer
  _ = offer(edit revised, block, combiner, key)
  withdraw(edit withdrawn, block.writer, key, from, combiner)
  (release.apply(edit untouched), release.apply(edit revised), release.apply(edit withdrawn))
}

// The claims on `write` and `withdraw` say how a position's log changes. It starts out empty.
pub fn a_new_position_stands_for_nothing(
  capacity: Size,
  start: Int,
  combiner: Combiner,
) -> Buffer<Int> {
  claim every position: Int { stands_for(result, position, [], combiner) }

  Buffer.new(capacity, start)
}

// Opening, promising, closing and releasing don't change a position's log, unless they release it.
pub fn other_calls_keep_the_log(edit buffer: Buffer<Int>, call: OtherCall, combiner: Combiner) {
  claim every position: Int {
    every log: List<Entry<Int>> {
      if call.keeps(position, buffer) and stands_for(old buffer, position, log, combiner) {
        stands_for(buffer, position, log, combiner)
      }
    }
  } by {
    log_is_kept(old buffer, buffer, position, log, (a, b) => combiner.apply(a, b))
  }

  _ = call.apply(edit buffer)
}

pub type Call = write(Block, Int?) | withdraw(Writer, Int, Int?) | peek(Int) | other(OtherCall)

// The other claims are about calls that return, so a block that keeps the rules could still be lost
// to a panic. The exceptions are three counts, which would each have to reach 2^48: of the writers
// ever opened, of those that are open, and of the blocks at one position.
pub fn no_call_panics(edit buffer: Buffer<Int>, call: Call, combiner: Combiner) {
  claim never panics except [counts.overflow, sorted.SortedMap.count_one_more]

  match call {
    :write(block, key) => _ = offer(edit buffer, block, combiner, key)
    :withdraw(writer, key, from) => withdraw(edit buffer, writer, key, from, combiner)
    :peek(position) => _ = buffer.peek(position)
    :other(other) => _ = other.apply(edit buffer)
  }
}

pub fn no_new_buffer_panics(capacity: Size, start: Int) {
  claim never panics

  _ = Buffer<Int>.new(capacity, start)
}

pub fn no_output_panics(edit released: Released<Int>) {
  claim never panics

  _ = released.next()
}

// These functions make the calls for the rules above.

fn offer(edit buffer: Buffer<Int>, block: Block, combiner: Combiner, key: Int? = none) -> Answer {
  claim if key is none {
    every position: Int {
      added = block.adds(position, result)
      is_step((old buffer).cell(position), buffer.cell(position), added, combiner)
    }
  }

  claim if key is none {
    every position: Int {
      every log: List<Entry<Int>> {
        if stands_for(old buffer, position, log, combiner) {
          stands_for(buffer, position, edited(log, none, block.adds(position, result)), combiner)
        }
      }
    }
  }

  buffer.write(
    block.writer,
    block.at,
    block.values,
    (a, b) => combiner.apply(a, b),
    block.weights,
    key,
  ) catch refusal {
    return :refused(refusal)
  }

  :done
}

fn withdraw(edit buffer: Buffer<Int>, writer: Writer, key: Int, from: Int?, combiner: Combiner) {
  _ = buffer.withdraw(writer, key, (a, b) => combiner.apply(a, b), from) catch _ {}
}

fn OtherCall.apply(self, edit buffer: Buffer<Int>) -> Answer {
  claim every position: Int {
    if @keeps(position, buffer) { buffer.is_unwritten_since(old buffer, position) }
  }

  match self {
    :open(from) => return :opened(buffer.open(from) catch refusal { return :refused(refusal) })
    :promise(writer, position) => buffer.promise(writer, position) catch refusal {
      return :refused(refusal)
    }
    :close(writer) => buffer.close(writer)
    :release(release) => return :released(release.apply(edit buffer))
  }

  :done
}

fn Release.apply(self, edit buffer: Buffer<Int>) -> Released<Int> {
  match self {
    :finished(limit) => buffer.release(limit)
    :before(position) => buffer.release_before(position)
  }
}

fn Combiner.apply(self, a: Int, b: Int) -> Int {
  match self {
    :wrapping_sum => a +% b
    :largest => max(a, b)
  }
}

// The claims are written in terms of these definitions, which are never compiled.

spec fn Swap.has_same_answers(self) -> Bool {
  @early.block_answer == @late.block_answer and @early.other_answer == @late.other_answer
}

spec fn Swap.accepts_both_or_neither(self) -> Bool {
  (@early.block_answer is :done) == (@late.block_answer is :done)
}

spec fn Swap.has_same_outputs(self) -> Bool {
  (@early.other_answer, @late.other_answer) is (:released(a), :released(b))
    and b.has_same_outputs(a)
}

spec fn Swap.has_same_writers(self) -> Bool {
  every writer: Writer {
    @early.buffer.promise_of(writer) == @late.buffer.promise_of(writer)
  }
}

// Whether both orders refused to open a writer, or each opened one with the same promise.
spec fn Swap.has_same_writers_but_for_a_tag(self) -> Bool {
  (early, late) = (@early.buffer, @late.buffer)
  (:opened(a), :opened(b)) = (@early.other_answer, @late.other_answer)
    else return @has_same_answers() and @has_same_writers()

  early.promise_of(a) == late.promise_of(b) and every writer: Writer {
    if writer != a and writer != b { early.promise_of(writer) == late.promise_of(writer) }
  }
}

// Whether each position of both buffers has the log that it had in `start`, and then the block.
// Later removals go by the log, so they can't tell the two apart, though one may have settled more
// of it.
spec fn Swap.has_same_logs(
  self,
  start: Buffer<Int>,
  block: Block,
  call: OtherCall,
  combiner: Combiner,
) -> Bool {
  every position: Int {
    every log: List<Entry<Int>> {
      later = edited(log, none, block.adds(position, @early.block_answer))
      if call.keeps(position, @early.buffer) and stands_for(start, position, log, combiner) {
        stands_for(@early.buffer, position, later, combiner)
          and stands_for(@late.buffer, position, later, combiner)
      }
    }
  }
}

// Whether a position is left alone by this call, given the buffer after it.
spec fn OtherCall.keeps(self, position: Int, after: Buffer<Int>) -> Bool {
  self is not :release(_) or position >= after.position
}

// What the block adds at a position, given its answer.
spec fn Block.adds(self, position: Int, answer: Answer) -> Entry<Int>? {
  if answer is :done {
    blocks.Block { at: @at, values: @values, weights: @weights, key: none }.entry_at(position)
  } else {
    none
  }
}

spec fn stands_for(
  buffer: Buffer<Int>,
  position: Int,
  log: [Entry<Int>],
  combiner: Combiner,
) -> Bool {
  buffer.stands_for(position, log, (a, b) => combiner.apply(a, b))
}

spec fn is_step(
  before: Cell<Int>,
  after: Cell<Int>,
  added: Entry<Int>?,
  combiner: Combiner,
) -> Bool {
  places.is_step(before, after, added, (a, b) => combiner.apply(a, b))
}

proof fn a_step_has_one_outcome(
  before: Cell<Int>,
  left: Cell<Int>,
  right: Cell<Int>,
  added: Entry<Int>?,
  combiner: Combiner,
) {
  claim if is_step(before, left, added, combiner) and is_step(before, right, added, combiner) {
    identical(left, right)
  }
}

proof fn steps_commute(
  start: Cell<Int>,
  after_a: Cell<Int>,
  after_b: Cell<Int>,
  left: Cell<Int>,
  right: Cell<Int>,
  a: Entry<Int>?,
  b: Entry<Int>?,
  combiner: Combiner,
) {
  require is_step(start, after_a, a, combiner) and is_step(after_a, left, b, combiner)
  require is_step(start, after_b, b, combiner) and is_step(after_b, right, a, combiner)
  require (a?.weight else 0.0).is_finite() and (b?.weight else 0.0).is_finite()
  claim left.value == right.value and left.count == right.count
  claim if start.weight.ignores_order() { identical(left.weight.rounded(), right.weight.rounded()) }
}
