// This file is only here for its proofs, and the package's users can't import it.
import sorted
import ./blocks
import ./cells { Cell }
import ./counts
import ./overlap { Buffer, Refusal, Released, Weights, Writer, log_is_kept }
import ./history { Entry }
import ./places { edited }

pub data Block { writer: Writer, at: Int, values: List<Int>, weights: Weights }

// A claim is proved for the combiners that it's given. These are associative and commutative.
pub type Combiner = wrapping_sum | largest

fn Combiner.apply(self, a: Int, b: Int) -> Int {
  match self {
    :wrapping_sum => a +% b
    :largest => max(a, b)
  }
}

// Returns why the block was refused, or none if it was accepted.
fn offer(edit buffer: Buffer<Int>, block: Block, combiner: Combiner, key: Int? = none) -> Refusal? {
  claim if key is none {
    every position: Int {
      added = block.adds(position, result)
      is_step((old buffer).cell(position), buffer.cell(position), added, combiner)
    }
  }

  claim if key is none {
    every position: Int {
      every log: List<Entry<Int>> {
        if stands_for(old buffer, position, log, combiner) {
          stands_for(buffer, position, edited(log, none, block.adds(position, result)), combiner)
        }
      }
    }
  }

  buffer.write(
    block.writer,
    block.at,
    block.values,
    (a, b) => combiner.apply(a, b),
    block.weights,
    key,
  ) catch refusal {
    return refusal
  }

  none
}

// What the block adds at a position, given its answer.
spec fn Block.adds(self, position: Int, refusal: Refusal?) -> Entry<Int>? {
  if refusal is none {
    blocks.Block { at: @at, values: @values, weights: @weights, key: none }.entry_at(position)
  } else {
    none
  }
}

spec fn stands_for(
  buffer: Buffer<Int>,
  position: Int,
  log: [Entry<Int>],
  combiner: Combiner,
) -> Bool {
  buffer.stands_for(position, log, (a, b) => combiner.apply(a, b))
}

spec fn is_step(
  before: Cell<Int>,
  after: Cell<Int>,
  added: Entry<Int>?,
  combiner: Combiner,
) -> Bool {
  places.is_step(before, after, added, (a, b) => combiner.apply(a, b))
}

proof fn a_step_has_one_outcome(
  before: Cell<Int>,
  left: Cell<Int>,
  right: Cell<Int>,
  added: Entry<Int>?,
  combiner: Combiner,
) {
  claim if is_step(before, left, added, combiner) and is_step(before, right, added, combiner) {
    identical(left, right)
  }
}

proof fn steps_commute(
  start: Cell<Int>,
  after_a: Cell<Int>,
  after_b: Cell<Int>,
  left: Cell<Int>,
  right: Cell<Int>,
  a: Entry<Int>?,
  b: Entry<Int>?,
  combiner: Combiner,
) {
  require is_step(start, after_a, a, combiner) and is_step(after_a, left, b, combiner)
  require is_step(start, after_b, b, combiner) and is_step(after_b, right, a, combiner)
  require (a?.weight else 0.0).is_finite() and (b?.weight else 0.0).is_finite()
  claim left.value == right.value and left.count == right.count
  claim if start.weight.ignores_order() { identical(left.weight.rounded(), right.weight.rounded()) }
}

spec fn have_same_writers(left: Buffer<Int>, right: Buffer<Int>) -> Bool {
  every writer: Writer { left.promise_of(writer) == right.promise_of(writer) }
}

// Swapping two blocks changes neither one's answer, nor the stream's length, nor any position's
// value or count. Nor does it change a weight, given that a Total ignores the order of its numbers.
pub fn order_is_ignored(
  buffer: Buffer<Int>,
  a: Block,
  b: Block,
  combiner: Combiner,
  position: Int,
) -> ProofOnly<Bool> {
  claim result

  var a_first = copy buffer, b_first = copy buffer
  a_early = offer(edit a_first, a, combiner)
  spec after_a = a_first.cell(position)
  b_late = offer(edit a_first, b, combiner)
  b_early = offer(edit b_first, b, combiner)
  spec after_b = b_first.cell(position)
  a_late = offer(edit b_first, a, combiner)

  prove a_early == a_late and b_early == b_late
  proof steps_commute(
    buffer.cell(position),
    after_a,
    after_b,
    a_first.cell(position),
    b_first.cell(position),
    a.adds(position, a_early),
    b.adds(position, b_early),
    combiner,
  )

  (left, right) = (a_first.peek(position), b_first.peek(position))
  proof_only(
    a_early == a_late
      and b_early == b_late
      and a_first.has_same_extent(b_first)
      and have_same_writers(a_first, b_first)
      and left?.value == right?.value
      and left?.count == right?.count
      and if buffer.cell(position).weight.ignores_order() {
        identical(left?.weight, right?.weight)
      },
  )
}

// Whether the two buffers would give the same outputs now.
spec fn have_same_stream(left: Buffer<Int>, right: Buffer<Int>) -> Bool {
  left.has_same_extent(right) and left.has_same_cells(right)
}

// Any position, and any list of values that it might stand for.
pub data Probe { position: Int, log: List<Entry<Int>> }

// Whether both buffers stand for what `start` did, and then the block. Later removals go by that
// list, so they can't tell the two apart, though one may have settled more of it than the other.
spec fn Probe.finds_same(
  self,
  start: Buffer<Int>,
  left: Buffer<Int>,
  right: Buffer<Int>,
  block: Block,
  refusal: Refusal?,
  combiner: Combiner,
) -> Bool {
  later = edited(@log, none, block.adds(@position, refusal))
  if stands_for(start, @position, @log, combiner) {
    stands_for(left, @position, later, combiner) and stands_for(right, @position, later, combiner)
  }
}

// The other call keeps the list, whether it comes after the block or before it.
proof fn either_order_keeps_the_log(
  probe: Probe,
  start: Buffer<Int>,
  written: Buffer<Int>,
  left: Buffer<Int>,
  called: Buffer<Int>,
  added: Entry<Int>?,
  combiner: Combiner,
) {
  require left.is_unwritten_since(written, probe.position)
    and called.is_unwritten_since(start, probe.position)
  claim if stands_for(start, probe.position, probe.log, combiner) {
    stands_for(called, probe.position, probe.log, combiner)
  }

  claim if stands_for(written, probe.position, edited(probe.log, none, added), combiner) {
    stands_for(left, probe.position, edited(probe.log, none, added), combiner)
  }

  log_is_kept(start, called, probe.position, probe.log, (a, b) => combiner.apply(a, b))

  // The same goes for the buffer that has the block.
  log_is_kept(
    written,
    left,
    probe.position,
    edited(probe.log, none, added),
    (a, b) => combiner.apply(a, b),
  )
}

fn try_open(edit buffer: Buffer<Int>, from: Int) -> Writer? {
  buffer.open(from) catch _ { return none }
}

// Returns why the promise was refused, or none if it was accepted.
fn try_promise(edit buffer: Buffer<Int>, writer: Writer, position: Int) -> Refusal? {
  buffer.promise(writer, position) catch refusal { return refusal }
  none
}

// Swapping a block with the opening of another writer changes nothing but that writer's random tag.
pub fn write_commutes_with_open(
  buffer: Buffer<Int>,
  block: Block,
  combiner: Combiner,
  from: Int,
  probe: Probe,
) -> ProofOnly<Bool> {
  claim result

  var left = copy buffer, right = copy buffer
  early = offer(edit left, block, combiner)
  spec written = left
  left_writer = try_open(edit left, from)
  right_writer = try_open(edit right, from)
  spec called = right
  late = offer(edit right, block, combiner)
  prove if right_writer != block.writer { early == late }
  prove every at: Int {
    if early is none and late is none { identical(left.cell(at), right.cell(at)) }
  } by {
    if early is none and late is none {
      a_step_has_one_outcome(
        buffer.cell(at),
        left.cell(at),
        right.cell(at),
        block.adds(at, none),
        combiner,
      )
    }
  }

  proof either_order_keeps_the_log(
    probe,
    buffer,
    written,
    left,
    called,
    block.adds(probe.position, early),
    combiner,
  )
  proof_only(
    if right_writer != block.writer {
      early == late
        and have_same_stream(left, right)
        and probe.finds_same(buffer, left, right, block, early, combiner)
        and (left_writer is none) == (right_writer is none)
        and (if (left_writer, right_writer) is (some(a), some(b)) {
          left.promise_of(a) == right.promise_of(b)
        })
        and every writer: Writer {
          if writer != left_writer and writer != right_writer {
            left.promise_of(writer) == right.promise_of(writer)
          }
        }
    }
  )
}

// Swapping a block with another writer's promise changes nothing.
pub fn write_commutes_with_promise(
  buffer: Buffer<Int>,
  block: Block,
  combiner: Combiner,
  other: Writer,
  position: Int,
  probe: Probe,
) -> ProofOnly<Bool> {
  require other != block.writer
  claim result

  var left = copy buffer, right = copy buffer
  block_early = offer(edit left, block, combiner)
  spec written = left
  promise_late = try_promise(edit left, other, position)
  promise_early = try_promise(edit right, other, position)
  spec called = right
  block_late = offer(edit right, block, combiner)
  prove block_early == block_late
  prove every at: Int {
    if block_early is none { identical(left.cell(at), right.cell(at)) }
  }

  proof either_order_keeps_the_log(
    probe,
    buffer,
    written,
    left,
    called,
    block.adds(probe.position, block_early),
    combiner,
  )
  proof_only(
    block_early == block_late
      and promise_early == promise_late
      and have_same_stream(left, right)
      and probe.finds_same(buffer, left, right, block, block_early, combiner)
      and have_same_writers(left, right),
  )
}

// Swapping a block with the closing of another writer changes nothing.
pub fn write_commutes_with_close(
  buffer: Buffer<Int>,
  block: Block,
  combiner: Combiner,
  other: Writer,
  probe: Probe,
) -> ProofOnly<Bool> {
  require other != block.writer
  claim result

  var left = copy buffer, right = copy buffer
  early = offer(edit left, block, combiner)
  spec written = left
  left.close(other)
  right.close(other)
  spec called = right
  late = offer(edit right, block, combiner)
  prove early == late
  prove every at: Int {
    if early is none { identical(left.cell(at), right.cell(at)) }
  }

  prove left.has_same_extent(right)

  proof either_order_keeps_the_log(
    probe,
    buffer,
    written,
    left,
    called,
    block.adds(probe.position, early),
    combiner,
  )
  proof_only(
    early == late
      and have_same_stream(left, right)
      and have_same_writers(left, right)
      and probe.finds_same(buffer, left, right, block, early, combiner)
  )
}

// Either kind of release.
pub type Release = finished(Size?) | before(Int)

fn Release.apply(self, edit buffer: Buffer<Int>) -> Released<Int> {
  match self {
    :finished(limit) => buffer.release(limit)
    :before(position) => buffer.release_before(position)
  }
}

// A release gives the same outputs just before a block as just after it, so it can't have gone out
// too soon. All that it changes for the block is that there may be more room.
pub fn write_commutes_with_release(
  buffer: Buffer<Int>,
  block: Block,
  combiner: Combiner,
  release: Release,
  probe: Probe,
) -> ProofOnly<Bool> {
  claim result

  var left = copy buffer, right = copy buffer
  early = offer(edit left, block, combiner)
  spec written = left
  released_late = release.apply(edit left)
  released_early = release.apply(edit right)
  spec called = right
  late = offer(edit right, block, combiner)
  prove left.position == right.position
  prove released_early.has_same_outputs(released_late)
  prove early == late or early is some(:over_capacity(_))
  prove every at: Int {
    if early is none and late is none and at >= left.position {
      identical(left.cell(at), right.cell(at))
    }
  } by {
    a_step_has_one_outcome(
      buffer.cell(at),
      left.cell(at),
      right.cell(at),
      block.adds(at, none),
      combiner,
    )
  }

  prove if (early is none) == (late is none) { have_same_stream(left, right) }

  proof if probe.position >= left.position {
    either_order_keeps_the_log(
      probe,
      buffer,
      written,
      left,
      called,
      block.adds(probe.position, early),
      combiner,
    )
  }

  proof_only(
    released_early.has_same_outputs(released_late)
      and (early == late or early is some(:over_capacity(_)))
      and have_same_writers(left, right)
      and if (early is none) == (late is none) {
        have_same_stream(left, right)
          and if probe.position >= left.position {
            probe.finds_same(buffer, left, right, block, early, combiner)
          }
      },
  )
}

fn try_withdraw(
  edit buffer: Buffer<Int>,
  writer: Writer,
  key: Int,
  from: Int?,
  combiner: Combiner,
) -> Size? {
  buffer.withdraw(writer, key, (a, b) => combiner.apply(a, b), from) catch _ { return none }
}

// What's finished is safe from revisions and withdrawals, so a release can't have gone out too
// soon.
pub fn finished_outputs_are_final(
  buffer: Buffer<Int>,
  block: Block,
  key: Int,
  from: Int?,
  combiner: Combiner,
  release: Release,
) -> ProofOnly<Bool> {
  claim result

  var untouched = copy buffer, revised = copy buffer, withdrawn = copy buffer
  _ = offer(edit revised, block, combiner, key)
  _ = try_withdraw(edit withdrawn, block.writer, key, from, combiner)
  expected = release.apply(edit untouched)
  after_revision = release.apply(edit revised)
  after_withdrawal = release.apply(edit withdrawn)
  proof_only(
    expected.has_same_outputs(after_revision) and expected.has_same_outputs(after_withdrawal)
  )
}

// The claims on `write` and `withdraw` say how the list that a position stands for changes. This is
// where that list starts.
pub fn a_new_position_stands_for_nothing(
  capacity: Size,
  start: Int,
  position: Int,
  combiner: Combiner,
) -> ProofOnly<Bool> {
  claim result

  buffer = Buffer<Int>.new(capacity, start)
  proof_only(buffer.stands_for(position, [], (a, b) => combiner.apply(a, b)))
}

// Opening, promising, closing and releasing don't change that list.
pub fn other_calls_keep_the_log(
  buffer: Buffer<Int>,
  writer: Writer,
  position: Int,
  release: Release,
  probe: Probe,
  combiner: Combiner,
) -> ProofOnly<Bool> {
  claim result

  var opened = copy buffer, promised = copy buffer, closed = copy buffer, released = copy buffer
  _ = try_open(edit opened, position)
  _ = try_promise(edit promised, writer, position)
  closed.close(writer)
  _ = release.apply(edit released)

  // One lemma covers all four.
  proof log_is_kept(buffer, opened, probe.position, probe.log, (a, b) => combiner.apply(a, b))
  proof log_is_kept(buffer, promised, probe.position, probe.log, (a, b) => combiner.apply(a, b))
  proof log_is_kept(buffer, closed, probe.position, probe.log, (a, b) => combiner.apply(a, b))
  proof log_is_kept(buffer, released, probe.position, probe.log, (a, b) => combiner.apply(a, b))
  proof_only(
    if stands_for(buffer, probe.position, probe.log, combiner) {
      stands_for(opened, probe.position, probe.log, combiner)
        and stands_for(promised, probe.position, probe.log, combiner)
        and stands_for(closed, probe.position, probe.log, combiner)
        and if probe.position >= released.position {
          stands_for(released, probe.position, probe.log, combiner)
        }
    }
  )
}

pub type Call =
  | open(Int)
  | write(Block, Combiner)
  | revise(Block, Int, Combiner)
  | withdraw(Writer, Int, Int?, Combiner)
  | promise(Writer, Int)
  | close(Writer)
  | release(Release)
  | peek(Int)

// The other claims are about calls that return, so a block that keeps the rules could still be lost
// to a panic. The exceptions are three counts, which would each have to reach 2^48: of the writers
// ever opened, of those that are open, and of the blocks at one position.
pub fn no_call_panics(edit buffer: Buffer<Int>, call: Call) {
  claim never panics except [counts.overflow, sorted.SortedMap.count_one_more]

  match call {
    :open(from) => _ = try_open(edit buffer, from)
    :write(block, combiner) => _ = offer(edit buffer, block, combiner)
    :revise(block, key, combiner) => _ = offer(edit buffer, block, combiner, key)
    :withdraw(writer, key, from, combiner) =>
      _ = try_withdraw(edit buffer, writer, key, from, combiner)
    :promise(writer, position) => _ = try_promise(edit buffer, writer, position)
    :close(writer) => buffer.close(writer)
    :release(release) => _ = release.apply(edit buffer)
    :peek(position) => _ = buffer.peek(position)
  }
}

pub fn no_new_buffer_panics(capacity: Size, start: Int) {
  claim never panics

  _ = Buffer<Int>.new(capacity, start)
}

pub fn no_output_panics(edit released: Released<Int>) {
  claim never panics

  _ = released.next()
}
