// Arrival order, and the timing of releases, never change the output.
import overlap { Buffer, Output, Refusal, Writer }
import random { Rng }
import tasks
import ./helpers { add, hole_at }

const capacity = 8

data Block { at: Int, values: List<Int>, weights: List<F64> }

// The weights differ so much in size that a plain sum of them would depend on the order.
fn random_block(edit rng: Rng, at: Int) -> Block {
  size = rng.below(capacity + 1)
  values = List.filled_by(size, _ => rng.below(1000))
  weights = List.filled_by(size, _ => (rng.float() - 0.5) * [1.0, 1e20, 1e-20][rng.below(3)])
  Block { at, values, weights }
}

// Writes the blocks in the order given, and releases only at the end.
fn written_in_order(blocks: [Block]) -> List<Output<Int>> {
  var buffer = Buffer<Int>.new(1000)
  writer = buffer.open(0)
  for block in blocks {
    buffer.write(writer, block.at, block.values, add, :per_value(block.weights))
  }

  buffer.close(writer)
  buffer.release().list()
}

test "shuffling the blocks doesn't change the output" (seed: u64) {
  var rng = random.new(seed)
  var blocks = List.filled_by(20, index => random_block(edit rng, index % 6))
  expected = written_in_order(blocks)
  rng.shuffle(edit blocks)
  expect written_in_order(blocks) == expected
}

shared port SharedMixer = Mixer { open, offer, replace_all, finish, tick, outputs_so_far }

type Mixer { buffer: Buffer<Int>, outputs: List<Output<Int>> = [] }

fn Mixer.open(edit self) -> Writer {
  @buffer.open(0) catch _ { panic("nothing is released yet") }
}

// Returns false if there's no room until a slower writer has moved on.
fn Mixer.offer(edit self, writer: Writer, block: Block) -> Bool {
  @buffer.promise(writer, block.at) catch e { panic("{e}") }
  @outputs.append(@buffer.release().list())
  @buffer.write(writer, block.at, block.values, add, :per_value(block.weights)) catch e {
    return if e is :over_capacity(_) { false } else { panic("{e}") }
  }

  true
}

fn Mixer.replace_all(edit self, writer: Writer, block: Block) {
  revise(edit @buffer, writer, 1, block) catch e { panic("{e}") }
}

fn Mixer.finish(edit self, writer: Writer) {
  @buffer.close(writer)
  @outputs.append(@buffer.release().list())
}

// Returns where the buffer has got to.
fn Mixer.tick(edit self, now: Int) -> Int {
  @outputs.append(@buffer.release_before(now).list())
  @buffer.position
}

fn Mixer.outputs_so_far(self) -> List<Output<Int>> { @outputs }

// A block that a racing writer will write, and how long it waits before each try.
data TimedBlock { block: Block, delay: Duration }

fn random_timed_block(edit rng: Rng, at: Int) -> TimedBlock {
  TimedBlock { block: random_block(edit rng, at), delay: Duration.from_ms(1 + rng.below(20)) }
}

// Offers each block until it fits, and then closes the writer.
fn offer_all(writer: Writer, plan: [TimedBlock]) {
  for timed in plan {
    _ = tasks.sleep(timed.delay)
    while not SharedMixer.offer(writer, timed.block) { _ = tasks.sleep(timed.delay) }
  }

  SharedMixer.finish(writer)
}

// What a single writer gets from all the plans, with holes added if it stops short of `end`.
fn written_alone(plans: [List<TimedBlock>], end: Int) -> List<Output<Int>> {
  var outputs = written_in_order(plans.flatten().map(timed => timed.block))
  for position in outputs.size..end { outputs.push(hole_at(position)) }
  outputs
}

test "tasks that race through a small buffer get the output of a single writer" (seed: u64)
    with SharedMixer = Mixer { buffer: Buffer.new(capacity) } {
  var rng = random.new(seed)
  plans = List.filled_by(4, _ => {
    var at = 0
    List.filled_by(8, _ => {
      at += rng.below(7)
      random_timed_block(edit rng, at)
    })
  })

  writers = plans.map(_ => SharedMixer.open())
  _ = tasks.map_index(plans.size, index => offer_all(writers[index], plans[index]))

  // An empty last block is promised here, and so may add holes at the end.
  last_promise = plans.flatten().map(timed => timed.block.at).max() else 0
  expect SharedMixer.outputs_so_far() == written_alone(plans, end: last_promise)
}

// The writers make ordinary releases as they go, so the two kinds are mixed.
test "a clock that races with writers, and then outlasts them, loses nothing" (seed: u64)
    with SharedMixer = Mixer { buffer: Buffer.new(capacity) } {
  end = 100  // No block reaches this far.
  var rng = random.new(seed)
  plans = List.filled_by(3, _ => {
    List.filled_by(6, index => random_timed_block(edit rng, 7 * index + rng.below(7)))
  })

  writers = plans.map(_ => SharedMixer.open())
  _ = tasks.map_index(plans.size + 1, index => {
    if index == plans.size {
      var now = 0
      while SharedMixer.tick(now) < end {
        _ = tasks.sleep(5ms)
        now = min(now + 3, end)
      }
    } else {
      offer_all(writers[index], plans[index])
    }
  })

  expect SharedMixer.outputs_so_far() == written_alone(plans, end)
}

// An empty block stands for a withdrawal.
fn revise(edit buffer: Buffer<Int>, writer: Writer, key: Int?, block: Block) {
  if key is some(number) and block.values.is_empty() {
    buffer.withdraw(writer, number, add, block.at)
  } else {
    buffer.write(writer, block.at, block.values, add, :per_value(block.weights), key)
  }
}

// Each of two writers has two keys and some blocks with none, which makes six lanes. A turn takes
// the next block of one lane.
fn revised_in_turns(lanes: [List<Block>], turns: [Int]) -> List<Output<Int>> {
  var buffer = Buffer<Int>.new(1000), taken = List.filled(lanes.size, 0)
  writers = [buffer.open(0), buffer.open(0)]
  keys: List<Int?> = [1, 2, none]
  for lane in turns {
    revise(edit buffer, writers[lane % 2], keys[lane / 2], lanes[lane][taken[lane]])
    taken[lane] += 1
  }

  for writer in writers { buffer.close(writer) }
  buffer.release().list()
}

test "order only matters among the calls under one writer's one key" (seed: u64) {
  var rng = random.new(seed)
  var lanes = List.filled_by(6, _ => List.filled_by(5, _ => random_block(edit rng, rng.below(12))))
  var turns = List.filled_by(30, index => index % 6)
  expected = revised_in_turns(lanes, turns)
  rng.shuffle(edit turns)
  for edit unkeyed in lanes[4..] { rng.shuffle(edit unkeyed) }
  expect revised_in_turns(lanes, turns) == expected
}

test "tasks that race to revise the same key get the output of their final blocks" (seed: u64)
    with SharedMixer = Mixer { buffer: Buffer.new(capacity) } {
  var rng = random.new(seed)
  plans = List.filled_by(4, _ => List.filled_by(6, _ => random_timed_block(edit rng, 0)))
  writers = plans.map(_ => SharedMixer.open())
  _ = tasks.map_index(plans.size, index => {
    for timed in plans[index] {
      _ = tasks.sleep(timed.delay)
      SharedMixer.replace_all(writers[index], timed.block)
    }

    SharedMixer.finish(writers[index])
  })

  expect SharedMixer.outputs_so_far() == written_in_order(plans.map(plan => plan[5].block))
}
