// Defines the terms that the claims in overlap.stet use. Nothing here is compiled.

part of overlap

internal spec fn Buffer.cell(self, position: Int) -> Cell<T> { @place(position).cell }

spec fn Buffer.place(self, position: Int) -> Place<T> { @store.place(position) }

spec fn Released.cell(self, position: Int) -> Cell<T> { cell_at(@cells, position - @start) }

spec fn Output.shows(self, cell: Cell<T>) -> Bool {
  identical(@value, cell.value)
    and identical(@weight, cell.weight.rounded())
    and @count == cell.count
    and if cell.is_hole() { identical(@weight, 0.0) }
}

spec fn key_of(writer: Writer, key: Int?) -> WriterKey? {
  if key is some(number) { WriterKey { writer, number } } else { none }
}

// Whether the block keeps every rule.
spec fn Buffer.allows(self, writer: Writer, block: Block<T>) -> Bool {
  @promise_of(writer) is some(promise)
    and (block.key is none or promise <= block.at)
    and block.weights.suit(block.values.size)
    and every index in 0..block.values.size {
      promise <= block.at + index < min(@position + @capacity, Int.max_value())
    }
}

// Why a refused block is refused. If it has several faults, that's the first one here.
spec fn Buffer.first_fault(self, writer: Writer, block: Block<T>) -> Refusal {
  (at, size) = (block.at, block.values.size)
  promise = @promise_of(writer) else return :closed_writer
  if (size > 0 or block.key is not none) and at < promise { return :broken_promise(promise) }
  if size > 0 and at + size > @room_before() { return :over_capacity(@room_before()) }
  if block.weights is :per_value(list) and list.size != size { return :wrong_weight_count }
  :weight_not_finite
}

// What both kinds of release do.
spec fn Buffer.has_released(self, before: Buffer<T>, released: Released<T>) -> Bool {
  // The positions go out in order, with none skipped or repeated.
  released.start == before.position
    and released.start <= released.end
    and @position == released.end
    // Nothing goes out that an open writer could change.
    and (every writer: Writer {
      if before.promise_of(writer) is some(promise) { released.end <= promise }
    })
    // What was written at a position either goes out with it, or stays as it was, with its keys.
    and every position: Int {
      if position < @position {
        identical(released.cell(position), before.cell(position))
      } else {
        identical(@place(position), before.place(position))
      }
    }
}

// The rest are for proved.stet, which can't read the private fields.

// Whether the position is as if just these values had been written there, in this order.
internal spec fn Buffer.stands_for(
  self,
  position: Int,
  log: [Entry<T>],
  combine: fn(T, T) -> T,
) -> Bool {
  @place(position).stands_for(log, @writers, combine)
}

// Whether the two buffers are at the same point in streams of the same length, with the same room.
internal spec fn Buffer.has_same_extent(self, other: Buffer<T>) -> Bool {
  @position == other.position and @end == other.end and @capacity == other.capacity
}

internal spec fn Buffer.has_same_cells(self, other: Buffer<T>) -> Bool {
  every position: Int { identical(@cell(position), other.cell(position)) }
}

// Whether nothing but closes has happened to the position since the earlier buffer.
internal spec fn Buffer.is_unwritten_since(self, before: Buffer<T>, position: Int) -> Bool {
  (identical(@place(position), before.place(position))
      or @place(position).is_closed_from(before.place(position), @writers))
    and every writer: Writer {
      if before.writers.has_retired(writer) { @writers.has_retired(writer) }
    }
}

internal proof fn log_is_kept<T: Owned + Copy>(
  before: Buffer<T>,
  after: Buffer<T>,
  position: Int,
  log: [Entry<T>],
  combine: fn(T, T) -> T,
) {
  claim if after.is_unwritten_since(before, position)
      and before.stands_for(position, log, combine) {
    after.stands_for(position, log, combine)
  }
}

internal spec fn Released.has_same_outputs(self, other: Released<T>) -> Bool {
  @start == other.start
    and @end == other.end
    and every position in @start..@end { identical(@cell(position), other.cell(position)) }
}
