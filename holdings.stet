// Finds the positions that a key holds, and all that a writer's keys hold.

import ./history { WriterKey }
import ./positions { Positions }
import ./room { Room }
import ./writers { Writer }

// A key is only here while it holds something, and a writer while it has such a key.
pub type Holdings { by_writer: Map<Writer, OwnKeys> }

type OwnKeys { by_number: Map<Int, Positions> = Map(), room: Room = Room.new() }
  claim every _, positions in @by_number { positions.held.size > 0 }

pub fn Holdings.new() -> Holdings {
  claim every writer: Writer { not result.knows(writer) }

  Holdings { by_writer: Map() }
}

pub fn Holdings.push_back(edit self, key: WriterKey, position: Int) {
  proved require @holds_nothing_from(key, position)
  claim @holds(key, position) and @has_same_others(old self, key, position)
  claim every writer: Writer {
    @knows(writer) == (writer == key.writer or (old self).knows(writer))
  }

  edit own = @by_writer.get_or_insert_by(key.writer, () => OwnKeys {})
  own.by_number.get_or_insert(key.number, Positions.new()).push_back(position)
}

// Removes and returns the key's last position, if that's at `from` or after.
pub fn Holdings.pop_back(edit self, key: WriterKey, from: Int) -> Int? {
  claim @knows_no_more_than(old self)
  claim match result {
    some(last) => last >= from
      and (old self).holds(key, last)
      and @holds_nothing_from(key, last)
      and @has_same_others(old self, key, last)
    none => identical(self, old self) and @holds_nothing_from(key, from)
  }

  edit own = try @by_writer.get(key.writer)
  edit positions = try own.by_number.get(key.number)
  last = positions.held[positions.held.size - 1]
  if last < from { return none }
  if positions.held.size == 1 { @remove(key) } else { positions.pop_back() }
  last
}

// Removes the key's first position, unless its writer has been removed.
pub fn Holdings.pop_front(edit self, key: WriterKey, first: ProofOnly<Int>) {
  proved require if @knows(key.writer) { @holds(key, first) }
  proved require every position: Int {
    if @holds(key, position) { position >= first }
  }

  claim @knows_no_more_than(old self)
  claim not @holds(key, first) and @has_same_others(old self, key, first)

  edit own = @by_writer.get(key.writer) else return
  edit positions = own.by_number[key.number]
  if positions.held.size == 1 { @remove(key) } else { positions.pop_front() }
}

// Forgets the writer, and returns the positions that its keys held, in no order.
pub fn Holdings.remove_writer(edit self, writer: Writer) -> List<Int> {
  claim every other: Writer {
    @knows(other) == (other != writer and (old self).knows(other))
  }

  claim every key: WriterKey {
    every position: Int {
      @holds(key, position) == (key.writer != writer and (old self).holds(key, position))
    }
  }

  claim every key: WriterKey {
    every position: Int {
      if key.writer == writer and (old self).holds(key, position) { result.has(position) }
    }
  }

  claim every position in result {
    any number: Int { (old self).holds(WriterKey { writer, number }, position) }
  }

  own = @by_writer.swap_remove(writer) else return []
  var all = List<Int>()
  for number, positions in own.by_number {
    invariant every other, done in own.by_number {
      if not _rest.has(other) {
        every position in done.held.items() { all.has(position) }
      }
    }

    spec earlier = all
    for index, position in positions.held {
      invariant all == earlier + positions.held.items()[..index]

      all.push(position)
    }

    prove every position in positions.held.items() {
      (old self).holds(WriterKey { writer, number }, position)
    }
  }

  all
}

inline fn Holdings.remove(edit self, key: WriterKey) {
  proved require @knows(key.writer)

  edit own = @by_writer[key.writer]
  before = own.by_number.size
  own.by_number.swap_remove(key.number)
  if own.by_number.is_empty() {
    @by_writer.swap_remove(key.writer)
  } else if own.room.should_shrink(before, own.by_number.size) {
    own.by_number.shrink_to_fit()
  }
}

// The claims are written in terms of these definitions, which are never compiled.

pub spec fn Holdings.knows(self, writer: Writer) -> Bool { @by_writer.has(writer) }

pub spec fn Holdings.holds(self, key: WriterKey, position: Int) -> Bool {
  @by_writer.get(key.writer) is some(own)
    and own.by_number.get(key.number) is some(positions)
    and positions.held.items().has(position)
}

pub spec fn Holdings.knows_no_more_than(self, before: Holdings) -> Bool {
  every writer: Writer {
    if @knows(writer) { before.knows(writer) }
  }
}

spec fn Holdings.holds_nothing_from(self, key: WriterKey, end: Int) -> Bool {
  every position: Int {
    if @holds(key, position) { position < end }
  }
}

// Whether all is as it was before, apart from this key at this position.
spec fn Holdings.has_same_others(self, before: Holdings, key: WriterKey, position: Int) -> Bool {
  every other: WriterKey {
    every at: Int {
      (other == key and at == position) or @holds(other, at) == before.holds(other, at)
    }
  }
}
