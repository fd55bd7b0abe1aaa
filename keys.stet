// Keeps track of what each key holds. It only has the unreleased positions where an open writer's
// key holds a value, and the keys that hold one.

import ./blocks { Block }
import ./cells { Cell, cell_at }
import ./history { Entry, History, WriterKey, is_closed_from, is_settled_from }
import ./holdings { Holdings }
import ./places { Place }
import ./writers { Writer, Writers }

pub type Keys<T: Owned + Copy> {
  // The positions before this one have been released.
  pub readonly start: Int,
  histories: Map<Int, History<T>>,
  holdings: Holdings,
  // The positions that closes have left worth settling, for the next write to settle.
  unsettled: List<Int>,
}
  claim every position, history in @histories {
    position >= @start
      and history.entries.size > 0
      and (if history.is_worth_settling() { @unsettled.has(position) })
      and every key: WriterKey { history.count_of(key) <= 1 }
  }
  claim every key: WriterKey {
    every position: Int {
      @holdings.holds(key, position) == (@holds(key, position) and @holdings.knows(key.writer))
    }
  }

pub fn Keys.new(start: Int) -> Keys<T> {
  claim result.start == start and every position: Int { result.history(position) is none }
  claim every writer: Writer { not result.knows(writer) }

  Keys { start, histories: Map(), holdings: Holdings.new(), unsettled: [] }
}

// Takes note of a block that's about to be added to the cells, which begin at `start` too. It's a
// pass of its own, so that a program with no keys pays nothing for each value.
pub fn Keys.record_block(
  edit self,
  block: Block<T>,
  cells: Deque<Cell<T>>,
  writers: ProofOnly<Writers>,
) {
  proved require @start <= block.at and @agrees_with(writers)
  proved require if block.key is some(key) {
    @holds_nothing_from(key, block.at) and writers.promise_of(key.writer) is not none
  }

  claim @start == old @start and @agrees_with(writers)
  claim @has_recorded(old self, block, block.values.size, cells)

  Block { at, values, weights, key } = block  // Otherwise they'd be read again for each value.
  offset = at - @start
  for index, value in values {
    // The values so far have been recorded, and the other positions are as they were.
    invariant @has_recorded(old self, block, index, cells)

    entry = Entry { key, value, weight: weights.at(index) }
    @record(at + index, cells[offset + index], entry, writers)
  }
}

// Takes note of a value that's about to be added to `cell`.
fn Keys.record(
  edit self,
  position: Int,
  cell: Cell<T>,
  take entry: Entry<T>,
  writers: ProofOnly<Writers>,
) {
  proved require position >= @start and @agrees_with(writers)
  proved require if entry.key is some(key) {
    @holds_nothing_from(key, position) and entry.is_removable(writers)
  }

  claim @agrees_with(writers)
  claim Place { cell, history: (old self).history(position) }.is_noted_in(@history(position), entry)
  claim @has_same_others(old self, position) and @start == old @start

  if entry.key is some(key) {
    @holdings.push_back(key, position)
    @histories.get_or_insert_by(position, () => History.new(cell)).add(entry)
  } else if edit @histories.get(position) is some(history) {
    history.add(entry)
  }
}

// Removes the key's furthest value, if that's at `from` or after. Returns its position, and what
// remains there.
pub fn Keys.remove_last(
  edit self,
  key: WriterKey,
  from: Int,
  writers: Writers,
  combine: pure fn(T, T) -> T,
) -> (Int, Cell<T>)? {
  proved require @agrees_with(writers) and writers.promise_of(key.writer) is not none
  claim @start == old @start and @agrees_with(writers)
  claim match result {
    some((position, cell)) => position >= from
      and (old self).history(position) is some(before)
      and before.holds(key)
      and Place { cell, history: @history(position) }.is_left_of(before, key, writers, combine)
      and (cell.count > 0 or @history(position) is none)
      and @has_same_others(old self, position)
      and @holds_nothing_from(key, position)
    none => identical(self, old self) and @holds_nothing_from(key, from)
  }

  position = try @holdings.pop_back(key, from)
  prove (old self).holds(key, position)

  edit history = @histories[position]
  history.remove(key, writers, combine)
  cell = history.combined(combine)
  if history.entries.is_empty() { @histories.swap_remove(position) }
  prove @has_same_others(old self, position)
  prove every other: WriterKey {
    if (old self).knows(other.writer) {
      @holds(other, position) == (other != key and (old self).holds(other, position))
    }
  }

  (position, cell)
}

// Forgets the keys of a writer that has closed, and returns the furthest position that they held.
// `earlier` is what the writers were just before.
pub fn Keys.close(
  edit self,
  writer: Writer,
  writers: Writers,
  earlier: ProofOnly<Writers>,
) -> Int? {
  proved require @agrees_with(earlier) and writers.has_just_closed(writer, earlier)
  claim @start == old @start and @agrees_with(writers)
  claim every position: Int {
    is_closed_from(@history(position), (old self).history(position), writers)
  }

  claim if result is some(furthest) {
    any number: Int { (old self).holds(WriterKey { writer, number }, furthest) }
  }

  claim every key: WriterKey {
    every position: Int {
      if key.writer == writer and (old self).holds(key, position) {
        result is some(furthest) and position <= furthest
      }
    }
  }

  held = @holdings.remove_writer(writer)
  for index, position in held {
    invariant every at: Int {
      is_closed_from(@history(at), (old self).history(at), writers)
    }

    invariant every at, history in @histories {
      history.leads_with_final(writers)
        and (if history.is_worth_settling() { @unsettled.has(at) })
        and (held[index..].has(at)
          or history.leading_final < history.entries.size
            and not history.entries[history.leading_final].is_final(writers))
    }

    edit history = @histories.get(position) else continue
    history.count_leading_final(writers)
    if history.leading_final == history.entries.size {
      @histories.swap_remove(position)
    } else if history.is_worth_settling() {
      @unsettled.push(position)
    }
  }

  held.max()
}

// Settles the positions that closes have left worth settling. Only a write takes more memory, so
// each one does this first, wherever its block is.
pub fn Keys.settle(edit self, writers: ProofOnly<Writers>, combine: pure fn(T, T) -> T) {
  proved require @agrees_with(writers)
  claim @start == old @start and @agrees_with(writers)
  claim every position: Int {
    is_settled_from(@history(position), (old self).history(position), writers, combine)
  }

  claim identical(@holdings, old @holdings)
  claim every position: Int {
    if @history(position) is some(history) { not history.is_worth_settling() }
  }

  unsettled = @unsettled.take()
  for index, position in unsettled {
    invariant every at: Int {
      is_settled_from(@history(at), (old self).history(at), writers, combine)
    }

    invariant every at, history in @histories {
      (if history.is_worth_settling() { unsettled[index..].has(at) })
        and every key: WriterKey { history.count_of(key) <= 1 }
    }

    if edit @histories.get(position) is some(history) { history.settle(combine) }
  }
}

// Forgets the positions that are being released.
pub fn Keys.forget_before(edit self, end: Int) {
  require end >= @start
  claim if end == old @start { identical(self, old self) }
  claim @knows_only_needed_of(old self)
  claim @start == end and every position in end..=Int.max_value() {
    identical(@history(position), (old self).history(position))
  }

  while @start < end and not @histories.is_empty() {
    decreases end - @start

    @forget_first()
  }

  @start = end
}

fn Keys.forget_first(edit self) {
  require @start < Int.max_value()
  claim @knows_only_needed_of(old self)
  claim @start == old @start + 1 and @has_same_others(old self, old @start)

  position = @start
  @start += 1
  history = @histories.swap_remove(position) else return
  for index, entry in history.entries {
    invariant @holdings.knows_no_more_than(old @holdings)
    invariant every key: WriterKey {
      is_done = history.entries[..index].count(done => done.key == key) > 0
      every at: Int {
        @holdings.holds(key, at)
          == ((old @holdings).holds(key, at) and not (is_done and at == position))
      }
    }

    if entry.key is some(key) { @holdings.pop_front(key, proof_only(position)) }
  }
}

// The claims are written in terms of these definitions, which are never compiled.

pub spec fn Keys.history(self, position: Int) -> History<T>? { @histories.get(position) }

spec fn Keys.holds(self, key: WriterKey, position: Int) -> Bool {
  @history(position) is some(history) and history.holds(key)
}

pub spec fn Keys.holds_nothing_from(self, key: WriterKey, from: Int) -> Bool {
  every position: Int {
    if position >= from { not @holds(key, position) }
  }
}

// Whether it has taken note of the block's first `count` values, and all else is as it was before.
spec fn Keys.has_recorded(
  self,
  before: Keys<T>,
  block: Block<T>,
  count: Int,
  cells: Deque<Cell<T>>,
) -> Bool {
  every position: Int {
    earlier = Place {
      cell: cell_at(cells, position - before.start),
      history: before.history(position),
    }

    if position < block.at + count and block.entry_at(position) is some(entry) {
      earlier.is_noted_in(@history(position), entry)
    } else {
      identical(@history(position), earlier.history)
    }
  }
}

// Whether every position but this one is as it was before.
spec fn Keys.has_same_others(self, before: Keys<T>, position: Int) -> Bool {
  every other: Int {
    other == position or identical(@history(other), before.history(other))
  }
}

spec fn Keys.knows(self, writer: Writer) -> Bool { @holdings.knows(writer) }

// Whether it knows no new writer, and has only forgotten those whose keys hold nothing.
spec fn Keys.knows_only_needed_of(self, before: Keys<T>) -> Bool {
  @holdings.knows_no_more_than(before.holdings) and every key: WriterKey {
    every position: Int {
      if @holds(key, position) and before.knows(key.writer) { @knows(key.writer) }
    }
  }
}

// Whether it has taken note of every writer that has closed, and of no other.
pub spec fn Keys.agrees_with(self, writers: Writers) -> Bool {
  opaque
  (every writer: Writer {
    if @knows(writer) { writers.promise_of(writer) is not none }
  })
    and (every key: WriterKey {
      every position: Int {
        if @holds(key, position) { @knows(key.writer) or writers.has_retired(key.writer) }
      }
    })
    and every position: Int {
      if @history(position) is some(history) { history.agrees_with(writers) }
    }
}
