// Keeps track of what each key holds. It only has the unreleased positions where an open writer's
// key holds a value, and the keys that hold one.

import ./cells { Cell }
import ./history { Entry, History, WriterKey }
import ./holdings { Holdings }
import ./places { Place }
import ./writers { Writer, Writers }

pub type Keys<T: Owned + Copy> {
  // The positions before this one have been released.
  pub readonly start: Int,
  histories: Map<Int, History<T>>,
  holdings: Holdings,
  // The positions that closes have left worth settling, for the next write to settle.
  unsettled: List<Int>,
}
  claim every position, history in @histories {
    position >= @start
      and history.entries.size > 0
      and every key: WriterKey { history.count_of(key) <= 1 }
  }
  claim every key: WriterKey {
    every position: Int {
      @held_by(key).has(position) == (@holds(key, position) and @holdings.knows(key.writer))
    }
  }

pub fn Keys.new(start: Int) -> Keys<T> {
  claim result.start == start and every position: Int { result.history(position) is none }

  Keys { start, histories: Map(), holdings: Holdings.new(), unsettled: [] }
}

// Whether all that the key holds is before this position.
pub fn Keys.ends_before(self, key: WriterKey, position: Int) -> Bool {
  claim result == @holds_nothing_from(key, position)

  last = @holdings.last(key) else return true
  last < position
}

// Takes note of a value that's about to be added to `cell`.
pub fn Keys.record(edit self, position: Int, cell: Cell<T>, take entry: Entry<T>) {
  require position >= @start and if entry.key is some(key) { @ends_before(key, position) }
  claim Place { cell, history: (old self).history(position) }.is_noted_in(@history(position), entry)
  claim @has_same_others(old self, position) and @start == old @start

  if entry.key is some(key) {
    @holdings.push_back(key, position)
    @histories.get_or_insert_by(position, () => History.new(cell)).add(entry)
  } else if edit @histories.get(position) is some(history) {
    history.add(entry)
  }
}

// Removes the key's furthest value, if that's at `from` or after. Returns its position, and what
// remains there.
pub fn Keys.remove_last(
  edit self,
  key: WriterKey,
  from: Int,
  writers: Writers,
  combine: pure fn(T, T) -> T,
) -> (Int, Cell<T>)? {
  claim @start == old @start
  claim match result {
    some((position, cell)) => position >= from
      and (old self).history(position) is some(before)
      and before.has(key)
      and Place { cell, history: @history(position) }.is_left_of(before, key, writers, combine)
      and (cell.count > 0 or @history(position) is none)
      and @has_same_others(old self, position)
      and @holds_nothing_from(key, position)
    none => identical(self, old self) and @holds_nothing_from(key, from)
  }

  position = try @holdings.pop_back(key, from)
  prove every other: WriterKey {
    if other != key { @held_by(other) == (old self).held_by(other) }
  }

  prove every other: Int {
    @held_by(key).has(other) == (other != position and (old self).held_by(key).has(other))
  }

  prove every other in @held_by(key) { other < position }
  prove (old self).holds(key, position)

  edit history = @histories[position]
  history.remove(key, writers, combine)
  cell = history.combined(combine)
  if history.entries.is_empty() { @histories.swap_remove(position) }
  prove @has_same_others(old self, position)
  prove every other: WriterKey {
    @holds(other, position) == (other != key and (old self).holds(other, position))
  }

  (position, cell)
}

// Forgets the keys of a writer that has closed, and returns the furthest position that they held.
pub fn Keys.close(edit self, writer: Writer, writers: Writers) -> Int? {
  held = @holdings.remove_writer(writer)
  for position in held {
    edit history = @histories.get(position) else continue
    history.count_leading_final(writers)
    if history.leading_final == history.entries.size {
      @histories.swap_remove(position)
    } else if history.is_worth_settling() {
      @unsettled.push(position)
    }
  }

  held.max()
}

// Drops the entries that closes had to leave. Only a write takes more memory, so each one does this
// first, wherever its block is.
pub fn Keys.settle(edit self, combine: pure fn(T, T) -> T) {
  for position in @unsettled.take() {
    if edit @histories.get(position) is some(history) { history.settle(combine) }
  }
}

// Forgets the positions that are being released.
pub fn Keys.forget_before(edit self, end: Int) {
  require end >= @start
  claim @start == end and every position in end..=Int.max_value() {
    identical(@history(position), (old self).history(position))
  }

  while @start < end and not @histories.is_empty() {
    decreases end - @start

    @forget_first()
  }

  @start = end
}

fn Keys.forget_first(edit self) {
  require @start < Int.max_value()
  claim @start == old @start + 1 and @has_same_others(old self, old @start)

  position = @start
  @start += 1
  history = @histories.swap_remove(position) else return
  for index, entry in history.entries {
    invariant every key: WriterKey {
      before = (old self).held_by(key)
      is_done = history.entries[..index].count(done => done.key == key) > 0
      if is_done {
        before.size > 0 and before[0] == position and @held_by(key) == before[1..]
      } else {
        @held_by(key) == before
      }
    }

    if entry.key is some(key) { @holdings.pop_front(key) }
  }
}

// The claims are written in terms of these definitions, which are never compiled.

pub spec fn Keys.history(self, position: Int) -> History<T>? { @histories.get(position) }

pub spec fn Keys.holds(self, key: WriterKey, position: Int) -> Bool {
  @history(position) is some(history) and history.has(key)
}

pub spec fn Keys.holds_nothing_from(self, key: WriterKey, from: Int) -> Bool {
  every position: Int {
    if position >= from { not @holds(key, position) }
  }
}

// Whether every position but this one is as it was before.
pub spec fn Keys.has_same_others(self, before: Keys<T>, position: Int) -> Bool {
  every other: Int {
    other == position or identical(@history(other), before.history(other))
  }
}

spec fn Keys.held_by(self, key: WriterKey) -> [Int] { @holdings.held_by(key) }
