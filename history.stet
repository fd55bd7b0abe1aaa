// Remembers what was written at one position, so that a keyed value can be taken out again. A
// combiner can't be undone, so the values that remain are combined afresh.

import ./cells { Cell }
import ./room { Room }
import ./total { Total }
import ./writers { Writer }

// Keys belong to their writer, so two writers' equal numbers are different keys.
pub data WriterKey { writer: Writer, number: Int }

// One value of a block.
pub data Entry<T: Owned + Copy> { key: WriterKey?, value: T, weight: F64 }

pub type History<T: Owned + Copy> {
  // The values that arrived before any keyed one. None can be removed, so they're kept combined.
  pub readonly settled: Cell<T>,
  // The rest, in order of arrival. Even those with no key have to be kept apart, since the combiner
  // may not be associative.
  pub readonly entries: List<Entry<T>>,
  room: Room,
}

pub fn History.new(take settled: Cell<T>) -> History<T> {
  History { settled, entries: [], room: Room.new() }
}

pub fn History.add(edit self, take entry: Entry<T>) {
  claim identical(@settled, old @settled) and identical(@entries, old @entries + [entry])
  claim every key: WriterKey {
    @count_of(key) == (old self).count_of(key) + Int(entry.key == key)
  }

  @entries.push(entry)
}

// Removes the key's value. It leaves no entries unless another key has one.
pub fn History.remove(edit self, key: WriterKey, combine: pure fn(T, T) -> T) {
  claim every other: WriterKey {
    @count_of(other) == if other == key { 0 } else { (old self).count_of(other) }
  }

  claim is_split(without(old @entries, key), old @settled, @settled, @entries, combine)

  before = @entries.size
  @entries.retain(entry => entry.key != key)
  unkeyed = @entries.find_where(entry => entry.key is not none) else @entries.size
  add_all(edit @settled, @entries[..unkeyed], combine)
  @entries.remove_range(0, unkeyed)
  if @room.should_shrink(before, @entries.size) { @entries.shrink_to_fit() }
}

// Combines all that the position has, in order of arrival.
pub fn History.combined(self, combine: pure fn(T, T) -> T) -> Cell<T> {
  claim follows(result, @settled, @entries, combine)

  var cell = copy @settled
  add_all(edit cell, @entries, combine)
  cell
}

fn add_all<T: Owned + Copy>(edit cell: Cell<T>, entries: [Entry<T>], combine: pure fn(T, T) -> T) {
  claim follows(cell, old cell, entries, combine)

  for entry in entries { cell.add(entry.value, entry.weight, combine) }
}

// The claims are written in terms of these definitions, which are never compiled.

pub spec fn History.count_of(self, key: WriterKey) -> Int {
  @entries.count(entry => entry.key == key)
}

pub spec fn History.has(self, key: WriterKey) -> Bool { @count_of(key) > 0 }

pub spec fn without<T: Owned + Copy>(entries: [Entry<T>], key: WriterKey) -> [Entry<T>] {
  entries.filter(entry => entry.key != key)
}

// Whether `cell` is `start` with exactly these entries added, in order.
pub spec fn follows<T: Owned + Copy>(
  cell: Cell<T>,
  start: Cell<T>,
  entries: [Entry<T>],
  combine: fn(T, T) -> T,
) -> Bool {
  identical(cell.value, value_after(start.value, entries, combine))
    and identical(cell.weight, total_after(start.weight, entries))
    and cell.count == start.count + entries.size
}

spec fn value_after<T: Owned + Copy>(start: T?, entries: [Entry<T>], combine: fn(T, T) -> T) -> T? {
  last = entries.last() else return start
  earlier = value_after(start, entries[..entries.size - 1], combine) else return last.value
  try_combine(earlier, last.value, combine)
}

// To a proof, this is none if the combiner panics, which a recursive definition has to allow for.
fn try_combine<T: Owned + Copy>(earlier: T, new: T, combine: pure fn(T, T) -> T) -> T? {
  combine(earlier, new)
}

spec fn total_after<T: Owned + Copy>(start: Total, entries: [Entry<T>]) -> Total {
  last = entries.last() else return start
  total_after(start, entries[..entries.size - 1]).plus(last.weight)
}

// Whether `all` ends with `rest`, and those before have no key and turn `start` into `settled`.
pub spec fn is_split<T: Owned + Copy>(
  all: [Entry<T>],
  start: Cell<T>,
  settled: Cell<T>,
  rest: [Entry<T>],
  combine: fn(T, T) -> T,
) -> Bool {
  split = all.size - rest.size
  split >= 0
    and identical(all[split..], rest)
    and (every entry in all[..split] { entry.key is none })
    and follows(settled, start, all[..split], combine)
}
