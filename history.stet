// Remembers what was written at one position, so that a keyed value can be taken out again. A
// combiner can't be undone, so the values that remain are combined afresh.

import ./cells { Cell }
import ./writers { Writer }

// Keys belong to their writer, so two writers' equal numbers are different keys.
pub data WriterKey { writer: Writer, number: Int }

// One value of a block.
pub data Entry<T: Owned + Copy> { key: WriterKey?, value: T, weight: F64 }

pub type History<T: Owned + Copy> {
  // The values that arrived before any keyed one. None can be removed, so they're kept combined.
  pub readonly settled: Cell<T>,
  // The rest, in order of arrival. Even those with no key have to be kept apart, since the combiner
  // may not be associative.
  pub readonly entries: List<Entry<T>>,
}

pub fn History.new(take settled: Cell<T>) -> History<T> { History { settled, entries: [] } }

pub fn History.add(edit self, take entry: Entry<T>) { @entries.push(entry) }

// Removes the key's value. It leaves no entries unless another key has one.
pub fn History.remove(edit self, key: WriterKey, combine: pure fn(T, T) -> T) {
  @entries.retain(entry => entry.key != key)
  unkeyed = @entries.find_where(entry => entry.key is not none) else @entries.size
  add_all(edit @settled, @entries[..unkeyed], combine)
  @entries.remove_range(0, unkeyed)
}

// Combines all that the position has, in order of arrival.
pub fn History.combined(self, combine: pure fn(T, T) -> T) -> Cell<T> {
  var cell = copy @settled
  add_all(edit cell, @entries, combine)
  cell
}

fn add_all<T: Owned + Copy>(edit cell: Cell<T>, entries: [Entry<T>], combine: pure fn(T, T) -> T) {
  for entry in entries { cell.add(entry.value, entry.weight, combine) }
}
