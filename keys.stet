// Keeps track of what each key holds. It only has the unreleased positions that hold a keyed value,
// and the keys that hold one.

import hint
import ./cells { Cell }
import ./history { Entry, History, WriterKey }

pub type Keys<T: Owned + Copy> {
  histories: Map<Int, History<T>>,
  // Where each key holds a value, in ascending order. A removal takes positions off the back, and
  // a release takes them off the front.
  positions: Map<WriterKey, Deque<Int>>,
}

pub fn Keys.new() -> Keys<T> { Keys { histories: Map(), positions: Map() } }

// Takes note of a value that's about to be added to `cell`. If it has a key, that must hold nothing
// at this position or after.
pub fn Keys.record(edit self, position: Int, cell: Cell<T>, take entry: Entry<T>) {
  if entry.key is some(key) {
    @positions.get_or_insert(key, Deque()).push_back(position)
    if not @histories.has(position) { @histories[position] = History.new(cell) }
  }

  if edit @histories.get(position) is some(history) { history.add(entry) }
}

// Removes the key's furthest value, if that's at `from` or after. Returns its position, and what
// remains there.
pub fn Keys.remove_last(
  edit self,
  key: WriterKey,
  from: Int,
  combine: pure fn(T, T) -> T,
) -> (Int, Cell<T>)? {
  edit held = try @positions.get(key)
  position = held[held.size - 1]
  if position < from { return none }
  held.pop_back()
  if held.is_empty() { @positions.swap_remove(key) }

  edit history = @histories[position]
  history.remove(key, combine)
  cell = history.combined(combine)
  if history.entries.is_empty() { @histories.swap_remove(position) }
  (position, cell)
}

// Forgets the positions that are being released. Those before them must have been forgotten.
pub fn Keys.forget_range(edit self, start: Int, end: Int) {
  hint.no_inline()
  for position in start..end { @forget(position) }
}

fn Keys.forget(edit self, position: Int) {
  history = @histories.swap_remove(position) else return
  for entry in history.entries {
    key = entry.key else continue
    edit held = @positions[key]
    held.pop_front()
    if held.is_empty() { @positions.swap_remove(key) }
  }
}
