// Stores what has been written at the positions that haven't been released. Start here to learn how
// the package works inside.
//
// How the types fit together:
//   Buffer             Accepts or refuses each call, and knows where the stream ends.
//     Writers          The open writers, and their promises.
//     Store            What the accepted blocks have left. It's never given a refused call.
//       Cell           One position's combined value, total weight and count.
//       Keys           What it takes to remove a keyed value. It's only made once a key is used.
//         History      One position's values, kept apart as entries so that its cell can be worked
//                      out again without one. Only a position with a removable value has a history.
//         Holdings     The index the other way, from a writer's key to where it holds values.
//           Positions  The part of that index for one key.
// A Place is one position's cell and history together, and only exists in claims.
//
// The words for a writer:
//   open       It may still write, withdraw and promise on this buffer.
//   closed     It isn't open. To a user, that includes another buffer's writers.
//   retired    It isn't open, and this buffer has used up its id, so it never can be. Closing a
//              writer retires it. Claims need this word, since a handle that isn't open may yet be
//              given out.
//
// The words for a value:
//   removable  An open writer's key *holds* it.
//   final      Nobody can remove it, since it has no key or its writer has retired.
//   settled    It's final, and has been combined with all those before it, so it's no longer an
//              entry. A final value stays an entry while a removable one is before it, since the
//              combiner may not be associative.
//
// A close makes values final, but has no combiner to settle them with. It drops each history that's
// now all final, since the cell has all that's needed. Where another history starts with final
// entries, the next removal there settles them. If they're at least half of its entries, so does
// the next write, wherever its block is.
//
// A position's *log* is the list of the values that were written there and not removed, in order of
// arrival. It isn't stored. The claims say that a place *stands for* its log, and that a write or a
// withdrawal is an *edit* of it.

import ./blocks { Block }
import ./cells { Cell, cell_at }
import ./history { History, WriterKey }
import ./keys { Keys }
import ./places {
  Place, adding_is_an_edit, key_at, others_stay_removable, removing_is_an_edit, settling_is_an_edit,
}
import ./writers { Writer, Writers }

pub type Store<T: Owned + Copy> {
  // The positions before this one have been released.
  pub readonly start: Int,
  // The first is for `start`. They only reach as far as something has been written, and stay when
  // it's removed, so that writing there again needn't make them again.
  pub readonly cells: Deque<Cell<T>>,
  // This is none until a key is used, so that other programs' buffers stay small and quick to make.
  keys: Box<Keys<T>>?,
}
  claim @start + @cells.size <= Int.max_value()
  claim if @keys is some(known) { known.start == @start }

  // Nothing is remembered of a position that's released, or that has no value left.
  claim every position: Int {
    if history_in(@keys, position) is not none { cell_at(@cells, position - @start).count > 0 }
  }

pub fn Store.new(start: Int) -> Store<T> { Store { start, cells: Deque(), keys: none } }

// Returns a copy of what the position has.
pub fn Store.peek(self, position: Int) -> Cell<T> {
  require position >= @start

  if position < @start + @cells.size { @cells[position - @start] } else { Cell.hole() }
}

// Settles what closes have left, now that there's a combiner.
pub inline fn Store.settle(edit self, writers: ProofOnly<Writers>, combine: pure fn(T, T) -> T) {
  proved require @agrees_with(writers)
  claim identical(self, Store { ..old self, keys: @keys }) and @agrees_with(writers)
  claim @has_same_keyed_values(old self, writers)
  claim every position: Int {
    @place(position).is_settled_from((old self).place(position), writers, combine)
      and @place(position).is_mostly_needed()
  }

  claim every position: Int {
    @place(position).is_edit_of((old self).place(position), none, none, writers, combine)
  } by {
    settling_is_an_edit((old self).place(position), @place(position), writers, combine)
  }

  if edit @keys is some(known) { known.settle(writers, combine) }
}

// Adds a block, whose key holds nothing from the block's position on.
pub inline fn Store.add(
  edit self,
  block: Block<T>,
  writers: ProofOnly<Writers>,
  combine: pure fn(T, T) -> T,
) {
  require @start <= block.at
  proved require block.at + block.values.size <= Int.max_value() and @agrees_with(writers)
  proved require if block.key is some(key) {
    @holds_nothing_from(key, block.at) and writers.promise_of(key.writer) is not none
  }

  claim @start == old @start and @agrees_with(writers)
  claim @cells.size == max(old @cells.size, block.at - @start + block.values.size)
  claim if block.key is none { @has_same_keyed_values(old self, writers) }
  claim every position: Int {
    before = (old self).place(position)
    match block.entry_at(position) {
      some(entry) => @place(position).has_added(before, entry, combine)
      none => identical(@place(position), before)
    }
  }

  claim every position: Int {
    @place(position)
      .is_edit_of((old self).place(position), none, block.entry_at(position), writers, combine)
  } by {
    adding_is_an_edit(
      (old self).place(position),
      @place(position),
      block.entry_at(position),
      writers,
      combine,
    )
  }

  offset = block.at - @start
  while @cells.size < offset + block.values.size {
    invariant old @cells.size <= @cells.size <= max(old @cells.size, offset + block.values.size)

    @cells.push_back(Cell.hole())
  }

  if block.key is not none and @keys is none { @keys = Box.of(Keys.new(@start)) }
  if edit @keys is some(known) { known.record_block(block, @cells, writers) }

  spec grown = @cells.size
  for index, value in block.values {
    invariant every slot in 0..grown {
      if offset <= slot < offset + index {
        @cells[slot].has_added(
          cell_at(old @cells, slot),
          block.values[slot - offset],
          block.weights.of(slot - offset),
          combine,
        )
      } else {
        identical(@cells[slot], cell_at(old @cells, slot))
      }
    }

    @cells[offset + index].add(value, block.weights.at(index), combine)
  }
}

// Removes all that the key holds at `from` and after, and returns how many values went.
pub fn Store.remove(
  edit self,
  key: WriterKey,
  from: Int,
  writers: Writers,
  combine: pure fn(T, T) -> T,
) -> Size {
  proved require @agrees_with(writers) and writers.promise_of(key.writer) is not none
  claim @start == old @start and @cells.size == old @cells.size and @agrees_with(writers)
  claim @holds_nothing_from(key, from) and result == (old self).count_held(key, from)
  claim every position: Int {
    if position >= from {
      @place(position).has_removed((old self).place(position), key, writers, combine)
    } else {
      identical(@place(position), (old self).place(position))
    }
  }

  claim every position: Int {
    if (old self).place(position).is_mostly_needed() { @place(position).is_mostly_needed() }
  }

  claim every position: Int {
    @place(position)
      .is_edit_of((old self).place(position), key_at(position, from, key), none, writers, combine)
  } by {
    removing_is_an_edit(
      (old self).place(position),
      @place(position),
      key_at(position, from, key),
      writers,
      combine,
    )
  }

  edit keys = @keys else return 0
  var removed: Size = 0
  spec var done = max(from, (old self).stored_before())
  while keys.remove_last(key, from, writers, combine) is some((position, remains)) {
    invariant @cells.size == (old @cells).size
      and from <= done <= max(from, (old self).stored_before())
      and @start <= done
      and removed <= @cells.size
    invariant keys.holds_nothing_from(key, done) and removed == (old self).count_held(key, done)
    invariant every other: Int {
      now = Place { cell: cell_at(@cells, other - @start), history: keys.history(other) }
      (now.history is none or now.cell.count > 0)
        and if other >= done {
          now.has_removed((old self).place(other), key, writers, combine)
        } else {
          identical(now, (old self).place(other))
        }
    }

    decreases @cells.size - removed

    proof counts_one_more(old self, key, position, done)
    @cells[position - @start] = remains
    removed += 1
    spec done = position
  }

  proof counts_no_more(old self, key, from, done)
  removed
}

// Forgets the keys of a writer that has closed, and returns the furthest position that they held.
// `earlier` is what the writers were just before.
pub inline fn Store.close(
  edit self,
  writer: Writer,
  writers: Writers,
  earlier: ProofOnly<Writers>,
) -> Int? {
  proved require @agrees_with(earlier) and writers.has_just_closed(writer, earlier)
  claim identical(self, Store { ..old self, keys: @keys }) and @agrees_with(writers)
  claim every position: Int {
    @place(position).is_closed_from((old self).place(position), writers)
  }

  claim if result is some(furthest) { (old self).place(furthest).has_any_key_of(writer) }
  claim every position: Int {
    if (old self).place(position).has_any_key_of(writer) {
      result is some(furthest) and position <= furthest
    }
  }

  claim every position: Int {
    if (old self).place(position).is_all_removable(earlier)
        and not (old self).place(position).has_any_key_of(writer) {
      @place(position).is_all_removable(writers)
    }
  } by {
    others_stay_removable((old self).place(position), @place(position), writer, earlier, writers)
  }

  edit keys = try @keys
  keys.close(writer, writers, earlier)
}

// Takes out the positions before `end`, and returns the cells that they had, from `start` on.
pub inline fn Store.take_before(edit self, end: Int) -> Deque<Cell<T>> {
  require @start <= end

  stored = min(end, @start + @cells.size) - @start
  var taken = Deque<Cell<T>>()
  taken.reserve(stored)
  spec before = @cells
  for moved in 0..stored {
    invariant taken.size == moved and @cells.size == before.size - moved
    invariant every index in 0..moved { identical(taken[index], before[index]) }
    invariant every index in 0..@cells.size { identical(@cells[index], before[moved + index]) }

    taken.push_back(@cells.pop_front() else panic("the cells were counted"))
  }

  @start = end
  if edit @keys is some(known) { known.forget_before(end) }
  taken
}

// The claims are written in terms of these definitions, which are never compiled.

pub spec fn Store.place(self, position: Int) -> Place<T> {
  Place { cell: cell_at(@cells, position - @start), history: history_in(@keys, position) }
}

spec fn history_in<T: Owned + Copy>(keys: Box<Keys<T>>?, position: Int) -> History<T>? {
  if keys is some(known) { known.history(position) } else { none }
}

pub spec fn Store.agrees_with(self, writers: Writers) -> Bool {
  if @keys is some(known) { known.agrees_with(writers) }
}

spec fn Store.holds_nothing_from(self, key: WriterKey, from: Int) -> Bool {
  if @keys is some(known) { known.holds_nothing_from(key, from) }
}

// Whether each open writer's keys hold values at the same positions as before.
pub spec fn Store.has_same_keyed_values(self, before: Store<T>, writers: Writers) -> Bool {
  every key: WriterKey {
    every position: Int {
      if writers.promise_of(key.writer) is not none {
        @place(position).holds(key) == before.place(position).holds(key)
      }
    }
  }
}

// From this position on there are no cells, and so by the type's claim no keyed values.
spec fn Store.stored_before(self) -> Int { @start + @cells.size }

// How many values the key holds at `from` and after.
pub spec fn Store.count_held(self, key: WriterKey, from: Int) -> Int {
  range_list(from, @stored_before()).count(position => @place(position).holds(key))
}

proof fn counts_one_more<T: Owned + Copy>(store: Store<T>, key: WriterKey, held: Int, next: Int) {
  require held < next <= store.stored_before() and store.place(held).holds(key)
  require every position in held + 1..next { not store.place(position).holds(key) }
  claim store.count_held(key, held) == 1 + store.count_held(key, next)

  decreases next - held

  if next > held + 1 { counts_one_more(store, key, held, next - 1) }
}

proof fn counts_no_more<T: Owned + Copy>(store: Store<T>, key: WriterKey, from: Int, next: Int) {
  require from <= next <= max(from, store.stored_before())
  require every position in from..next { not store.place(position).holds(key) }
  claim store.count_held(key, from) == store.count_held(key, next)

  decreases next - from

  if next > from { counts_no_more(store, key, from, next - 1) }
}
