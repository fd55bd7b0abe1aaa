// Says what writing and removing do to one position, for the claims of the other modules. Nothing
// here is compiled.

import ./cells { Cell }
import ./history {
  Entry, History, WriterKey, follows, is_closed_from, is_settled_from, is_split, without,
}
import ./writers { Writer, Writers }

// All that a buffer has for one position.
pub spec data Place<T: Owned + Copy> { cell: Cell<T>, history: History<T>? }

spec fn Place.entries(self) -> [Entry<T>] {
  if @history is some(known) { known.entries } else { [] }
}

spec fn Place.settled(self) -> Cell<T> {
  if @history is some(known) { known.settled } else { @cell }
}

spec fn Place.leading_final(self) -> Int { @history?.leading_final else 0 }

// Whether at most half of its entries are waiting to be settled.
pub spec fn Place.is_mostly_needed(self) -> Bool { 2 * @leading_final() <= @entries().size }

pub spec fn Place.holds(self, key: WriterKey) -> Bool {
  @history is some(known) and known.holds(key)
}

pub spec fn Place.has_any_key_of(self, writer: Writer) -> Bool {
  any number: Int { @holds(WriterKey { writer, number }) }
}

// Whether each of its values is under an open writer's key.
pub spec fn Place.is_all_removable(self, writers: Writers) -> Bool {
  @settled().count == 0 and every entry in @entries() { entry.is_removable(writers) }
}

// Whether the position is as if just these values had been written there, in this order. Its cell
// is what they combine to, and those that could still be removed are kept apart.
pub spec fn Place.stands_for(
  self,
  log: [Entry<T>],
  writers: Writers,
  combine: fn(T, T) -> T,
) -> Bool {
  opaque
  follows(@cell, Cell.hole(), log, combine)
    and is_split(log, Cell.hole(), @settled(), @entries(), writers, combine)
}

// Whether this is as if the earlier place's value under `removed` had never been written, and then
// `added` had been.
pub spec fn Place.is_edit_of(
  self,
  before: Place<T>,
  removed: WriterKey?,
  added: Entry<T>?,
  writers: Writers,
  combine: fn(T, T) -> T,
) -> Bool {
  opaque
  every log: List<Entry<T>> {
    if before.stands_for(log, writers, combine) {
      @stands_for(edited(log, removed, added), writers, combine)
    }
  }
}

// The key that loses its value at this position, when it's removed from `from` on.
pub spec fn key_at(position: Int, from: Int, key: WriterKey?) -> WriterKey? {
  if position >= from { key } else { none }
}

// Whether a cell has gained exactly this entry's value and weight, or is unchanged if there's none.
pub spec fn is_step<T: Owned + Copy>(
  before: Cell<T>,
  after: Cell<T>,
  added: Entry<T>?,
  combine: fn(T, T) -> T,
) -> Bool {
  match added {
    some(entry) => after.has_added(before, entry.value, entry.weight, combine)
    none => identical(after, before)
  }
}

// The log without the value under `removed`, and then with `added`.
pub spec fn edited<T: Owned + Copy>(
  log: [Entry<T>],
  removed: WriterKey?,
  added: Entry<T>?,
) -> [Entry<T>] {
  kept = if removed is some(key) { without(log, key) } else { log }
  if added is some(entry) { kept + [entry] } else { kept }
}

// Whether `history` is this place's, once it has taken note of the entry.
pub spec fn Place.is_noted_in(self, history: History<T>?, entry: Entry<T>) -> Bool {
  (history is none) == (@history is none and entry.key is none)
    and if history is some(known) {
      identical(known.settled, @settled())
        and identical(known.entries, @entries() + [entry])
        and known.leading_final == @leading_final()
    }
}

// Whether this is what's left of a history without the key's value.
pub spec fn Place.is_left_of(
  self,
  before: History<T>,
  key: WriterKey,
  writers: Writers,
  combine: fn(T, T) -> T,
) -> Bool {
  opaque
  is_split(without(before.entries, key), before.settled, @settled(), @entries(), writers, combine)
    and follows(@cell, @settled(), @entries(), combine)
    and @leading_final() == 0
}

// Settling and closing only change a place's history.
pub spec fn Place.is_settled_from(
  self,
  before: Place<T>,
  writers: Writers,
  combine: fn(T, T) -> T,
) -> Bool {
  // Only final values are settled, so where there are none, it makes none.
  claim if result and before.is_all_removable(writers) { @is_all_removable(writers) }

  identical(@cell, before.cell) and is_settled_from(@history, before.history, writers, combine)
}

pub spec fn Place.is_closed_from(self, before: Place<T>, writers: Writers) -> Bool {
  identical(@cell, before.cell) and is_closed_from(@history, before.history, writers)
}

// Whether this is the earlier place with exactly one more entry.
pub spec fn Place.has_added(
  self,
  before: Place<T>,
  entry: Entry<T>,
  combine: fn(T, T) -> T,
) -> Bool {
  @cell.has_added(before.cell, entry.value, entry.weight, combine)
    and before.is_noted_in(@history, entry)
}

// Whether this is the earlier place without the key's value, if it had one.
pub spec fn Place.has_removed(
  self,
  before: Place<T>,
  key: WriterKey,
  writers: Writers,
  combine: fn(T, T) -> T,
) -> Bool {
  claim if result and before.is_all_removable(writers) { @is_all_removable(writers) } by {
    kept = without(before.entries(), key)
    prove every entry in kept { entry.is_removable(writers) }
  }

  if before.history is some(known) and known.holds(key) {
    @is_left_of(known, key, writers, combine)
  } else {
    identical(self, before)
  }
}

// The rest are lemmas. The first three say that each of a write's steps is an edit.

pub proof fn settling_is_an_edit<T: Owned + Copy>(
  before: Place<T>,
  after: Place<T>,
  writers: Writers,
  combine: fn(T, T) -> T,
) {
  require after.is_settled_from(before, writers, combine)
  claim after.is_edit_of(before, none, none, writers, combine)

  prove every log: List<Entry<T>> {
    if before.stands_for(log, writers, combine) { after.stands_for(log, writers, combine) }
  } by {
    if before.stands_for(log, writers, combine) {
      settled = log[..log.size - before.entries().size]
      now_settled = before.entries()[..before.entries().size - after.entries().size]
      runs_join(Cell.hole(), before.settled(), after.settled(), settled, now_settled, combine)
    }
  }
}

pub proof fn removing_is_an_edit<T: Owned + Copy>(
  before: Place<T>,
  after: Place<T>,
  removed: WriterKey?,
  writers: Writers,
  combine: fn(T, T) -> T,
) {
  require match removed {
    some(key) =>
      not writers.has_retired(key.writer) and after.has_removed(before, key, writers, combine)
    none => identical(after, before)
  }

  claim after.is_edit_of(before, removed, none, writers, combine)

  key = removed else return
  prove every log: List<Entry<T>> {
    if before.stands_for(log, writers, combine) {
      after.stands_for(without(log, key), writers, combine)
    }
  } by {
    removing_filters_the_log(before, after, key, log, writers, combine)
  }
}

pub proof fn adding_is_an_edit<T: Owned + Copy>(
  before: Place<T>,
  after: Place<T>,
  added: Entry<T>?,
  writers: Writers,
  combine: fn(T, T) -> T,
) {
  require match added {
    some(entry) => after.has_added(before, entry, combine)
    none => identical(after, before)
  }

  claim after.is_edit_of(before, none, added, writers, combine)
}

proof fn removing_filters_the_log<T: Owned + Copy>(
  before: Place<T>,
  after: Place<T>,
  key: WriterKey,
  log: [Entry<T>],
  writers: Writers,
  combine: fn(T, T) -> T,
) {
  require not writers.has_retired(key.writer)
  claim if before.stands_for(log, writers, combine)
      and after.has_removed(before, key, writers, combine) {
    after.stands_for(without(log, key), writers, combine)
  }

  if not before.stands_for(log, writers, combine)
      or not after.has_removed(before, key, writers, combine) {
    return
  }

  // The settled values are final, so the removal leaves them alone.
  settled = log[..log.size - before.entries().size]
  kept = without(before.entries(), key)
  prove identical(log, settled + before.entries())
  filter_all(settled, entry => entry.key != key)

  if before.holds(key) {
    now_settled = kept[..kept.size - after.entries().size]
    runs_join(Cell.hole(), before.settled(), after.settled(), settled, now_settled, combine)
  }
}

// A close only makes its own writer's values final.
pub proof fn others_stay_removable<T: Owned + Copy>(
  before: Place<T>,
  after: Place<T>,
  closed: Writer,
  earlier: Writers,
  writers: Writers,
) {
  require before.is_all_removable(earlier) and not before.has_any_key_of(closed)
  require writers.has_same_others(earlier, closed) and after.is_closed_from(before, writers)
  require if before.history is some(known) { known.entries.size > 0 }
  claim after.is_all_removable(writers)

  prove every entry in before.entries() { entry.is_removable(writers) } by {
    if entry.key is some(key) {
      prove before.holds(WriterKey { writer: key.writer, number: key.number })
    }
  }
}

proof fn runs_join<T: Owned + Copy>(
  start: Cell<T>,
  middle: Cell<T>,
  end: Cell<T>,
  first: [Entry<T>],
  second: [Entry<T>],
  combine: fn(T, T) -> T,
) {
  require follows(middle, start, first, combine) and follows(end, middle, second, combine)
  claim follows(end, start, first + second, combine)
}
