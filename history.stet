// Remembers what was written at one position, so that a keyed value can be taken out again. A
// combiner can't be undone, so the values that remain are combined afresh.

import ./cells { Cell }
import ./room { Room }
import ./total { Total }
import ./writers { Writer, Writers }

// Keys belong to their writer, so two writers' equal numbers are different keys.
pub data WriterKey { writer: Writer, number: Int }

// One value of a block.
pub data Entry<T: Owned + Copy> { key: WriterKey?, value: T, weight: F64 }

// Whether nobody can remove it: it has no key, or its writer has retired.
pub fn Entry.is_final(self, writers: Writers) -> Bool {
  key = @key else return true
  writers.has_retired(key.writer)
}

pub type History<T: Owned + Copy> {
  // The earliest values, which are all final, so they're kept combined.
  pub readonly settled: Cell<T>,
  // The rest, in order of arrival. After one that can be removed, even final ones have to be kept
  // apart, since the combiner may not be associative.
  pub readonly entries: List<Entry<T>>,
  // How many of the first entries are final. A close leaves them there, since it has no combiner.
  pub readonly leading_final: Size,
  room: Room,
}
  claim @leading_final <= @entries.size

pub fn History.new(take settled: Cell<T>) -> History<T> {
  History { settled, entries: [], leading_final: 0, room: Room.new() }
}

pub fn History.add(edit self, take entry: Entry<T>) {
  claim identical(@settled, old @settled) and identical(@entries, old @entries + [entry])
  claim @leading_final == old @leading_final
  claim every key: WriterKey {
    @count_of(key) == (old self).count_of(key) + Int(entry.key == key)
  }

  @entries.push(entry)
}

// Removes the key's value. It leaves no entries unless another can be removed.
pub fn History.remove(edit self, key: WriterKey, writers: Writers, combine: pure fn(T, T) -> T) {
  claim @count_of(key) == 0 and every other: WriterKey {
    if other != key { @keeps_value_of(other, old self, writers) }
  }

  claim @leading_final == 0 and if @entries.size > 0 { not @entries[0].is_final(writers) }
  claim is_split(without(old @entries, key), old @settled, @settled, @entries, writers, combine)

  before = @entries.size
  @leading_final = 0
  @entries.retain(entry => entry.key != key)
  @shrink_from(before)
  @count_leading_final(writers)
  if @leading_final > 0 { @settle(combine) }
}

// Brings `leading_final` up to date, after a close or a removal. It carries on from the last count,
// so many closes don't each pass over the same entries.
pub fn History.count_leading_final(edit self, writers: Writers) {
  proved require @leads_with_final(writers)
  claim @leads_with_final(writers)
  claim if @leading_final < @entries.size { not @entries[@leading_final].is_final(writers) }
  claim identical(self, History { ..old self, leading_final: @leading_final })

  while @leading_final < @entries.size and @entries[@leading_final].is_final(writers) {
    @leading_final += 1
  }
}

// Settling moves the entries that stay, so it waits until at least as many would go.
pub fn History.is_worth_settling(self) -> Bool { 2 * @leading_final >= @entries.size }

// Combines the leading final entries with the settled values, and drops them.
pub fn History.settle(edit self, combine: pure fn(T, T) -> T) {
  claim @leading_final == 0 and identical(@entries, (old @entries)[old @leading_final..])
  claim follows(@settled, old @settled, (old @entries)[..old @leading_final], combine)
  claim every key: WriterKey { @count_of(key) <= (old self).count_of(key) }

  before = @entries.size
  count = replace(edit @leading_final, 0)
  add_all(edit @settled, @entries[..count], combine)
  @entries.remove_range(0, count)
  @shrink_from(before)
}

fn History.shrink_from(edit self, earlier_size: Size) {
  claim identical(self, History { ..old self, room: @room })

  if @room.should_shrink(earlier_size, @entries.size) { @entries.shrink_to_fit() }
}

// Combines all that the position has, in order of arrival.
pub fn History.combined(self, combine: pure fn(T, T) -> T) -> Cell<T> {
  claim follows(result, @settled, @entries, combine)

  var cell = copy @settled
  add_all(edit cell, @entries, combine)
  cell
}

fn add_all<T: Owned + Copy>(edit cell: Cell<T>, entries: [Entry<T>], combine: pure fn(T, T) -> T) {
  claim follows(cell, old cell, entries, combine)

  for entry in entries { cell.add(entry.value, entry.weight, combine) }
}

// Only `value_after` calls this. It's ordinary code so that, to a proof, it's none if the combiner
// panics, which a recursive definition has to allow for.
fn try_combine<T: Owned + Copy>(earlier: T, new: T, combine: pure fn(T, T) -> T) -> T? {
  combine(earlier, new)
}

// The claims are written in terms of these definitions, which are never compiled.

pub spec fn History.count_of(self, key: WriterKey) -> Int {
  @entries.count(entry => entry.key == key)
}

pub spec fn History.holds(self, key: WriterKey) -> Bool { @count_of(key) > 0 }

// Whether it has the key's value if it did before, unless that's final, and has gained none.
spec fn History.keeps_value_of(self, key: WriterKey, before: History<T>, writers: Writers) -> Bool {
  @count_of(key) <= before.count_of(key)
    and if not writers.has_retired(key.writer) { @count_of(key) == before.count_of(key) }
}

pub spec fn History.leads_with_final(self, writers: Writers) -> Bool {
  every entry in @entries[..@leading_final] { entry.is_final(writers) }
}

// Whether an open writer's key holds it.
pub spec fn Entry.is_removable(self, writers: Writers) -> Bool {
  @key is some(key) and writers.promise_of(key.writer) is not none
}

// Whether `leading_final` is the index of the first entry that can be removed, and there is one.
pub spec fn History.agrees_with(self, writers: Writers) -> Bool {
  @leading_final < @entries.size
    and @entries[@leading_final].is_removable(writers)
    and @leads_with_final(writers)
    and every entry in @entries { entry.is_final(writers) or entry.is_removable(writers) }
}

// What a close may do: the history has the same values, or has gone since they're all final.
pub spec fn is_closed_from<T: Owned + Copy>(
  after: History<T>?,
  before: History<T>?,
  writers: Writers,
) -> Bool {
  claim if result { keeps_removable_values(after, before, writers) }

  earlier = before else return after is none
  match after {
    some(now) => identical(now.settled, earlier.settled) and identical(now.entries, earlier.entries)
    none => every entry in earlier.entries { entry.is_final(writers) }
  }
}

// What settling may do: the history is as it was, or has had its leading final entries settled.
pub spec fn is_settled_from<T: Owned + Copy>(
  after: History<T>?,
  before: History<T>?,
  writers: Writers,
  combine: fn(T, T) -> T,
) -> Bool {
  claim if result { keeps_removable_values(after, before, writers) }

  earlier = before else return after is none
  now = after else return false
  identical(now, earlier)
    or now.leading_final == 0
      and earlier.leads_with_final(writers)
      and identical(now.entries, earlier.entries[earlier.leading_final..])
      and follows(now.settled, earlier.settled, earlier.entries[..earlier.leading_final], combine)
}

// Whether the keys whose values aren't final hold just what they did before.
spec fn keeps_removable_values<T: Owned + Copy>(
  after: History<T>?,
  before: History<T>?,
  writers: Writers,
) -> Bool {
  every key: WriterKey {
    if not writers.has_retired(key.writer) {
      (after is some(now) and now.holds(key)) == (before is some(earlier) and earlier.holds(key))
    }
  }
}

pub spec fn without<T: Owned + Copy>(entries: [Entry<T>], key: WriterKey) -> [Entry<T>] {
  entries.filter(entry => entry.key != key)
}

// Whether `cell` is `start` with exactly these entries added, in order.
pub spec fn follows<T: Owned + Copy>(
  cell: Cell<T>,
  start: Cell<T>,
  entries: [Entry<T>],
  combine: fn(T, T) -> T,
) -> Bool {
  identical(cell.value, value_after(start.value, entries, combine))
    and identical(cell.weight, total_after(start.weight, entries))
    and cell.count == start.count + entries.size
}

spec fn value_after<T: Owned + Copy>(start: T?, entries: [Entry<T>], combine: fn(T, T) -> T) -> T? {
  last = entries.last() else return start
  earlier = value_after(start, entries[..entries.size - 1], combine) else return last.value
  try_combine(earlier, last.value, combine)
}

spec fn total_after<T: Owned + Copy>(start: Total, entries: [Entry<T>]) -> Total {
  last = entries.last() else return start
  total_after(start, entries[..entries.size - 1]).plus(last.weight)
}

// Whether `all` ends with `rest`, and those before are final and turn `start` into `settled`.
pub spec fn is_split<T: Owned + Copy>(
  all: [Entry<T>],
  start: Cell<T>,
  settled: Cell<T>,
  rest: [Entry<T>],
  writers: Writers,
  combine: fn(T, T) -> T,
) -> Bool {
  split = all.size - rest.size
  split >= 0
    and identical(all[split..], rest)
    and (every entry in all[..split] { entry.is_final(writers) })
    and follows(settled, start, all[..split], combine)
}
