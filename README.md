# overlap

A sliding buffer that combines overlapping blocks written at future positions, and releases each position once no open writer can change it. It's for audio mixing, windowed filtering, demand projections, and anything else that adds overlapping blocks into one stream.

Add it to a project with `stet add PATH/TO/overlap local/overlap`. Below its entry in package.stet, add the line `may use Random.bytes`, which it needs to tell one buffer's writers from another's. Then:

```stet
import local/overlap { Buffer }

fn main() {
  var mix = Buffer<F64>.new(capacity: 1024)

  // Open both writers before the first release, so that it waits for both.
  voice = mix.open(from: 0)
  drums = mix.open(from: 0)

  mix.write(voice, 0, [1.0, 1.0, 1.0], (a, b) => a + b)
  mix.write(drums, 1, [3.0, 3.0], (a, b) => a + b)
  mix.promise(voice, 3)  // The voice will write nothing more before position 3.
  mix.promise(drums, 2)

  // Only positions 0 and 1 are finished, so this prints "0: 1" and "1: 2".
  for output in mix.release() {
    sum = output.value else continue  // A hole has no value.
    Console.print("{output.position}: {sum / output.weight}")
  }

  mix.close(voice)
  mix.close(drums)
  for output in mix.release() { Console.print("{output.position}: {output.count} contributors") }
}
```

demo/main.stet is a longer example, with weights, a hole and refusals.

## Revising and withdrawing
A block that's written under a key can be taken back, from its writer's promise on. A key is any Int that the writer chooses, and other writers' keys are unrelated.

```stet
import local/overlap { Buffer }

fn add(a: Int, b: Int) -> Int { a + b }

fn main() {
  var demand = Buffer<Int>.new(capacity: 7)
  sales = demand.open(from: 0)
  (forecast, promotion) = (1, 2)

  demand.write(sales, 0, [5, 5, 5], add)  // Standing orders have no key, so they're there for good.
  demand.write(sales, 0, [100, 110, 120, 130], add, key: forecast)
  demand.write(sales, 1, [40, 40], add, key: promotion)

  // The revised forecast replaces day 1 and all that follows it, even day 3. Day 0 stays.
  demand.write(sales, 1, [90, 80], add, key: forecast)
  demand.withdraw(sales, promotion, add)
  demand.close(sales)

  // This prints "day 0: 105", "day 1: 95" and "day 2: 85". There's no day 3 any more.
  for day in demand.release() { Console.print("day {day.position}: {day.value else 0}") }
}
```

Removed values leave no trace in a value, a weight, a count or the stream's length. What remains is combined again in order of arrival, so the combiner needn't be associative or commutative, and a float sum is right to the last bit. **Every call on a buffer has to pass the same combiner.** The package assumes that, and can't check it.

## Keeping up with a clock
A sound card wants its next samples on every tick, whether or not anything is playing. `release_before(position)` goes past the end of the stream, and past the capacity, and gives holes where nobody wrote.

```stet
import local/overlap { Buffer }

const tick_size = 4  // A real card would ask for 256 or so.

fn play(edit mix: Buffer<Int>, at: Int, samples: [Int]) {
  sound = mix.open(from: at)
  mix.write(sound, at, samples, (a, b) => a + b)
  mix.close(sound)  // An open writer would hold back the ticks at its promise.
}

fn tick(edit mix: Buffer<Int>, now: Int) {
  samples = mix.release_before(now + tick_size).map(output => output.value else 0)
  Console.print("{now}: {samples}")
}

fn main() {
  var mix = Buffer<Int>.new(capacity: 8)
  play(edit mix, 0, [5, 6])
  tick(edit mix, 0)  // 0: [5, 6, 0, 0]
  tick(edit mix, 4)  // 4: [0, 0, 0, 0]

  // The buffer has kept up through the silence, so there's room for this.
  play(edit mix, 10, [7, 8, 9])
  tick(edit mix, 8)   // 8: [0, 0, 7, 8]
  tick(edit mix, 12)  // 12: [9, 0, 0, 0]
}
```

**It never overtakes an open writer.** If one has promised less than the position that you give, the release stops at that promise, and the result's `end` says where. So before each tick, let the open writers write what they have for it. Then have each one whose promise is before the tick's end promise that end, even if it's silent. Leave the others alone: a writer that was opened for a later sound has already promised more, and a promise can't move backward. If a tick does come up short and you pad it, the next result begins with the positions that you padded, so skip the outputs whose `position` has passed.

```stet
import local/overlap { Buffer, Writer }

fn tick(edit mix: Buffer<Int>, writers: [Writer], end: Int) {
  for writer in writers {
    if mix.promise_of(writer) is some(promise) and promise < end { mix.promise(writer, end) }
  }

  samples = mix.release_before(end).map(output => output.value else 0)
  Console.print("before {end}: {samples}")
}

fn main() {
  var mix = Buffer<Int>.new(capacity: 16)
  silent = mix.open(from: 0)
  later = mix.open(from: 10)
  tick(edit mix, [silent, later], 4)  // before 4: [0, 0, 0, 0]
  tick(edit mix, [silent, later], 8)  // before 8: [0, 0, 0, 0]
  mix.write(later, 10, [7, 8], (a, b) => a + b)
  tick(edit mix, [silent, later], 12)  // before 12: [0, 0, 7, 8]
}
```

## Calls

| Call | What it does |
|-|-|
| `Buffer<T>.new(capacity, start = 0)` | Makes a buffer for values of any type that can be copied. Blocks may cover the next `capacity` positions to be released. |
| `open(from)` | Returns a writer, which promises to write nothing before `from`. It's refused if `from` has been released. |
| `write(writer, at, values, combine, weights = :uniform(1.0), key = none)` | Adds a block, or refuses it whole. Where it overlaps, the value becomes `combine(earlier, new)`. For a window, pass `:per_value(window)`. With a `key`, it first removes all that the key holds at `at` and after. |
| `withdraw(writer, key, combine, from = none)` | Removes all that the key holds at `from` and after, and returns how many values went. `from` is the writer's promise by default, and can't be before it. |
| `promise(writer, position)` | Moves the writer's promise forward. Writing doesn't move it. |
| `close(writer)` | Ends the writer, and keeps what it wrote, with a key or without. |
| `release(limit = none)` | Takes out the finished positions, or the first `limit` of them. Loop over the result, or call `.list()` on it. Each output has a `position`, an optional `value`, a total `weight` and a `count`. |
| `release_before(position)` | Takes out every position before the given one, even past the end of the stream or the capacity, but stops at the earliest promise of an open writer. It's never refused, and a position that has passed gives nothing. The result is like `release`'s, and the two can be mixed. |
| `peek(position)` | Returns what an unreleased position has so far. |
| `position`, `finished_before()`, `room_before()` | The next position to be released, the first that isn't finished, and the first that doesn't fit. |
| `promise_of(writer)` | Returns the writer's promise, or none if it isn't open on this buffer. |

A refused call fails with a `Refusal`, and changes nothing. After `:over_capacity`, release and try again. You may first have to move this writer's promise, or wait for a slower writer. But a block that's longer than the capacity never fits, so split it.

- **Weights don't scale values.** For a weighted mean, write each value times its weight, and divide the output's value by its weight.
- **Weights are added exactly,** and rounded once, so their total doesn't depend on arrival order. But `a + b` on floats isn't quite associative, so the last bits of such a *value* can. Use integers if they mustn't.
- **A writer that neither promises nor closes holds back the stream,** for both kinds of release.
- **To say that a writer is done, close it.** A promise lengthens the stream, even after its writer closes, so promising `Int.max_value()` ends in a run of holes that no loop would finish.
- **A writer only works with the buffer that opened it,** and with copies of that buffer that are made later. Any other buffer treats it as closed.
- **A release is final,** even if you leave its loop early. Pass a `limit` to take less.

## Cost
A write takes time in proportion to its block, and to any gap that it leaves after the furthest block so far. The combiner returns a new value, so one that joins lists or texts copies all that a position has each time. Opening, promising and closing take time logarithmic in the number of writers. Closing also takes time for each position where that writer's keys still hold a value, but never for a run of holes.

Memory depends on how far ahead blocks have been written, and not on the capacity. For numbers it's 50 to 100 bytes a position, since it grows by doubling, and it isn't given back. A release takes another 50 for each position that it holds, so pass a `limit` to keep that small. Holes past the furthest block cost it no time or memory until you loop over them, however many there are. A block that was withdrawn or revised still counts for that: its room stays, so writing there again doesn't pay for the gap again, and a release pays once for the holes that it left. A position whose weights span more than some 100 bits takes 550 bytes more.

Keys cost a program that uses none less than a tenth, in time or memory. A keyed number takes some 150 ns to write or revise, and about 180 bytes more. Each key takes about 130 bytes, and its writer 170, while it holds something. Removing a value combines its position again, in time proportional to the values from the first one under an open writer's key on, whatever the rest of the buffer holds.

For that, a position needs the values that open writers hold under keys, and every value that arrives after one of them, with a key or without. **Memory for keys is in proportion to the most that was needed at one time.** A position or a key gives back its room as its values go, without waiting for a release, and only the buffer as a whole keeps the room of its busiest moment. So memory is bounded in an endless stream of keys or of revisions.

Once a writer has closed, its keys make no later value costly. The close drops the values that were only kept for them, which takes some 80 ns for each position, and a little for each value. But where another open writer's key comes after them, they have to be combined first, and `close` has no combiner. So a later write or removal does that once, in time proportional to those values. If they're at least half of what their position keeps, it's the very next write, wherever its block is.

bench/main.stet overlaps an hour of 48 kHz sound, four windows deep, in 5 to 6 seconds and under 15 MB. That's about 8 ns a value. Build it with `stet build bench/main.stet -o tmp/bench`.

## What's proved
These rules are proved for Int values, combined by a sum or the maximum. Other value types and combiners run the same code, but rely on the tests. For weights, the proofs cover which ones go into a position's total, and the arithmetic is only tested.

**Releasing**
- Each position is released once, in order, with none skipped, and only after every open writer has moved past it. That holds for both kinds of release.
- A `release` with no limit takes all that's finished.
- `release_before` reaches exactly the given position, or the earliest promise of an open writer if that comes first. Given a position at or before the buffer's own, it gives nothing and changes nothing.
- A release gives what a peek would have shown, and a hole's weight is 0. Later positions stay as they were, with their keys, and no promise moves.
- A new buffer has no writer and nothing to release. The stream reaches exactly as far as the furthest accepted opening, promise, remaining value or release, and only `release_before` goes past its end.

**Accepting and refusing**
- A block, with a key or without, is accepted exactly when its writer is open, it keeps the promise, it fits the capacity and its weights are valid.
- A withdrawal is accepted exactly when its writer is open and it keeps the promise.
- A refused call changes nothing, and gives the right reason. For a block with several faults, that's the first in the order that NOTES.md gives.
- A writer that isn't open on a buffer can't change it, and a closed writer never becomes open again.

**Writing, revising and withdrawing**
- An accepted block with no key adds each value and its weight to the right position once, and adds one to that position's count. It leaves the other positions alone.
- A revision or a withdrawal removes exactly what that writer's key holds from the given position on. It changes no other writer's values, no value without a key, and nothing before the writer's promise. A withdrawal returns how many values went.
- A position's value, weight and count are what they'd be if the removed values had never been written, as long as every call passes the same combiner. That the values are combined in order of arrival is only tested.

**What's kept for keys**
- A position only keeps values apart while an open writer's key holds a value there. After an accepted write, no position keeps more than twice as many as it needs. Both count values, and the bytes that they take are only tested.

**Order of calls,** with a wrapping sum (`a +% b`) or the maximum as the combiner
- Two blocks with no key, written one after the other, give the same values, counts, refusals and stream length in either order. They give the same weights too, if adding weights ignores order, which is only tested.
- It makes no difference to an answer or an output whether a block with no key comes just before or just after another writer opens, promises or closes.
- A release gives the same outputs just before a write, a revision or a withdrawal as just after it.
- Releasing first only changes whether or why a block with no key is refused if it was over the capacity. If the block is accepted both ways, or refused both ways, the same values are left in the buffer.

**Panics,** with those same two combiners
- Making a buffer, opening, writing, revising, withdrawing, promising, closing, releasing, peeking and taking the next output never panic, unless memory runs out, or a count of writers or of one position's blocks reaches 2^48.

Your own code can still panic in a call. A `capacity` or a `limit` has to be from 0 to 2^56, so `Int.max_value()` won't do for "no limit". And a combiner that panics, as `a + b` does when integers overflow, can leave a block partly written or partly removed. The rules above say nothing about a buffer after that.

## What's only tested
- The text of a refusal.
- That a position's weight is the exact sum of its weights, rounded once, and so ignores their order. It's compared with `math.exact_sum`.
- That another buffer's writer isn't open on this one. That rests on their random 63-bit tags being different, which fails about once in 2^63.
- That the whole output is the same for any order of many blocks, and for tasks that race through one buffer, with a clock or without.
- That holes past the furthest block cost a release nothing.
- That the order of revisions and withdrawals matters only under one writer's one key.
- Other value types and combiners, and that values are combined in order of arrival, as `combine(earlier, new)`. A buffer of texts, with a combiner that shows the order, is compared with a plain model over random calls.
- That memory for keys follows what's needed, that a revision isn't slowed by keys elsewhere or by a closed writer's, and that neither a close nor a second write pays for a gap. test/cost.py measures long jobs, and test/scenes.py drawn ones. What keys cost a program that uses none was measured by hand.
- That the examples above print what they say, with no grant but `Random.bytes` (test/readme.py).
