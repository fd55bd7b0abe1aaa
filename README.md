# overlap

This package adds overlapping blocks of values into one stream. It's for audio mixing, windowed filtering, demand projections, and anything else where several writers contribute to the same future positions. Its buffer combines the overlaps with a function of yours, and releases each position once no open writer can change it.

## Getting started
Add the package to a project with `stet add PATH/TO/overlap local/overlap`. Below its entry in package.stet, add the line `may use Random.bytes`, which it needs to tell one buffer's writers from another's.

The main job has four steps. You open a writer for each source, and write its blocks at absolute positions. You promise a position before which that writer will write no more, or close it when it's done. Then you release the positions that every open writer has moved past.

```stet
import local/overlap { Buffer }

fn main() {
  var mix = Buffer<F64>.new(capacity: 1024)

  // Open both writers before the first release, so that it waits for both.
  voice = mix.open(from: 0)
  drums = mix.open(from: 0)

  mix.write(voice, 0, [1.0, 1.0, 1.0], (a, b) => a + b)
  mix.write(drums, 1, [3.0, 3.0], (a, b) => a + b)
  mix.promise(voice, 3)  // The voice will write nothing more before position 3.
  mix.promise(drums, 2)

  // Only positions 0 and 1 are finished, so this prints "0: 1" and "1: 2".
  for output in mix.release() {
    sum = output.value else continue  // A hole has no value.
    Console.print("{output.position}: {sum / output.weight}")
  }

  mix.close(voice)
  mix.close(drums)
  for output in mix.release() { Console.print("{output.position}: {output.count} contributors") }
}
```

Positions come out once each, in order. Each output has a `position`, a combined `value`, a total `weight`, and a `count` of the blocks that covered it. A position that nobody wrote is a hole, which has no value, and a weight and count of 0. Once no writer is open, everything is finished up to the furthest opening, promise, remaining value or release.

demo/main.stet is a longer example, with weights, a hole and refusals.

## What to watch for
- **Every call on a buffer has to pass the same combiner.** The package assumes that, and can't check it.
- **A writer that neither promises nor closes holds back the stream.** Writing doesn't move its promise, and no kind of release overtakes it.
- **To say that a writer is done, close it.** A promise lengthens the stream, even after its writer closes, so promising `Int.max_value()` ends in a run of holes that no loop would finish.
- **A release is final,** even if you leave its loop early. Pass a `limit` to take less.
- **Weights don't scale values.** For a weighted mean, write each value times its weight, and divide the output's value by its weight.
- **The last bits of a float value can depend on arrival order,** because `a + b` on floats isn't quite associative. Use integers if they mustn't. Weights don't have this problem, since they're added exactly and rounded once.
- **A writer only works with the buffer that opened it,** and with copies of that buffer that are made later. Any other buffer treats it as closed.
- **A combiner mustn't panic,** as `a + b` does when integers overflow. That can leave a block partly written or partly removed, and nothing on this page holds for the buffer afterward.
- **A `capacity` or a `limit` has to be from 0 to 2^56,** or the call panics. So `Int.max_value()` won't do for "no limit".
- **A program that's marked `must not panic` can't use this package,** whatever its combiner. `stet prove` rejects its calls that open, write, withdraw or release.

## Calls

| Call | What it does |
|-|-|
| `Buffer<T>.new(capacity, start = 0)` | It makes a buffer for values of any type that can be copied. Blocks may cover the next `capacity` positions to be released. |
| `open(from)` | It returns a writer, which promises to write nothing before `from`. |
| `write(writer, at, values, combine, weights = :uniform(1.0), key = none)` | It adds a block, or refuses it whole. Where the block overlaps, the value becomes `combine(earlier, new)`. For a window, pass `:per_value(window)`. With a `key`, it first removes all that the key holds at `at` and after. |
| `withdraw(writer, key, combine, from = none)` | It removes all that the key holds at `from` and after, and returns how many values went. `from` is the writer's promise by default. |
| `promise(writer, position)` | It moves the writer's promise forward. |
| `close(writer)` | It ends the writer, and keeps what it wrote, with a key or without. |
| `release(limit = none)` | It takes out the finished positions, or the first `limit` of them. Loop over the result, or call `.list()` on it. |
| `release_before(position)` | It takes out every position before the given one, even past the end of the stream or the capacity, but stops at the earliest promise of an open writer. A position that has passed gives nothing, and changes nothing. The result is like `release`'s, and the two can be mixed. |
| `peek(position)` | It returns what an unreleased position has so far. |
| `position`, `finished_before()`, `room_before()` | These give the next position to be released, the first that isn't finished, and the first that doesn't fit. |
| `promise_of(writer)` | It returns the writer's promise, or none if the writer isn't open on this buffer. |

## Refusals
A refused call fails with a `Refusal`, and changes nothing. A block with several faults is refused for the first of these, whether or not it has a key:

1. `:closed_writer` means that the writer is closed, or belongs to another buffer.
2. `:broken_promise` means that the block starts before the writer's promise.
3. `:over_capacity` means that the block reaches past the capacity.
4. `:wrong_weight_count` means that a list of weights isn't the size of the block.
5. `:weight_not_finite` means that a weight is infinite or NaN.

A withdrawal or a promise is refused for the first two in the same way, so a promise can't move backward. Opening a writer at a position that has been released is refused as `:already_released`. A close or a release is never refused.

After `:over_capacity`, release and try again. You may first have to move this writer's promise, or wait for a slower writer. But a block that's longer than the capacity never fits, so split it.

## Revising and withdrawing
A block that's written under a key can be taken back, from its writer's promise on, and a block without one can't. A key is any Int that the writer chooses, and other writers' keys are unrelated. Writing under a key again removes all that it holds from the new block's position on, even past that block's end. The new block then arrives after the values that are already there.

```stet
import local/overlap { Buffer }

fn add(a: Int, b: Int) -> Int { a + b }

fn main() {
  var demand = Buffer<Int>.new(capacity: 7)
  sales = demand.open(from: 0)
  (forecast, promotion) = (1, 2)

  demand.write(sales, 0, [5, 5, 5], add)  // Standing orders have no key, so they're there for good.
  demand.write(sales, 0, [100, 110, 120, 130], add, key: forecast)
  demand.write(sales, 1, [40, 40], add, key: promotion)

  // The revised forecast replaces day 1 and all that follows it, even day 3. Day 0 stays.
  demand.write(sales, 1, [90, 80], add, key: forecast)
  demand.withdraw(sales, promotion, add)
  demand.close(sales)

  // This prints "day 0: 105", "day 1: 95" and "day 2: 85". There's no day 3 any more.
  for day in demand.release() { Console.print("day {day.position}: {day.value else 0}") }
}
```

Removed values leave no trace in a value, a weight, a count or the stream's length. What remains is combined again in order of arrival, so the combiner needn't be associative or commutative, and a float sum is right to the last bit.

**A removal can overflow a narrow sum that every write kept in range.** Say that `i16` values of 20,000, then -20,000 under a key, and then 20,000 are added at one position. Withdrawing that key, or even revising it to the same value, adds the other two, and `a + b` panics. Use a wider type or a saturating sum.

## Keeping up with a clock
A sound card wants its next samples on every tick, whether or not anything is playing. `release_before(position)` goes past the end of the stream, and past the capacity, and gives holes where nobody wrote.

```stet
import local/overlap { Buffer }

const tick_size = 4  // A real card would ask for 256 or so.

fn play(edit mix: Buffer<Int>, at: Int, samples: [Int]) {
  sound = mix.open(from: at)
  mix.write(sound, at, samples, (a, b) => a + b)
  mix.close(sound)  // An open writer would hold back the ticks at its promise.
}

fn tick(edit mix: Buffer<Int>, now: Int) {
  samples = mix.release_before(now + tick_size).map(output => output.value else 0)
  Console.print("{now}: {samples}")
}

fn main() {
  var mix = Buffer<Int>.new(capacity: 8)
  play(edit mix, 0, [5, 6])
  tick(edit mix, 0)  // 0: [5, 6, 0, 0]
  tick(edit mix, 4)  // 4: [0, 0, 0, 0]

  // The buffer has kept up through the silence, so there's room for this.
  play(edit mix, 10, [7, 8, 9])
  tick(edit mix, 8)   // 8: [0, 0, 7, 8]
  tick(edit mix, 12)  // 12: [9, 0, 0, 0]
}
```

**It never overtakes an open writer, and it moves no promise.** If a writer has promised less than the position that you give, the release stops at that promise, and the result's `end` says where. So before each tick, let the open writers write what they have for it. Then have each one whose promise is before the tick's end promise that end, even if it's silent. Leave the others alone, since a writer that was opened for a later sound has already promised more, and a promise can't move backward.

```stet
import local/overlap { Buffer, Writer }

fn tick(edit mix: Buffer<Int>, writers: [Writer], end: Int) {
  for writer in writers {
    if mix.promise_of(writer) is some(promise) and promise < end { mix.promise(writer, end) }
  }

  samples = mix.release_before(end).map(output => output.value else 0)
  Console.print("before {end}: {samples}")
}

fn main() {
  var mix = Buffer<Int>.new(capacity: 16)
  silent = mix.open(from: 0)
  later = mix.open(from: 10)
  tick(edit mix, [silent, later], 4)  // before 4: [0, 0, 0, 0]
  tick(edit mix, [silent, later], 8)  // before 8: [0, 0, 0, 0]
  mix.write(later, 10, [7, 8], (a, b) => a + b)
  tick(edit mix, [silent, later], 12)  // before 12: [0, 0, 7, 8]
}
```

If a tick does come up short and you pad it, the next result begins with the positions that you padded, so skip the outputs whose `position` has passed.

## Time and memory
bench/main.stet overlaps an hour of 48 kHz sound, four windows deep, in 5 to 6 seconds and under 15 MB. That's about 8 ns a value. Build it with `stet build bench/main.stet -o tmp/bench`.

- **A write takes time in proportion to its block,** and to any gap that it leaves after the furthest block so far. The combiner returns a new value, so one that joins lists or texts copies all that a position has each time.
- **Opening, promising and closing take time logarithmic in the number of writers.** A close never pays for a run of holes.
- **Memory depends on how far ahead blocks have been written,** and not on the capacity. For numbers it's 50 to 100 bytes a position, and it isn't given back. A position whose weights span more than some 100 bits takes 550 bytes more.
- **A release takes another 50 bytes for each position that it holds,** so pass a `limit` to keep that small. Holes past the furthest block cost no time or memory until you loop over them, however many there are.

### What keys add
A program that uses no keys pays less than a tenth for them, in time or memory. One that does use them should plan for these costs.

- **One key makes the buffer's later plain writes up to about twice as slow,** even after its values have been released.
- **A keyed number takes some 150 ns to write or revise, and about 180 bytes more.** Each key takes about 130 bytes, and its writer 170, while it holds something.
- **A position keeps each value that an open writer's key holds, and every value that arrives after one,** with a key or without. Memory for keys is in proportion to the most of those that there were at one time. It doesn't wait for a release to be used again, so it's bounded in an endless stream of fresh keys or of revisions.
- **Removing a value takes time in proportion to the values that its position keeps.** Keys elsewhere in the buffer don't slow it, but revising each of many keys over the same positions takes quadratic time.
- **A block that was removed still counts as the furthest so far.** Writing there again doesn't pay for the gap again, but a release pays once for the holes that it left.
- **Closing takes some 80 ns for each position where the writer's keys still hold a value,** and a little for each value that's kept there. After that, its keys make no later value costly. But where another open writer's key came after them, one later write or removal pays to combine those values, and that may be the very next write, wherever its block is.

## What's proved
The proofs are for Int values that are combined by a sum or the maximum. Other values and combiners run the same code, but rely on the tests. For weights, the proofs cover which ones go into a position's total, and the arithmetic is only tested.

- **Nothing is released twice, or too soon.** Both kinds of release give each position once, in order, with none skipped, and only after every open writer has moved past it. They give what a peek would have shown, and leave later positions and all promises alone.
- **Nothing is held back.** A `release` with no limit takes all that's finished, and `release_before` goes as far as you ask, unless an open writer's promise comes first. The stream is exactly as long as this page says, and only `release_before` goes past its end.
- **A block or a withdrawal is accepted exactly when it keeps the rules.** A refused call changes nothing, and gives the right reason, in the order above.
- **Each accepted value lands once, at the right position, with its weight.** A hole's weight is 0.
- **Taking values back leaves no trace.** A revision or a withdrawal removes just what that writer's key holds from the given position on, and a withdrawal counts those values correctly. Each position's value, weight and count are then what they'd be if those values had never been written.
- **A writer can't disturb what isn't its own.** It can't remove another writer's values or those with no key, or change anything before its promise. One that isn't open can't change the buffer at all, and a closed one never opens again.
- **Values aren't kept without need.** A position only keeps separate values while an open writer's key holds one there. After an accepted write, no position keeps more than twice as many as it needs.

The rest are proved with a wrapping sum (`a +% b`) or the maximum as the combiner.

- **Two blocks with no key can be swapped.** They get the same answers, and leave the same values, counts and stream length. They leave the same weights too, if adding weights ignores order, which is only tested.
- **A block with no key can be swapped with another writer's opening, promise or close,** and no answer or output changes.
- **A release gives the same outputs just before a write, a revision or a withdrawal as just after it.** For a block with no key, releasing first only changes the answer if the block was over the capacity. If it's accepted both ways, or refused both ways, the same values are left.
- **No call that changes a buffer panics,** and nor does making one, peeking or taking the next output. The exceptions are running out of memory, and a count of writers or of one position's blocks that reaches 2^48.

## What's only tested
- Values are combined in order of arrival, as `combine(earlier, new)`, for any type and combiner. The tests compare a buffer of texts with a plain model over random calls, with a combiner that shows the order.
- The whole output is the same for any order of many blocks, and for tasks that race through one buffer, with a clock or without.
- The order of revisions and withdrawals matters only under one writer's one key.
- A position's weight is the exact sum of its weights, rounded once, and so ignores their order. The tests compare it with `math.exact_sum`.
- Another buffer's writer isn't open on this one. That rests on their random 63-bit tags being different, which fails about once in 2^63.
- Each refusal has the right text.
- Holes past the furthest block cost a release nothing.
- The memory for keys follows what's needed, a revision isn't slowed by keys elsewhere or by a closed writer's, and neither a close nor a second write pays for a gap. test/cost.py measures long jobs, and test/scenes.py drawn ones. The figures on this page were measured by hand, as was what keys cost a program that uses none.
- The examples above print what they say, with no grant but `Random.bytes`. test/readme.py runs them.

## Changing the package
overlap.stet has the calls and their claims, and proved.stet has the rules about several calls. The top of store.stet explains how the types fit together, and NOTES.md has the finer rules. `.ci/run` runs every proof and test.
