# overlap

A sliding buffer that combines overlapping blocks written at future positions, and releases each position once no open writer can change it. It's for audio mixing, windowed filtering, demand projections, and anything else that adds overlapping blocks into one stream.

Add it to a project with `stet add PATH/TO/overlap local/overlap`. Below its entry in package.stet, add the line `may use Random.bytes`, which it needs to tell one buffer's writers from another's. Then:

```stet
import local/overlap { Buffer }

fn main() {
  var mix = Buffer<F64>.new(capacity: 1024)

  // Open both writers before the first release, so that it waits for both.
  voice = mix.open(from: 0)
  drums = mix.open(from: 0)

  mix.write(voice, 0, [1.0, 1.0, 1.0], (a, b) => a + b)
  mix.write(drums, 1, [3.0, 3.0], (a, b) => a + b)
  mix.promise(voice, 3)  // The voice will write nothing more before position 3.
  mix.promise(drums, 2)

  // Only positions 0 and 1 are finished, so this prints "0: 1" and "1: 2".
  for output in mix.release() {
    sum = output.value else continue  // A hole has no value.
    Console.print("{output.position}: {sum / output.weight}")
  }

  mix.close(voice)
  mix.close(drums)
  for output in mix.release() { Console.print("{output.position}: {output.count} contributors") }
}
```

demo/main.stet is a longer example, with weights, a hole and refusals.

## Revising and withdrawing
A block that's written under a key can be taken back, from its writer's promise on. A key is any Int that the writer chooses, and other writers' keys are unrelated.

```stet
import local/overlap { Buffer }

fn add(a: Int, b: Int) -> Int { a + b }

fn main() {
  var demand = Buffer<Int>.new(capacity: 7)
  sales = demand.open(from: 0)
  (forecast, promotion) = (1, 2)

  demand.write(sales, 0, [5, 5, 5], add)  // Standing orders have no key, so they're there for good.
  demand.write(sales, 0, [100, 110, 120, 130], add, key: forecast)
  demand.write(sales, 1, [40, 40], add, key: promotion)

  // The revised forecast replaces day 1 and all that follows it, even day 3. Day 0 stays.
  demand.write(sales, 1, [90, 80], add, key: forecast)
  demand.withdraw(sales, promotion, add)
  demand.close(sales)

  // This prints "day 0: 105", "day 1: 95" and "day 2: 85". There's no day 3 any more.
  for day in demand.release() { Console.print("day {day.position}: {day.value else 0}") }
}
```

Removed values leave no trace in a value, a weight, a count or the stream's length. What remains is combined again in order of arrival, so the combiner needn't be associative or commutative, and a float sum is right to the last bit. **Every call on a buffer has to pass the same combiner.** The package assumes that, and can't check it.

## Keeping up with a clock
A sound card wants its next samples on every tick, whether or not anything is playing. `release_before(position)` goes past the end of the stream, and past the capacity, and gives holes where nobody wrote.

```stet
import local/overlap { Buffer }

const tick_size = 4  // A real card would ask for 256 or so.

fn play(edit mix: Buffer<Int>, at: Int, samples: [Int]) {
  sound = mix.open(from: at)
  mix.write(sound, at, samples, (a, b) => a + b)
  mix.close(sound)  // An open writer would hold back the ticks at its promise.
}

fn tick(edit mix: Buffer<Int>, now: Int) {
  samples = mix.release_before(now + tick_size).map(output => output.value else 0)
  Console.print("{now}: {samples}")
}

fn main() {
  var mix = Buffer<Int>.new(capacity: 8)
  play(edit mix, 0, [5, 6])
  tick(edit mix, 0)  // 0: [5, 6, 0, 0]
  tick(edit mix, 4)  // 4: [0, 0, 0, 0]

  // The buffer has kept up through the silence, so there's room for this.
  play(edit mix, 10, [7, 8, 9])
  tick(edit mix, 8)   // 8: [0, 0, 7, 8]
  tick(edit mix, 12)  // 12: [9, 0, 0, 0]
}
```

**It never overtakes an open writer.** If one has promised less than the position that you give, the release stops at that promise, and the result's `end` says where. So before each tick, have every writer that stays open promise the tick's end, even if it's silent. If a tick does come up short and you pad it, the next result begins with the positions that you padded, so skip the outputs whose `position` has passed.

## Calls

| Call | What it does |
|-|-|
| `Buffer<T>.new(capacity, start = 0)` | Makes a buffer for values of any type that can be copied. Blocks may cover the next `capacity` positions to be released. |
| `open(from)` | Returns a writer, which promises to write nothing before `from`. It's refused if `from` has been released. |
| `write(writer, at, values, combine, weights = :uniform(1.0), key = none)` | Adds a block, or refuses it whole. Where it overlaps, the value becomes `combine(earlier, new)`. For a window, pass `:per_value(window)`. With a `key`, it first removes all that the key holds at `at` and after. |
| `withdraw(writer, key, combine, from = none)` | Removes all that the key holds at `from` and after, and returns how many values went. `from` is the writer's promise by default, and can't be before it. |
| `promise(writer, position)` | Moves the writer's promise forward. Writing doesn't move it. |
| `close(writer)` | Ends the writer, and keeps what it wrote, with a key or without. |
| `release(limit = none)` | Takes out the finished positions, or the first `limit` of them. Loop over the result, or call `.list()` on it. Each output has a `position`, an optional `value`, a total `weight` and a `count`. |
| `release_before(position)` | Takes out every position before the given one, even past the end of the stream or the capacity, but stops at the earliest promise of an open writer. It's never refused, and a position that has passed gives nothing. The result is like `release`'s, and the two can be mixed. |
| `peek(position)` | Returns what an unreleased position has so far. |
| `position`, `finished_before()`, `room_before()` | The next position to be released, the first that isn't finished, and the first that doesn't fit. |
| `promise_of(writer)` | Returns the writer's promise, or none if it isn't open on this buffer. |

A refused call fails with a `Refusal`, and changes nothing. After `:over_capacity`, release and try again. You may first have to move this writer's promise, or wait for a slower writer. But a block that's longer than the capacity never fits, so split it.

- **Weights don't scale values.** For a weighted mean, write each value times its weight, and divide the output's value by its weight.
- **Weights are added exactly,** and rounded once, so their total doesn't depend on arrival order. But `a + b` on floats isn't quite associative, so the last bits of such a *value* can. Use integers if they mustn't.
- **A writer that neither promises nor closes holds back the stream,** for both kinds of release.
- **To say that a writer is done, close it.** A promise lengthens the stream, even after its writer closes, so promising `Int.max_value()` ends in a run of holes that no loop would finish.
- **A writer only works with the buffer that opened it,** and with copies of that buffer that are made later. Any other buffer treats it as closed.
- **A release is final,** even if you leave its loop early. Pass a `limit` to take less.

## Cost
A write takes time in proportion to its block, and to any gap that it leaves after the furthest block so far. The combiner returns a new value, so one that joins lists or texts copies all that a position has each time. Opening, promising and closing take time logarithmic in the number of writers.

Memory depends on how far ahead blocks have been written, and not on the capacity. For numbers it's 50 to 100 bytes a position, since it grows by doubling, and it isn't given back. A release takes another 50 for each position that it holds, so pass a `limit` to keep that small. Holes past the furthest block cost it no time or memory until you loop over them, however many there are. A block that was withdrawn or revised still counts for that, since the room that it took has to be cleared. A position whose weights span more than some 100 bits takes 550 bytes more.

Keys cost a program that uses none less than a tenth, in time or memory. A keyed number takes some 150 ns to write or revise, and up to 160 bytes more, and each key about 130 bytes. Removing a value combines its position again, in time proportional to the values from the first keyed one on, whatever the rest of the buffer holds. For that, a position keeps every value that arrives after a keyed one, with a key or without, until the keyed one is removed or the position is released. Nothing is kept of a key whose values have all gone, so memory is bounded in an endless stream of keys or of revisions.

bench/main.stet overlaps an hour of 48 kHz sound, four windows deep, in 5 to 6 seconds and under 15 MB. That's about 8 ns a value. Build it with `stet build bench/main.stet -o tmp/bench`.

## What's proved
- Each position is released once, in order, with none skipped, and only after every open writer has moved past it, whichever call releases it. A `release` with no limit takes all that's finished.
- `release_before` reaches exactly the given position, or the earliest promise of an open writer if that comes first. Its outputs are what a peek would have shown, what lies after them stays as it was, with its keys, and no promise moves. Given a position at or before the buffer's own, it gives nothing and changes nothing.
- A new buffer has no writer and nothing to release. The stream reaches exactly as far as the furthest accepted opening, promise, remaining value or release, and only `release_before` goes past its end.
- A block, with a key or without, is accepted exactly when its writer is open, it keeps the promise, it fits the capacity and its weights are valid. Otherwise it's refused for the first of its faults, in the order that NOTES.md gives. A withdrawal is accepted exactly when its writer is open and it keeps the promise. A refused opening, promise or withdrawal gives the right reason too, and no refused call changes anything.
- An accepted block with no key combines each of its values into the right position once, adds that value's weight to the position's running total once, adds one to its count, and leaves the other positions alone. An output has the value, the rounded total and the count that its position had, and a hole's weight is 0.
- A position's value, running total and count are what they'd be if just its remaining values had been written, in their order of arrival, given that every call passes the same combiner. A revision or a withdrawal removes exactly what that writer's key holds from its position on, and a withdrawal returns how many values that was.
- A revision or a withdrawal changes no other writer's values, no value without a key, and nothing before the writer's promise. Either kind of release gives the same outputs just before one as just after it.
- A writer that isn't open on a buffer can't change it, and a closed writer never becomes open again.
- Swapping two consecutive writes with no key changes no value, no count, neither one's acceptance or refusal, and not the stream's length. It changes no weight either, given that a running total ignores the order of two numbers.
- Swapping such a write with another writer's opening, promise or closing changes no value, weight, count, promise or refusal, and not the stream's length.
- Either kind of release gives the same outputs just before such a write as just after it. The write's answer only differs if it was over the capacity before the release. If it's accepted both ways or refused both ways, the same is left in the buffer.
- Making a buffer, opening, writing, revising, withdrawing, promising, closing, releasing, peeking and taking the next output never panic, unless memory runs out, or a count of writers or of one position's blocks reaches 2^48.

The proofs are checked for the number types and combiners that this package's own programs use. Those about swaps and panics are in proved.stet, and are for Ints, with a wrapping sum or the maximum as the combiner. The rest cover calls that return. A combiner that panics, as `a + b` does when integers overflow, can leave a block partly written or partly removed.

## What's only tested
- The text of a refusal.
- That a running total is the exact sum of its weights, rounded once, and so ignores their order. It's compared with `math.exact_sum`.
- That another buffer's writer isn't open on this one. That rests on their random 63-bit tags being different, which fails about once in 2^63.
- That the whole output is the same for any order of many blocks, and for tasks that race through one buffer, with a clock or without.
- That holes past the furthest block cost a release nothing.
- That the order of revisions and withdrawals matters only under one writer's one key.
- Values that aren't numbers: a buffer of texts is compared with a plain model, over random calls.
- That keys take bounded memory, and that a revision isn't slowed by keys elsewhere (test/cost.py). What keys cost a program that uses none was measured by hand.
- That the examples above print what they say, with no grant but `Random.bytes` (test/readme.py).
