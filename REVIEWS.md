# Reviews

## 2027-01-08, at 67e34cf
I found no wrong output, and one bug in memory use.

### What I tried
All from another project, with optimized builds.
- 1.8 million random calls on buffers of texts, against a model of my own that sums weights as fractions. They had both releases, keys, stale writers, copied buffers, capacities from 0 to 2^56, both ends of Int, and weights that tie, cancel, overflow or are subnormal. Every answer and refusal agreed.
- Values that are optionals, `()`, records and lists, and withdrawing a NaN and an infinity.
- Time and memory, with 100,000 tied writers, three million short-lived ones, 500,000 keys at awkward strides, and many keys at one position.
- I didn't add to the project's own tests of racing tasks.

### Bug: a key that's cut short keeps memory for the values that it lost
Each of 2,000 keys writes a long block, and is then cut back to its first value:

```stet
var buffer = Buffer<Int>.new(50_000)
writer = buffer.open(0)
block = List.filled(48_000, 1)
for n in 0..2000 {
  buffer.write(writer, n, block, (a, b) => a + b, key: n)
  buffer.withdraw(writer, n, (a, b) => a + b, from: n + 1)
}
```

- **Right answer:** under 15 MB. The buffer never holds more than 50,000 values, and ends with 2,000. README.md gives up to 100 bytes a position, 160 more for a keyed number, and about 130 for a key.
- **What it did:** it peaked at 1,170 MB, or some 580 KB for each key that holds one value. With 500 keys it took 305 MB. Withdrawing each key whole and writing its one value again leaves the same contents, and takes 14 MB.
- It takes many long blocks that are cut very short and not yet released. With 3,650 blocks of 365 days it was 18 MB.

### For the owner to decide
README.md or NOTES.md names each of these, so I don't count them as bugs. I saw each one.
1. **An idle open writer brings back the problem that `release_before` was added for.** With a capacity of 1,024 and a writer left open at 0, `release_before(48_000)` gives nothing, and a sound at 48,000 is refused as over the capacity. The ticket says that the position becomes the given one, and SPEC.md says to wait for the writer. This is the open question in NOTES.md. Also, the README's advice to promise each tick's end fails with `:broken_promise` for a writer that has already promised more, such as one opened for a later sound.
2. **Revising many keys over the same positions takes quadratic time.** With one key for each order, all over the same 30 days, revising each order once takes 0.13 s for 1,000 orders, 16 s for 10,000 and 117 s for 20,000.
3. **One standing key makes its positions keep every later value.** After one keyed block of 100 values, 100,000 plain blocks over it took 670 MB, even though the key's writer had closed and could never remove it. Revising a second key between such blocks gets slower each time: 20,000 rounds over 30 positions took 29 s.
4. **Holes left by a withdrawal aren't free,** though the ticket says that holes after the last value cost no time or memory. After one value at 10,000,000 was withdrawn, with its writer still open, releasing those holes took 0.7 s and the program peaked at 1.3 GB.
5. **A removal can overflow a sum that every write kept in range.** With `i16` values and `a + b`, write 20,000, then -20,000 under a key, then 20,000. Revising that key, even to the same value, panics in the combiner. A mixer needs a wider type or a saturating sum.
6. **Promising `Int.max_value()` to mean "done" ends the buffer for good.** After that writer closes, the next release runs to the largest Int, and opening at any earlier position is refused.

## 2027-01-08, a second review, at e184e71
I found no wrong output, and two more bugs in cost, one in memory and one in time. The code hasn't changed since the review above.

### What I tried
All from another project, and chosen from what the review above left out.
- A million random calls against a model of my own, with keys, `release_before` and a combiner that shows the order. The values were Bools, bytes, ranged Ints, i128s, stereo arrays, variants, `Frozen`s, boxes, maps and other buffers. Positions crossed 2^31, 2^32 and ±2^53, and keys crossed 2^53. A development build, a release and JavaScript all agreed with the model.
- Four writers on four cores, sharing a buffer of capacity 64 through a locked port. Each wrote and revised 200,000 blocks, between releases of both kinds. All 200,002 outputs matched the known answer.
- 4.3 billion blocks of weight 0.1 at one position, between huge weights that cancel. The value, the count and the weight were exact.
- Another buffer's writer, in a user's generated tests and simulations. It was refused.
- `stet release` of each README example, which passed. They also prove under `must only panic explicitly`.
- Endless turnover of keys and writers, with 7 to 115,000 alive at once. No size was more than three times as slow as another.
- I didn't try Wasm, or using a buffer after its combiner has panicked.

### Bug 1: two keys that are revised in turn keep the memory of every value between their revisions
Each month has two forecasts, gets 5,000 orders with no key, and then has both forecasts revised. Here and below, `add` is `a + b`.

```stet
var demand = Buffer<Int>.new(3600)
writer = demand.open(0)
block = List.filled(30, 1)
for month in 0..120 {
  keys = [2 * month, 2 * month + 1]
  for key in keys { demand.write(writer, 30 * month, block, add, key: key) }
  for _ in 0..5000 { demand.write(writer, 30 * month, block, add) }
  for key in keys { demand.write(writer, 30 * month, block, add, key: key) }
}
```

- **Right answer:** under 30 MB. README.md says that a position keeps the values that arrive after a keyed one "until the keyed one is removed". The revisions remove both keyed values that came before the orders, so only one month's orders need keeping at a time. What's left is 3,600 positions with two keyed numbers each, or about 1.5 MB by the README's figures.
- **What it did:** it peaked at 912 MB, and at 232 MB with 30 months. The outputs were right. Withdrawing both keys just before revising them gives the same outputs in under 10 MB.
- It happens with keyed values alone too. For each of 3,650 days, write one value under each of 500 fresh keys, and withdraw all but the first. That takes 115 MB, against 2 MB if each day's remaining value is then written again under its key.
- It differs from the first review's bug, since no key is cut short, and from its item 3, since no keyed value stands before the orders any more. It takes many busy positions that aren't yet released.

### Bug 2: canceling a distant block and closing the last writer pays for the whole gap, every time
A sound is scheduled one minute ahead at 48 kHz, and canceled, 10,000 times:

```stet
var mix = Buffer<Int>.new(3_000_000)
for _ in 0..10_000 {
  sound = mix.open(0)
  mix.write(sound, 2_880_000, [1], add, key: 1)
  mix.withdraw(sound, 1, add)
  mix.close(sound)
}
```

- **Right answer:** the closes take next to no time. README.md says that "opening, promising and closing take time logarithmic in the number of writers", and there's only one.
- **What it did:** the loop took 113 s, of which 60 s was in `close`. That's 6 ms for each close, which is longer than a sound card's tick of 256 samples. The time grows in proportion to the gap. With one more writer left open and idle, the same loop takes 0.08 s, and all of its closes 0.3 ms.

### For the owner to decide
These are in addition to the six above. I saw each one, and don't count them as bugs.

7. **Passing different combiners silently changes values that have no key.** README.md warns of it, though SPEC.md only says that the function is "passed with the call". Write 0 under a key, add 10, and then write 3 with `a * b` as a gain. A peek gives 30. Withdrawing the 0 with `a + b` turns that into 13.
8. **Looking at only the start of a release drops the rest.** With 1, 2 and 3 finished, `release().first()` gives 1, and the next release is empty. README.md says that a release is final.
9. **A program marked `must not panic` can't be released with this package,** even with Ints and `a +% b`, for which README.md calls the calls proved not to panic. `stet prove` rejects its calls of `open`, `write`, `withdraw` and both releases. For the first three it names the count of 2^48, which the README allows for. For `release` and `release_before` it names an unproved guard.
10. **One key slows all later writes,** even once it has been released. After a single keyed value, 200,000 plain blocks of 1,024 took 1.5 s, against 1.0 s without it. The promise of a tenth only covers programs that use no key at all.
