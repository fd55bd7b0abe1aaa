# Reviews

## 2027-01-08, at 67e34cf
I found no wrong output, and one bug in memory use.

### What I tried
All from another project, with optimized builds.
- 1.8 million random calls on buffers of texts, against a model of my own that sums weights as fractions. They had both releases, keys, stale writers, copied buffers, capacities from 0 to 2^56, both ends of Int, and weights that tie, cancel, overflow or are subnormal. Every answer and refusal agreed.
- Values that are optionals, `()`, records and lists, and withdrawing a NaN and an infinity.
- Time and memory, with 100,000 tied writers, three million short-lived ones, 500,000 keys at awkward strides, and many keys at one position.
- I didn't add to the project's own tests of racing tasks.

### Bug: a key that's cut short keeps memory for the values that it lost
Each of 2,000 keys writes a long block, and is then cut back to its first value:

```stet
var buffer = Buffer<Int>.new(50_000)
writer = buffer.open(0)
block = List.filled(48_000, 1)
for n in 0..2000 {
  buffer.write(writer, n, block, (a, b) => a + b, key: n)
  buffer.withdraw(writer, n, (a, b) => a + b, from: n + 1)
}
```

- **Right answer:** under 15 MB. The buffer never holds more than 50,000 values, and ends with 2,000. README.md gives up to 100 bytes a position, 160 more for a keyed number, and about 130 for a key.
- **What it did:** it peaked at 1,170 MB, or some 580 KB for each key that holds one value. With 500 keys it took 305 MB. Withdrawing each key whole and writing its one value again leaves the same contents, and takes 14 MB.
- It takes many long blocks that are cut very short and not yet released. With 3,650 blocks of 365 days it was 18 MB.

### For the owner to decide
README.md or NOTES.md names each of these, so I don't count them as bugs. I saw each one.
1. **An idle open writer brings back the problem that `release_before` was added for.** With a capacity of 1,024 and a writer left open at 0, `release_before(48_000)` gives nothing, and a sound at 48,000 is refused as over the capacity. The ticket says that the position becomes the given one, and SPEC.md says to wait for the writer. This is the open question in NOTES.md. Also, the README's advice to promise each tick's end fails with `:broken_promise` for a writer that has already promised more, such as one opened for a later sound.
2. **Revising many keys over the same positions takes quadratic time.** With one key for each order, all over the same 30 days, revising each order once takes 0.13 s for 1,000 orders, 16 s for 10,000 and 117 s for 20,000.
3. **One standing key makes its positions keep every later value.** After one keyed block of 100 values, 100,000 plain blocks over it took 670 MB, even though the key's writer had closed and could never remove it. Revising a second key between such blocks gets slower each time: 20,000 rounds over 30 positions took 29 s.
4. **Holes left by a withdrawal aren't free,** though the ticket says that holes after the last value cost no time or memory. After one value at 10,000,000 was withdrawn, with its writer still open, releasing those holes took 0.7 s and the program peaked at 1.3 GB.
5. **A removal can overflow a sum that every write kept in range.** With `i16` values and `a + b`, write 20,000, then -20,000 under a key, then 20,000. Revising that key, even to the same value, panics in the combiner. A mixer needs a wider type or a saturating sum.
6. **Promising `Int.max_value()` to mean "done" ends the buffer for good.** After that writer closes, the next release runs to the largest Int, and opening at any earlier position is refused.
