# Notes

## Rules that must always hold
1. Each position is released once, in order, with none skipped, whichever call releases it.
2. No position is released while an open writer could still change it.
3. An output has exactly what the accepted blocks put at its position, as if the values that were revised or withdrawn had never been written. Nothing else is lost, and nothing is counted twice or moved.
4. A block that breaks its writer's promise or exceeds the capacity is refused, and one that keeps the rules is accepted. A refused block, revision or withdrawal changes nothing.
5. With an associative, commutative combiner, the order of accepted blocks and withdrawals matters only among those under the same writer's same key. Otherwise it never changes the output, down to the last bit of its weight. Refusals aren't covered, since what fits depends on what has been released.
6. A writer can change only its own keyed values, and none before its promise.
7. The package asks its users for one grant, `may use Random.bytes`, and no other.
8. Memory for keys is in proportion to the most that was needed at one time: the values that open writers hold under keys, and those that arrived after them at their positions. The buffer may keep the room of its busiest moment, but no key, position or writer may keep its own.
9. Closing a writer never takes time in proportion to a run of holes.

## Other rules
- A position is any Int, but the largest Int can't be written or released.
- Opening a writer counts as a promise, so the positions before it are part of the stream, and are released as holes if nobody writes them.
- A writer may open at a position that's finished but not yet released, which then waits for it.
- A promise may be repeated, and may lie beyond the capacity.
- Closing a writer twice does nothing. Nor does closing another buffer's writer, to either buffer.
- An output's count is of blocks, so a writer that covers a position twice counts twice. A value with a weight of 0 still counts.
- A weight may be negative, as some windows' are. A total beyond the range of F64 is an infinity.
- An empty block with no key, from an open writer, is accepted at any position, if its weights are valid, and changes nothing.
- An empty block under a key is a withdrawal from its position. It's refused as one, or after that for its weights.
- A key can be used again. Withdrawing one that holds nothing returns 0.
- A withdrawal may start past the capacity. One that starts before the writer's promise is refused, whether or not the key holds anything there.
- If `release_before` stops short, it doesn't remember the rest, and the stream gets no longer. Given a position that has passed, its empty result is at the buffer's own position.
