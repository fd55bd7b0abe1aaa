# Notes

## Rules that must always hold
1. Each position is released once, in order, with none skipped, whichever call releases it.
2. No position is released while an open writer could still change it.
3. An output has exactly what the accepted blocks put at its position, less what was revised or withdrawn: nothing else is lost, and nothing is counted twice or moved.
4. A block that breaks its writer's promise or exceeds the capacity is refused, and leaves no trace.
5. A block that keeps the rules is accepted.
6. With an associative, commutative combiner, the order of accepted blocks and withdrawals matters only among those under the same writer's same key. Otherwise it never changes the output, down to the last bit of its weight. Refusals aren't covered, since what fits depends on what has been released.
7. Every output is exactly what it would be if the removed values had never been written.
8. A writer can change only its own keyed values, and none before its promise.
9. A refused revision or withdrawal changes nothing.
10. The package asks its users for one grant, `may use Random.bytes`, and no other.
11. Memory for keys is in proportion to the most that was needed at one time: the values that open writers hold under keys, and those that arrived after them at their positions. The buffer may keep the room of its busiest moment, but no key, position or writer may keep its own.
12. Closing a writer never takes time in proportion to a run of holes.

## Other rules
- Weights don't scale values.
- With no writer open, everything is finished up to the furthest opening, promise, remaining value or release. A closed writer's promise still counts, and a removed value doesn't.
- `release_before` releases up to the given position, or to the earliest promise of an open writer if that comes first. It never overtakes an open writer, is never refused, and moves no promise. If it stops short, it doesn't remember the rest, and the stream gets no longer.
- `release_before` may go past the capacity and the end of the stream, which then reaches that far. A position at or before the buffer's own gives an empty result at the buffer's position, and changes nothing.
- The combiner returns a new value, and every call is assumed to pass the same one. A call needn't survive its panic.
- The count is of blocks, so a writer that covers a position twice counts twice. A value with a weight of 0 still counts.
- A weight may be negative, as some windows' are. One that's infinite or NaN refuses the block, and so does a list of weights whose size isn't the block's. A total beyond the range of F64 is an infinity.
- An empty block with no key, from an open writer, is accepted at any position, if its weights are valid, and changes nothing.
- A promise may be repeated, and may lie beyond the capacity. One that moves backward is refused.
- Opening a writer counts as a promise, so the positions before it are part of the stream, and are released as holes if nobody writes them.
- A writer may open at a position that's finished but not yet released, which then waits for it.
- Closing a writer twice does nothing. Its writes, withdrawals and promises are refused once it's closed.
- A writer from another buffer counts as closed: its writes, withdrawals and promises are refused as `:closed_writer`, and closing it does nothing, to either buffer.
- A block with several faults is refused for the first of these: a closed writer, a broken promise, the capacity, the number of weights, a weight that isn't finite.
- A position is any Int, but the largest Int can't be written or released.
- A key is any Int, belongs to its writer, and can be used again. A block without a key can't be taken back.
- Writing under a key removes all that the key holds at the block's position and after, even past the block's end, and then adds the block, after the values that are already there. It's accepted or refused as any other block.
- Withdrawing a key removes all that it holds at a position and after, and returns how many values went, which is 0 for an unused key. The position is the writer's promise by default, and may be past the capacity.
- A withdrawal is refused for a closed writer, and else for a position before the writer's promise, whether or not the key holds anything there.
- An empty block under a key is a withdrawal from its position. It's refused as one, or after that for its weights.
- Keys cost a program that uses none no more than a tenth in time or memory. A revision doesn't get slower with the number of keys elsewhere in the buffer. Memory stays bounded in an endless stream of fresh keys, and when one key is revised endlessly.
- Once a writer has closed, its keyed values don't cause later values to be kept, or make revisions ever slower. Closing may take time for the positions where its keys still hold values.
- Writing again where a value was removed doesn't pay for the gap before it again. A release may pay once for the holes that a removed block left.
