# Notes

## Open questions about the spec
- **May the package ask its users for a grant?** Here it does: `may use Random.bytes`. Without something from outside, two buffers that got the same calls give out the same writers, and closing one on the wrong buffer breaks rule 2. The other way is for each caller to name its buffers, which only helps those who choose different names.
- **Should a weight scale its value?** The values may be of any type, so here it doesn't. A writer scales its own values, and the buffer only adds up the weights.
- **What's finished when no writer is open?** Here, everything up to the furthest position that was written or promised. So open all the writers that start together before the first release.
- **Should a closed writer's promise still lengthen the stream?** Here it does, so a writer that promises the largest Int to mean "done" leaves 2^63 holes to be released. The other way is to release nothing past the furthest block, which would hold back the holes of a silence until something is written after it.
- **Does "arrival order never changes the output" cover refusals?** Here it covers the blocks that were accepted. Whether a block fits the capacity depends on how much has been released when it arrives.

## Rules that must always hold
1. Each position is released once, in order, with none skipped.
2. No position is released while an open writer could still add to it.
3. An output has exactly what the accepted blocks put at its position: nothing is lost, counted twice or moved.
4. A block that breaks its writer's promise or exceeds the capacity is refused, and leaves no trace.
5. A block that keeps the rules is accepted.
6. With an associative, commutative combiner, arrival order never changes the output, down to the last bit of its weight.

## Other rules
- The count is of blocks, so a writer that covers a position twice counts twice. A value with a weight of 0 still counts.
- A weight may be negative, as some windows' are. One that's infinite or NaN refuses the block, and so does a list of weights whose size isn't the block's. A total beyond the range of F64 is an infinity.
- An empty block from an open writer is accepted at any position, if its weights are valid, and changes nothing.
- A promise may be repeated, and may lie beyond the capacity. One that moves backward is refused.
- Opening a writer counts as a promise, so the positions before it are part of the stream, and are released as holes if nobody writes them.
- A writer may open at a position that's finished but not yet released, which then waits for it.
- Closing a writer twice does nothing. Its writes and promises are refused once it's closed.
- A writer from another buffer counts as closed: its writes and promises are refused as `:closed_writer`, and closing it does nothing, to either buffer.
- A block with several faults is refused for the first of these: a closed writer, a broken promise, the capacity, the number of weights, a weight that isn't finite.
- A position is any Int, but the largest Int can't be written or released.
