# Notes

## Open questions about the spec
- **Should a weight scale its value?** The values may be of any type, so here it doesn't. A writer scales its own values, and the buffer only adds up the weights.
- **What's finished when no writer is open?** Here, everything up to the furthest position that was written or promised. So open all the writers that start together before the first release.
- **Does "arrival order never changes the output" cover refusals?** Here it covers the blocks that were accepted. Whether a block fits the capacity depends on how much has been released when it arrives.

## Rules that must always hold
1. Each position is released once, in order, with none skipped.
2. No position is released while an open writer could still add to it.
3. An output has exactly what the accepted blocks put at its position: nothing is lost, counted twice or moved.
4. A block that breaks its writer's promise or exceeds the capacity is refused, and leaves no trace.
5. A block that keeps the rules is accepted.
6. With an associative, commutative combiner, arrival order never changes the output, down to the last bit of its weight.
