# Notes

## Open questions about the spec
None.

## Rules that must always hold
1. No block is offered with more than 100 numbers that are assigned or ported out.
2. No block is offered while any of its numbers is in aging.
3. A block's contamination count is exactly how many of its numbers are assigned or ported out. A number that's both counts once.
4. The plan offers every block that qualifies, once, and no block that I don't hold.
5. For every other block that I hold, I'm told exactly how many numbers are over the limit, and how many are in aging.
6. Recording one number or block never changes what's recorded about another, and a donation changes nothing about any other block.
7. A call that's refused changes nothing. If I don't hold the block, it tells me which one.
8. Every number of up to 18 digits can be recorded, and no longer or negative one.
9. No block is picked or donated unless it qualifies, and its center is left with at least one block and its forecast in spare numbers.
10. If nothing else changes, all the picked blocks can be donated, in any order, and then none of the kept ones can.

## Other rules
- Aging has no clock. A number stays in aging until the caller unmarks it, and unmarking an assigned number doesn't start it.
- "Ported" means ported out. A number that was ported in lies in another carrier's block, so it's refused.
- A number in aging bars its block, but isn't contamination. It can be assigned or ported out too, so the aging count can overlap the excess.
- Making a plan or a proposal removes no block.
- A plan offers every block that qualifies, even if that would leave the carrier with none. Only the proposal and donating look at centers.
- A held block is in one rate center or none. A new block has none, even if it was held before, and adding a held block again keeps its center.
- A center's name is any text but the empty one, compared exactly.
- A forecast is a whole number from 0, and lasts whether or not its center has blocks. An empty name is refused, in clearing too. Clearing a forecast that isn't set does nothing.
- If a call has two faults, a block that isn't held is reported before an empty name, and an empty name before a negative forecast.
- A center's spare numbers are those in its blocks, qualifying or not, that aren't assigned, ported out or in aging.
- The proposal covers every center with a block or a forecast, in order of name by character code, and lists the blocks with no center apart. Its lists of blocks are in order of id.
- In each center it tries the qualifying blocks, least contaminated first and then highest id first. It picks each one that the center can still spare, and passes over the others. A center with no forecast has nothing picked.
- A block's numbers to hand over are two ascending lists: those ported out, and those assigned but not ported out.
- Donating checks a block as things stand, whether or not it was proposed. It's refused for the first of these: not held, doesn't qualify, no center, no forecast, the center's last block, the center would be left short.
- Removing a block is unchecked, for correcting mistakes.
