# Notes

## Rules that must always hold
1. No block is offered with more than 100 numbers that are assigned or ported out, or while any of its numbers is in aging.
2. A block's contamination count is exactly how many of its numbers are assigned or ported out. A number that's both counts once.
3. The plan offers every block that qualifies, once, even if that would leave me with none, and no block that I don't hold. For every other block that I hold, I'm told exactly how many numbers are over the limit, and how many are in aging.
4. A call about one number or block never changes what's recorded about another. Reserving or releasing a block changes nothing else about that block either.
5. A call that's refused changes nothing. If I don't hold the block, it tells me which one.
6. Every number of up to 18 digits can be recorded, and no longer or negative one.
7. No block is picked or donated unless it qualifies, and its center is left with at least one block and its forecast in spare numbers.
8. If nothing else changes, all the picked blocks can be donated, in any order, and then none of the kept ones can.
9. A reserved block is never picked, donated or removed, and only releasing it ends its reservation.
10. A donated block is never held again unless I take it back, and until then its two lists are those that its donation gave.

## Other rules
- Aging has no clock. A number stays in aging until the caller unmarks it, and unmarking an assigned number doesn't start it.
- A number that was ported in lies in another carrier's block, so it's refused.
- A number in aging can be assigned or ported out too, so the aging count can overlap the excess.
- A block only loses its center by being removed or donated.
- A forecast can be cleared even if it isn't set.
- If a call has two faults, a block that isn't held is reported before an empty name, and an empty name before a negative forecast.
