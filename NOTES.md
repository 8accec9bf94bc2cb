# Notes

## Open questions about the spec
None.

## Rules that must always hold
1. No block is offered with more than 100 numbers that are assigned or ported out.
2. No block is offered while any of its numbers is in aging.
3. A block's contamination count is exactly how many of its numbers are assigned or ported out. A number that's both counts once.
4. The plan offers every block that qualifies, once, and no block that I don't hold.
5. For every other block that I hold, I'm told exactly how many numbers are over the limit, and how many are in aging.
6. Recording one number or block never changes what's recorded about another, and donating or taking back a block changes nothing about any other block.
7. A call that's refused changes nothing. If I don't hold the block, it tells me which one.
8. Every number of up to 18 digits can be recorded, and no longer or negative one.
9. No block is picked or donated unless it qualifies, and its center is left with at least one block and its forecast in spare numbers.
10. If nothing else changes, all the picked blocks can be donated, in any order, and then none of the kept ones can.
11. A reserved block is never picked, donated or removed, and only releasing it ends its reservation.
12. Reserving or releasing a block changes nothing else that's recorded about it, and nothing about any other block.
13. A donated block is never held again unless I take it back, and until then its two lists are those that its donation gave.

## Other rules
- Aging has no clock. A number stays in aging until the caller unmarks it, and unmarking an assigned number doesn't start it.
- "Ported" means ported out. A number that was ported in lies in another carrier's block, so it's refused.
- A number in aging bars its block, but isn't contamination. It can be assigned or ported out too, so the aging count can overlap the excess.
- Making a plan removes no block.
- A plan offers every block that qualifies, even if that would leave the carrier with none.
- A block that's in a center can be moved to another, but only loses its center by being removed or donated.
- Clearing a forecast that isn't set does nothing.
- If a call has two faults, a block that isn't held is reported before an empty name, and an empty name before a negative forecast.
