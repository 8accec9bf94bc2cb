# Notes

## Open questions about the spec
- **Does a number in aging contaminate its block?** The spec counts "assigned and ported-out numbers" and speaks of "both maps", so aging isn't counted. One such number still keeps its block from being offered.
- **Which numbers "stand in the way"?** We take it to mean how many contaminating numbers are over the limit, so 130 gives 30. Numbers in aging are shown as a count of their own. The two counts can overlap, since a number may be in aging and also assigned or ported out.
- **Does "ported" include numbers that were ported in?** We take it to mean ported out. A number that was ported in lies in another carrier's block, which isn't ours to return, so it's refused.

## Rules that must always hold
1. No block is offered with more than 100 numbers that are assigned or ported out.
2. No block is offered while any of its numbers is in aging.
3. A block's contamination count is exactly how many of its numbers are assigned or ported out. A number that's both counts once.
4. Every block that I may return is offered, once, and no block that I don't hold is.
5. For every other block that I hold, I'm told exactly how many numbers are over the limit, and how many are in aging.
6. Recording one number or block never changes what's recorded about another.
7. A call that's refused changes nothing, and tells me which block I don't hold.
8. Every number of up to 18 digits can be recorded, and no longer or negative one.

## Other rules
- Aging has no clock. A number stays in aging until the caller unmarks it, and unmarking an assigned number doesn't start it.
- A plan is a snapshot. It doesn't follow later changes, and making one removes no block.
- A plan offers every block that qualifies, even if that would leave the carrier with none.
