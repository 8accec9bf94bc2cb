# Notes

## Open questions about the spec
With the first four, a caller's slip can get a block returned that shouldn't be, and nothing warns of it.
- **Should numbers have one fixed length?** The spec gives no format, so any length is accepted. If block 212_555_4 has 900 numbers assigned and is also added as 1_212_555_4, the second is offered as unused. So is a whole number that's added as a block id, as in `add_block(212_555_4000)`. Requiring ten digits would refuse both, but also country codes and other countries' numbers.
- **Should a block be offered before its numbers have been loaded?** A new block counts as unused, so one whose records were missed is offered. The alternative is to withhold it until the caller says that it's complete.
- **Should returning a block check it again?** If a number goes into aging after a plan is made, that plan still offers its block, and `remove_block` forgets the block without complaint. The alternative is a separate call for donating, which refuses a block that no longer qualifies.
- **Should a number that stops being assigned go into aging by itself?** It doesn't, so its block can be offered at once unless the caller marks it `:aging`. Doing it automatically would also age a number whose assignment was just a mistake.
- **Does a number in aging contaminate its block?** The spec counts "assigned and ported-out numbers" and speaks of "both maps", so aging isn't counted. One such number still keeps its block from being offered.
- **Which numbers "stand in the way"?** We take it to mean how many contaminating numbers are over the limit, so 130 gives 30. Numbers in aging are shown as a count of their own. The two counts can overlap, since a number may be in aging and also assigned or ported out.
- **Does "ported" include numbers that were ported in?** We take it to mean ported out. A number that was ported in lies in another carrier's block, which isn't ours to return, so it's refused.

## Rules that must always hold
1. No block is offered with more than 100 numbers that are assigned or ported out.
2. No block is offered while any of its numbers is in aging.
3. A block's contamination count is exactly how many of its numbers are assigned or ported out. A number that's both counts once.
4. Every block that I may return is offered, once, and no block that I don't hold is.
5. For every other block that I hold, I'm told exactly how many numbers are over the limit, and how many are in aging.
6. Recording one number or block never changes what's recorded about another.
7. A call that's refused changes nothing, and tells me which block I don't hold.
8. Every number of up to 18 digits can be recorded, and no longer or negative one.

## Other rules
- Aging has no clock. A number stays in aging until the caller unmarks it, and unmarking an assigned number doesn't start it.
- Making a plan removes no block.
- A plan offers every block that qualifies, even if that would leave the carrier with none.
