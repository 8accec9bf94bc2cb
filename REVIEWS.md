# Reviews

## 2027-01-07, at f7b8835
No bug found.

### What I tried
All of it was through programs that import the package, which aren't committed.
- The reservation ticket's six cases.
- About 750,000 random calls, compared with a separate model in Python. There was no difference. They covered every method and every reason for a refusal, the limit of 100, the edges of slices, ties, forecasts within one of what's left, the largest forecast, the lowest and highest ids, odd center names, changes to a copy of an inventory, and donating the picks in a shuffled order.
- A million blocks, in one center, in 2,000 and in a center each, with none, some or all reserved, and with widely spaced ids. Loading them, planning with proposing, and donating each took about a second at most. Loaded into 2,000 centers, a block takes 560 to 590 bytes.
- Numbers and ids at and just past their limits. They're refused or panic as README.md says.

### Gaps for the owner to decide
These follow the tickets and README.md, so they aren't bugs. But in each, a caller's slip can send a block to the pool without warning. Each starts from the ticket's Albany, with a forecast of 1,000.
1. **Removing a block to correct it drops its reservation.** Reserve 5185552, remove it, add it again and put it back in ALBANY. It's picked, and `donate` lets it go. Should removing a reserved block need a release first? The ticket says that removing stays unchecked.
2. **A block that's written a second way escapes its reservation and its records.** Reserve 5185552, and add 15185552 to ALBANY. That's picked and donated with nothing to port back, though the real block is reserved and has 90 customers. Should an inventory be able to insist on one length of number? An earlier ticket settled that there's no fixed length, but that was before reservations.
3. **A block whose numbers were never loaded is the first to go.** Add 5185553 to ALBANY and mark nothing. It's picked, and donated with nothing to port back. An earlier ticket settled that a new block counts as unused.
4. **A forecast under a misspelled name leaves the old one in force.** Set the forecast of "Albany" to 2,500. 5185552 is still picked and donated, which leaves ALBANY 1,820. The only sign is an extra center in the proposal, 2,500 short. The ticket asks for names to be compared exactly.
5. **Only `propose` and `donate` heed a reservation.** `plan` offers reserved 5185552, `is_eligible()` is true of it, and `handover` lists its numbers. So a program that returns what the plan offers, and then calls `remove_block`, still returns it. The ticket asks for that. Its `Assessment` doesn't show that it's reserved.
6. **A number that has just been given up doesn't hold its block back.** Assign 11 more numbers in 5185552, so that it's refused, and unmark one. It can be donated at once, unless the caller marks that number as aging. An earlier ticket settled this too.

NOTES.md's open question still stands: `donate` refuses a reserved block, which the ticket doesn't ask for. It behaves as README.md says.

## 2027-01-07, at c0a2d4b
No bug found. This review looked where the one above didn't.

### What I tried
All of it was through programs that add the package, which aren't committed.
- **Other builds.** One script of 206,000 calls, on 2,250 blocks, gave the answers that were worked out in Python, in development, optimized, release, JavaScript and Wasm builds. Its numbers or ids crossed 2^31, 2^32 and 2^53, and its center names had NULs, emoji and combining accents, which were sorted by character code each time. A small wrapper for Python worked too.
- **Callers at once.** Four threads tried to donate the same 20,000 blocks through a locked port. Exactly as many went as the forecasts and reservations allowed.
- **Arguments that come from the inventory itself,** such as moving a center's only block to `center_of` that block, and removing blocks while looping over the plan. I also tried a pick that was reserved after the proposal, ids out of range in JSON, and the wording of every failure.
- **Long use.** Five million rounds of replacing a block, a center and a forecast took 4 seconds, and 20 million scattered marks in one center took half a second. Calls were quick again after the inventory shrank. Seven patterns of ids, chosen to upset sorting or hashing, all took about as long. The test of 100,000 donations takes under 2 seconds in JavaScript and Wasm. Just past a power of two, a block takes 565 to 610 bytes at the peak.
- **Shipping.** A program with `must not panic` was released against the archive from `stet publish`, and so was one whose own claim relies on `reserve`. `stet prove deps` passes in an importer.

### More gaps for the owner to decide
These follow the tickets and README.md too. Each starts from the ticket's Albany.

7. **A donated block that's loaded again counts as spare numbers, so its center can be left short.** With a forecast of 1,000, donate 5185552. Donating 5185551 would now be refused, as 90 short. Add 5185552 to ALBANY again, as a reload from an outdated list would, and 5185551 can be donated, which really leaves 910. 5185552 can also be donated a second time, with nothing to port back. The ticket says that a donated block is forgotten. Should adding it again need a call of its own?
8. **A block in the wrong center gets round the forecast.** With a forecast of 2,500, 5185552 is refused as 680 short. Move it to TROY, which has another block and a forecast of 0, and it's donated. Or put 5182700, with 101 assigned, in ALBANY by mistake, and 5185552 is picked and donated. Either way ALBANY really has 1,820 left. The ticket puts no check on moving a block.
9. **The numbers to port back can't be asked for after the donation.** `donate` returns them once, and `handover` then fails with `NotHeld`. A caller that drops them, or fails before saving them, has no record here of 90 customers. Calling `handover` first avoids that, but README.md doesn't suggest it, and its example only prints how many were ported out.

Also for the owner: `stet publish` passes, but reports three `malformed-claim` errors, for claims that use definitions in proofs/ (blockdonation.stet:38, centers.stet:84 and proposal.stet:53). It says that importers will therefore have to prove the claims that they rely on. The two programs above were released all the same.
