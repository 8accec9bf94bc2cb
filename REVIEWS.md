# Reviews

## 2027-01-07, at f7b8835
No bug found.

### What I tried
All of it was through programs that import the package, which aren't committed.
- The reservation ticket's six cases.
- About 750,000 random calls, compared with a separate model in Python. There was no difference. They covered every method and every reason for a refusal, the limit of 100, the edges of slices, ties, forecasts within one of what's left, the largest forecast, the lowest and highest ids, odd center names, changes to a copy of an inventory, and donating the picks in a shuffled order.
- A million blocks, in one center, in 2,000 and in a center each, with none, some or all reserved, and with widely spaced ids. Loading them, planning with proposing, and donating each took about a second at most. Loaded into 2,000 centers, a block takes 560 to 590 bytes.
- Numbers and ids at and just past their limits. They're refused or panic as README.md says.

### Gaps for the owner to decide
These follow the tickets and README.md, so they aren't bugs. But in each, a caller's slip can send a block to the pool without warning. Each starts from the ticket's Albany, with a forecast of 1,000.
1. **Removing a block to correct it drops its reservation.** Reserve 5185552, remove it, add it again and put it back in ALBANY. It's picked, and `donate` lets it go. Should removing a reserved block need a release first? The ticket says that removing stays unchecked.
2. **A block that's written a second way escapes its reservation and its records.** Reserve 5185552, and add 15185552 to ALBANY. That's picked and donated with nothing to port back, though the real block is reserved and has 90 customers. Should an inventory be able to insist on one length of number? An earlier ticket settled that there's no fixed length, but that was before reservations.
3. **A block whose numbers were never loaded is the first to go.** Add 5185553 to ALBANY and mark nothing. It's picked, and donated with nothing to port back. An earlier ticket settled that a new block counts as unused.
4. **A forecast under a misspelled name leaves the old one in force.** Set the forecast of "Albany" to 2,500. 5185552 is still picked and donated, which leaves ALBANY 1,820. The only sign is an extra center in the proposal, 2,500 short. The ticket asks for names to be compared exactly.
5. **Only `propose` and `donate` heed a reservation.** `plan` offers reserved 5185552, `is_eligible()` is true of it, and `handover` lists its numbers. So a program that returns what the plan offers, and then calls `remove_block`, still returns it. The ticket asks for that. Its `Assessment` doesn't show that it's reserved.
6. **A number that has just been given up doesn't hold its block back.** Assign 11 more numbers in 5185552, so that it's refused, and unmark one. It can be donated at once, unless the caller marks that number as aging. An earlier ticket settled this too.

NOTES.md's open question still stands: `donate` refuses a reserved block, which the ticket doesn't ask for. It behaves as README.md says.
