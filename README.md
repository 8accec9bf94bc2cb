# blockdonation

This Stet package helps a telephone carrier to give back numbers that it doesn't need. You tell it which numbers the carrier holds and which are in use. It tells you which can go back, checks each return as you make it, and lists the customers' numbers that are affected.

## The words that it uses
- Numbers are issued to a carrier in **thousand-blocks**, or blocks for short. A block is the thousand numbers that differ only in their last three digits.
- An administrator issues blocks from a **pool** that all carriers share. To **donate** a block is to return it to that pool.
- A number is **assigned** if it has been given to a customer. It's **ported out** if its customer has taken it to another carrier. It's in **aging** while it rests between one customer and the next. A number that's none of these is **spare**.
- A block's **contamination** is how many of its numbers are assigned or ported out. A block **qualifies** for donation if that's at most 100, and none of its numbers is in aging.
- A donated block may still have some of the carrier's customers in it. The carrier has to **port back** their numbers, which means moving them back to its own network, or they lose service.
- A **rate center**, or center for short, is the area in which a block's numbers can be used. Its **forecast** is how many spare numbers the carrier must keep there.

## Choosing and donating blocks
Add the package to your project with `stet add PATH/TO/THIS/FOLDER telecom/blockdonation`. Then put this in src/main.stet, and run it with `stet run`. It records two blocks, asks `plan` which of them qualify, asks `propose` which their center can spare, and donates those.

```stet
import telecom/blockdonation { Inventory }

fn main() {
  var inventory = Inventory.new()
  inventory.add_block(212_555_4)  // This runs from 212-555-4000 to 212-555-4999.
  inventory.add_block(212_555_5)
  inventory.mark(212_555_4321, :assigned)
  inventory.mark(212_555_4321, :ported_out)  // It's the same number, so it counts once.
  inventory.mark(212_555_4322, :assigned)
  inventory.mark(212_555_5000, :aging)

  plan = inventory.plan()
  for offer in plan.offered {
    Console.print("{offer.block} qualifies: contamination {offer.contamination}")
  }

  for it in plan.withheld {
    Console.print("{it.block} is withheld: {it.excess} over the limit, {it.aging} in aging")
  }

  inventory.set_center(212_555_4, "NEW YORK")
  inventory.set_center(212_555_5, "NEW YORK")
  inventory.set_forecast("NEW YORK", 500)
  for center in inventory.propose().centers {
    Console.print("{center.name}: {center.spare} spare, {center.spare_after} after donating")
    for pick in center.picked {
      handover = inventory.donate(pick.block)
      Console.print("donated {pick.block}: {handover.ported_out.size} ported out")

      // These customers lose service unless they're ported back. `handover` can list them again.
      for number in handover.port_back { Console.print("port back {number}") }
    }
  }
}
```

That prints:

    2125554 qualifies: contamination 2
    2125555 is withheld: 0 over the limit, 1 in aging
    NEW YORK: 1997 spare, 999 after donating
    donated 2125554: 1 ported out
    port back 2125554322

## Running the demo and the checks
[demo/main.stet](demo/main.stet) is a longer program to start from. Run these commands in this folder.

| Command | What it does |
|-|-|
| `stet run demo/main.stet` | It runs the demo, which donates two blocks and says why two others don't qualify. |
| `stet test` | It runs the tests, in a few seconds. |
| `stet prove --thorough` | It proves the claims, which are the rules that are written in the code. |
| `stet test --thorough --scripts` | It runs the tests on more inputs, and the scripts in test/, in a few minutes. |

A change has to pass the last two.

## Calls
A `Number` is a telephone number's digits, and a `BlockId` is all but the last three of them. `block_of(number)` gives a number's block. To check an Int from outside, use `Number.of(n)` or `BlockId.of(n)`, which return none if it's negative or too long (a number has up to 18 digits, and a block id up to 15). Leading zeros aren't kept.

| Method of `Inventory` | What it does |
|-|-|
| `add_block(id)` | Records that the carrier holds a block. A new block has no center and isn't reserved. One that's already held keeps its center, its reservation and its records. A donated block is refused with `Donated`. |
| `remove_block(id)` | Forgets a block and its records, to correct a mistake. A reserved block is refused with `Reserved`, and nothing else is checked. A removed block isn't donated, and can be added again. |
| `holds(id)` | Says whether the block is in the inventory. |
| `mark(number, status)`, `unmark(number, status)` | Sets or clears `:assigned`, `:ported_out` or `:aging`, and leaves the other two alone. Doing it twice is the same as once. |
| `has(number, status)` | Says whether the number has that status. |
| `assess(id)` | Returns one block's `Assessment`. |
| `plan()` | Returns every block's `Assessment`, in the lists `offered` and `withheld`, each in order of block id. It takes no notice of centers or reservations, and changes nothing. |
| `set_center(id, name)`, `center_of(id)` | Puts a block in a rate center or moves it, and says where it is, if anywhere. A name is any text but the empty one, compared exactly. |
| `set_forecast(name, count)`, `clear_forecast(name)` | Sets or clears how many spare numbers a center must keep. A forecast lasts whether or not its center has blocks. |
| `reserve(id)`, `release(id)`, `is_reserved(id)` | Reserves a block so that it isn't picked, donated or removed, releases it, and says whether it's reserved. It needn't qualify or have a center. Doing either twice is the same as once, and only releasing a block ends its reservation. |
| `propose()` | Returns a `Proposal` of the blocks to donate, and changes nothing. |
| `handover(id)` | Returns a `Handover`, with two ascending lists of the block's numbers: `ported_out`, and `port_back`, which are assigned but not ported out. For a donated block, they're the lists that its donation gave. |
| `donate(id)` | Checks the block as things stand, whether or not it was proposed. Then it records the block as donated and no longer held, and returns its `Handover`. |
| `is_donated(id)` | Says whether the block has been donated and not taken back since. It can be asked of any block. |
| `take_back(id)` | Records that the pool has issued a donated block again. It's then held as a new block, and its donation is forgotten, lists and all. Any other block is refused with `NotDonated`. |

An `Assessment` has the `block`, its `contamination`, the `excess` of that over `contamination_limit` (100), how many numbers are in `aging`, and `is_eligible()`.

`remove_block`, `mark`, `unmark`, `assess`, `set_center`, `center_of`, `reserve`, `release`, `is_reserved` and `handover` fail with `NotHeld` if the block isn't held. That includes a donated block, except that `handover` still gives its lists. `NotHeld`, `Donated`, `NotDonated` and `Reserved` each have the `block`, and print as a sentence that names it. Setting a center, or setting or clearing a forecast, fails with `EmptyName` for an empty name, and `set_forecast` with `NegativeForecast` for a count below 0.

A plan or a proposal doesn't follow later changes, so return blocks by `donate`. Everything is kept in memory, at about 600 bytes for a held block, and up to about 1,700 for a donated block's lists.

### What the package can't tell
- **That a block's numbers were never loaded.** A new block counts as unused, so it's the first to be picked. Mark its numbers before you plan.
- **That a block is in the wrong center.** Its spare numbers count towards the center that you put it in, so a donation can leave a center short.
- **That a block or a center's name is written two ways.** A block that's added both with and without a country code counts as two, so marking, reserving or donating one doesn't stop the other from being donated. "ALBANY" and "Albany" are two centers, each with its own forecast.
- **That a block was donated some other way.** An inventory knows only the donations made through it. A new one, as after a restart, knows of none, so it will add a block that has gone, and doesn't have that block's lists.

### The proposal
A center's spare numbers are those in all of its blocks, whether or not the blocks qualify. In each center, `propose` tries the qualifying blocks, least contaminated first, and the highest id first among equals. It picks a block if the center, without that block and those already picked, would still have a block and its forecast in spare numbers. Otherwise it keeps that block and tries the next. A center with no forecast has nothing picked.

A reserved block is never picked, so it's kept if it qualifies. It still counts as one of its center's blocks, and its spare numbers still count towards the forecast.

A `Proposal` has `centers`, with a `CenterProposal` for each center that has a block or a forecast, in order of name by character code. Its `unplaced` lists the blocks that have no center. Every list of blocks holds their `Assessment`s, in order of id.

| Field of `CenterProposal` | What it is |
|-|-|
| `name`, `forecast` | The center's name, and its forecast if it has one. |
| `spare`, `spare_after` | Its spare numbers now, and once the picked blocks have gone. |
| `shortfall` | How far short of its forecast it is now, or else 0. |
| `picked`, `kept` | The blocks to donate, and its other qualifying blocks. |

### A refused donation
`donate` fails with a `Refusal`, which prints as a sentence. It has the `block`, and as its `reason` the first of these that applies:

| `Reason` | What it means |
|-|-|
| `:not_held` | The block isn't in the inventory. |
| `:unqualified(assessment)` | It doesn't qualify, and the assessment has its `excess` and `aging`. |
| `:no_center` | It has no center. |
| `:no_forecast` | Its center has no forecast. |
| `:last_block` | It's the center's last block. |
| `:short(count)` | The center would be left that many spare numbers short of its forecast. |
| `:reserved` | It's reserved, and could go if it were released. |

## What's proved
Stet's prover has checked that these rules hold for every inventory, and not just for those that a test tries.

### The plan
- An offered block is one that the carrier holds. At most 100 of its numbers are assigned or ported out, and none is in aging.
- The plan lists every held block exactly once, in order of id, and no other block. A block is offered if it qualifies, even if it's reserved, and withheld if it doesn't.
- A contamination count is exactly how many of the block's thousand numbers are assigned or ported out, counting a number once if it's both. The excess and the aging count are exact too.
- `assess` gives the same `Assessment` as the plan, and `is_eligible()` is true of it exactly when the plan offers the block.

### Proposing and donating
- No block is picked or donated unless it qualifies, and its center is left with at least one block and its forecast in spare numbers.
- A reserved block is never picked, donated or removed, and only releasing it ends its reservation.
- A proposal picks and lists exactly the blocks that [The proposal](#the-proposal) describes. It lists the right centers, every list is in order, and its figures are exact.
- If nothing else changes, all the picked blocks can be donated, in any order, and then none of the kept ones can.
- A donation is refused exactly when one of the [seven reasons](#a-refused-donation) applies. The refusal names the block and gives the first reason, with exact counts.
- A donation that succeeds leaves that block donated and not held, and changes nothing else.
- The `ported_out` and `port_back` lists from `donate`, and from `handover` for a held block, have exactly the right numbers, in ascending order.

### After a donation
- A donated block is never held again unless it's taken back. Until then, `handover` gives the two lists that its donation gave.
- `is_donated` is true of exactly the blocks that `donate` has let go, and that haven't been taken back since.
- Taking a block back leaves it held as a new block and no longer donated, and changes nothing else.

### Keeping records
- A new block has no marked numbers, no center and no reservation, even if it was held before. Adding a block that's already held changes nothing. Adding or removing a block leaves the others as they were.
- Marking or unmarking changes that one status of that one number, and nothing else.
- Setting a block's center, or setting or clearing a center's forecast, changes that and nothing else.
- Reserving or releasing a block changes only whether that block is reserved, which `is_reserved` reports.

### Failures and limits
- Calls other than `donate` fail only with `NotHeld`, `Donated`, `NotDonated`, `Reserved`, `EmptyName` or `NegativeForecast`, and exactly when [Calls](#calls) says. The first four name the block that was asked about, or that the number is in.
- A refused call changes nothing.
- `Number.of` accepts exactly 0 to 999,999,999,999,999,999, and `BlockId.of` exactly 0 to 999,999,999,999,999. `block_of` drops a number's last three digits.
- Every call of the package ends, and none panics.

The claims are below the type `Inventory`, at the top of each function, and in [proved.stet](proved.stet). Where a rule says that nothing else changes, [changes.stet](changes.stet) defines what that covers.

### Where the proofs stop
The proofs are about what you've recorded. Nothing checks that a number was really issued, that a forecast is realistic, or that the inventory matches the carrier's own records (see [What the package can't tell](#what-the-package-cant-tell)).

The proofs don't cover running out of memory or how long a call takes, and they assume the claims of Stet's standard library.

### Checked at run time
If your own code converts an Int with `Number(n)` or `BlockId(n)`, one that's out of range panics there, before it reaches the package. So does passing a value such as `number + 1`, if that's out of range. Use `of` for input.

## What's only tested
- Tests check the wording of each failure, the number that a `NegativeForecast` reports, and what the demo prints.
- A test checks that centers are listed by character code. What's proved is that their names are in the order of Stet's `<`.
- Making 100,000 donations and then reloading all 200,000 blocks takes seconds at most, from 2,000 centers or from one (test/many_centers.stet).
- The example above runs in a project of its own, and prints what's shown (test/readme.sh).
- A program with `must not panic` can make every call and still be released (test/strict_importer.sh).
- `stet publish` reports no error, and says that programs that trust the package will assume its claims (test/publish.sh).
- Passing a `Number` for a `BlockId`, or the reverse, doesn't compile (test/mixed_up_ids.sh). A literal can be either.

The tests also compare each method with a plain model, for the lowest block ids and the highest, and check the plan for 200,000 blocks. No test checks how much memory a block takes.
