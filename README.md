# blockdonation

A Stet package that tracks a carrier's telephone numbers, and works out which thousand-blocks it may return to the pool. A block qualifies if at most 100 of its numbers are assigned or ported out, and none is in aging.

Add it to your project with `stet add PATH/TO/THIS/FOLDER telecom/blockdonation`, and then:

```stet
import telecom/blockdonation { Inventory }

fn main() {
  var inventory = Inventory.new()
  inventory.add_block(212_555_4)  // This runs from 212-555-4000 to 212-555-4999.
  inventory.add_block(212_555_5)
  inventory.mark(212_555_4321, :assigned)
  inventory.mark(212_555_4321, :ported_out)  // It's the same number, so it counts once.
  inventory.mark(212_555_5000, :aging)

  plan = inventory.plan()
  for offer in plan.offered {
    Console.print("return {offer.block}: contamination {offer.contamination}")
  }

  for kept in plan.withheld {
    Console.print("keep {kept.block}: {kept.excess} over the limit, {kept.aging} in aging")
  }
}
```

That prints:

    return 2125554: contamination 1
    keep 2125555: 0 over the limit, 1 in aging

[demo/main.stet](demo/main.stet) is a longer program to start from.

## Calls
A `Number` is a telephone number's digits, and a `BlockId` is all but the last three of them. `block_of(number)` gives a number's block. To check an Int from outside, use `Number.of(n)` or `BlockId.of(n)`, which return none if it's negative or too long (a number has up to 18 digits, and a block id up to 15). Write all of an inventory's numbers the same way, with or without a country code, since a block that's added both ways counts as two, and the unmarked one is offered. Leading zeros aren't kept.

| Method of `Inventory` | What it does |
|-|-|
| `add_block(id)` | Records that the carrier holds a block. A block that's already held keeps its records. |
| `remove_block(id)` | Forgets a block and its records, whether or not it qualifies. |
| `holds(id)` | Says whether the block is in the inventory. |
| `mark(number, status)`, `unmark(number, status)` | Sets or clears `:assigned`, `:ported_out` or `:aging`, and leaves the other two alone. Doing it twice is the same as once. |
| `has(number, status)` | Says whether the number has that status. |
| `assess(id)` | Returns one block's `Assessment`. |
| `plan()` | Returns every block's `Assessment`, in the lists `offered` and `withheld`, each in order of block id. |

An `Assessment` has the `block`, its `contamination`, the `excess` of that over `contamination_limit` (100), how many numbers are in `aging`, and `is_eligible()`.

`remove_block`, `mark`, `unmark` and `assess` fail with `NotHeld` if the block isn't in the inventory, and its field `block` says which. A newly added block counts as unused, so mark its numbers before you plan. A plan doesn't follow later changes, so make a new one, or call `assess`, just before you return a block. Everything is kept in memory, at about 500 bytes a block.

## What's proved
These hold for every inventory:
- An offered block is one that the carrier holds. At most 100 of its numbers are assigned or ported out, and none is in aging.
- Every block that's held is listed exactly once, in order, and no other block is. It's offered if it qualifies, and withheld if it doesn't.
- A contamination count is exactly how many of the block's thousand numbers are assigned or ported out, counting a number once if it's both. The excess and the aging count are exact too.
- `assess` gives the same `Assessment` as the plan, and `is_eligible()` is true of it exactly when the plan offers the block.
- Marking or unmarking changes that one status of that one number, and nothing else.
- A new block has no records, even if it was held before. Adding a block again keeps its records, and adding or removing one leaves the others as they were.
- `remove_block`, `mark`, `unmark` and `assess` are refused exactly when the block isn't held. The `NotHeld` names the block that was asked about, or that the number is in, and nothing changes.
- `Number.of` accepts exactly 0 to 999,999,999,999,999,999, and `BlockId.of` exactly 0 to 999,999,999,999,999. `block_of` drops a number's last three digits.
- Every call of the package ends, and none panics.

The claims are at the top of each function, and in [proved.stet](proved.stet).

### Where the proofs stop
They're about what you've recorded. Nothing checks that a number was really issued, that the inventory matches the carrier's own records, or that all of its numbers are written the same way. They don't cover running out of memory or how long a call takes, and they assume the claims of Stet's standard library.

### Checked at run time
If your own code converts an Int with `Number(n)` or `BlockId(n)`, one that's out of range panics there, before it reaches the package. So does a sum or a difference that's out of range, when you pass it. Use `of` for input.

### Only tested
- The wording of `NotHeld`, and the demo.
- The example above, which test/readme.sh takes from this page and runs in a project of its own.
- That a program with `must not panic` can make every call and still be released (test/strict_importer.sh).
- That passing a `Number` for a `BlockId`, or the reverse, doesn't compile (test/mixed_up_ids.sh). A literal can be either.

The tests also compare each method with a plain model, for the lowest block ids, the highest and some with a country code, and check the plan for 200,000 blocks. No test checks how much memory a block takes.
