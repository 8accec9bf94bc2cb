# blockdonation

A Stet package that tracks a carrier's telephone numbers, and works out which thousand-blocks it may return to the pool. A block qualifies if at most 100 of its numbers are assigned or ported out, and none is in aging.

Add it to your project with `stet add PATH/TO/THIS/FOLDER telecom/blockdonation`, and then:

```stet
import telecom/blockdonation { Inventory }

fn main() {
  var inventory = Inventory.new()
  inventory.add_block(212_555_4)  // This runs from 212-555-4000 to 212-555-4999.
  inventory.add_block(212_555_5)
  inventory.mark(212_555_4321, :assigned)
  inventory.mark(212_555_4321, :ported_out)  // It's the same number, so it counts once.
  inventory.mark(212_555_5000, :aging)

  plan = inventory.plan()
  for offer in plan.offered {
    Console.print("return {offer.block}: contamination {offer.contamination}")
  }

  for kept in plan.withheld {
    Console.print("keep {kept.block}: {kept.excess} over the limit, {kept.aging} in aging")
  }
}
```

That prints:

    return 2125554: contamination 1
    keep 2125555: 0 over the limit, 1 in aging

[demo/main.stet](demo/main.stet) is a longer program to start from.

## Calls
A `Number` is a telephone number's digits, and a `BlockId` is all but the last three of them. `block_of(number)` gives a number's block. To check an Int from outside, use `Number.of(n)` or `BlockId.of(n)`, which return none if it's negative or too long (a number has up to 18 digits). Write all of an inventory's numbers the same way, with or without a country code.

| Method of `Inventory` | What it does |
|-|-|
| `add_block(id)` | Records that the carrier holds a block. A block that's already held keeps its records. |
| `remove_block(id)` | Forgets a block and its records, whether or not it qualifies. |
| `holds(id)` | Says whether the block is in the inventory. |
| `mark(number, status)`, `unmark(number, status)` | Sets or clears `:assigned`, `:ported_out` or `:aging`, and leaves the other two alone. Doing it twice is the same as once. |
| `has(number, status)` | Says whether the number has that status. |
| `assess(id)` | Returns one block's `Assessment`. |
| `plan()` | Returns every block's `Assessment`, in the lists `offered` and `withheld`, each in order of block id. |

An `Assessment` has the `block`, its `contamination`, the `excess` of that over 100, how many numbers are in `aging`, and `is_eligible()`.

`remove_block`, `mark`, `unmark` and `assess` fail with `NotHeld` if the block isn't in the inventory. A newly added block counts as unused, so mark its numbers before you plan. Everything is kept in memory, at about 500 bytes a block.

## What's proved
These hold for every inventory:
- An offered block is one that the carrier holds. At most 100 of its numbers are assigned or ported out, and none is in aging.
- Every block that's held is listed exactly once, in order. A block is only withheld if it's over the limit or has a number in aging.
- A contamination count is exactly how many of the block's thousand numbers are assigned or ported out, counting a number once if it's both. The excess and the aging count are exact too.
- Marking or unmarking changes that one status of that one number, and nothing else. It's refused exactly when the block isn't held, and then changes nothing.
- A new block has no records, and adding or removing a block leaves the others as they were.
- No call of the package panics.

The tests also compare the package with a plain model, and check the plan for 200,000 blocks. The wording of `NotHeld` and the demo are only tested. Nothing checks that a number was really issued, or that the inventory matches the carrier's own records.
