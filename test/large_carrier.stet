// Plans for a carrier of 200 million numbers, about half of them in use, and checks every answer.

import blockdonation { Assessment, BlockId, Inventory, Number }

const block_count = 200_000

// Block `id` gets `id % 1000` contaminating numbers, and every seventh block gets one in aging.
fn large_inventory() -> Inventory {
  var inventory = Inventory.new()
  for id in reverse 0..block_count {
    inventory.add_block(BlockId(id))
    for n in 0..id % 1000 {
      inventory.mark(Number(id * 1000 + n), if n % 3 == 0 { :ported_out } else { :assigned })
    }

    if id % 7 == 0 { inventory.mark(Number(id * 1000 + 999), :aging) }
  }

  inventory
}

fn main() -> u8 {
  var offered = List<Assessment>(), withheld = List<Assessment>()
  for id in 0..block_count {
    contamination = id % 1000
    excess = max(contamination - 100, 0)
    aging = if id % 7 == 0 { 1 } else { 0 }
    expected = Assessment { block: BlockId(id), contamination, excess, aging }
    if excess == 0 and aging == 0 { offered.push(expected) } else { withheld.push(expected) }
  }

  plan = large_inventory().plan()
  if plan.offered != offered or plan.withheld != withheld {
    Log.line("the plan isn't the one that was expected")
    return 1
  }

  0
}
