// What the inventory remembers of a block that has gone to the pool.

import blockdonation { Inventory, Refusal }
import ./carriers { albany }

fn after_donating() -> Inventory {
  var inventory = albany()
  inventory.set_forecast("ALBANY", 1000)
  _ = inventory.donate(518_555_2)
  inventory
}

test "a reload doesn't bring back a donated block" {
  var inventory = after_donating()
  {
    inventory.add_block(518_555_2)
    inventory.set_center(518_555_2, "ALBANY")
  } catch _ {}

  expect inventory.donate(518_555_1) fails Refusal { block: 518_555_1, reason: :short(90) }
  expect inventory.donate(518_555_2) fails Refusal { block: 518_555_2, reason: :not_held }
}
