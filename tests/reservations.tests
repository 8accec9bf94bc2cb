import blockdonation { NotHeld, Refusal, Reserved }
import ./helpers { albany, ids, only_center }

expect "{Reserved { block: 518_555_2 }}" == "block 5185552 can't be removed: it's reserved"

test "a reservation lasts until its block is released" {
  var inventory = albany()
  inventory.reserve(518_555_2)
  inventory.reserve(518_555_2)
  inventory.add_block(518_555_2)
  inventory.set_center(518_555_2, "TROY")
  inventory.mark(518_555_2999, :aging)
  inventory.unmark(518_555_2999, :aging)
  expect inventory.is_reserved(518_555_2)
  expect not inventory.is_reserved(518_555_0) and not inventory.is_reserved(518_555_1)

  inventory.release(518_555_2)
  expect not inventory.is_reserved(518_555_2)

  inventory.release(518_555_2)
  expect not inventory.is_reserved(518_555_2)

  inventory.reserve(518_555_2)
  inventory.release(518_555_2)
  inventory.remove_block(518_555_2)
  inventory.add_block(518_555_2)
  expect not inventory.is_reserved(518_555_2)
}

test "a block that isn't held can't be reserved, released or asked about" {
  var inventory = albany()
  expect inventory.reserve(212_555_5) fails NotHeld { block: 212_555_5 }
  expect inventory.release(212_555_5) fails NotHeld { block: 212_555_5 }
  expect inventory.is_reserved(212_555_5) fails NotHeld { block: 212_555_5 }
  expect not inventory.holds(212_555_5)

  inventory.add_block(212_555_5)
  expect not inventory.is_reserved(212_555_5)
}

test "correcting a reserved block's records doesn't let it go to the pool" {
  var inventory = albany()
  inventory.set_forecast("ALBANY", 1000)
  inventory.reserve(518_555_2)
  expect inventory.remove_block(518_555_2) fails Reserved { block: 518_555_2 }
  expect inventory.is_reserved(518_555_2) and inventory.center_of(518_555_2) == "ALBANY"
  expect inventory.assess(518_555_2).contamination == 90

  inventory.add_block(518_555_2)
  inventory.set_center(518_555_2, "ALBANY")
  center = only_center(inventory)
  expect ids(center.picked) == [518_555_1] and center.spare_after == 1820
  expect inventory.donate(518_555_2) fails Refusal { block: 518_555_2, reason: :reserved }

  inventory.release(518_555_2)
  inventory.remove_block(518_555_2)
  expect only_center(inventory).spare == 1820
}

test "a reserved block can't be removed, even if it has no center and doesn't qualify" {
  var inventory = albany()
  inventory.add_block(212_555_4)
  inventory.mark(212_555_4321, :aging)
  inventory.reserve(212_555_4)
  expect inventory.remove_block(212_555_4) fails Reserved { block: 212_555_4 }
  expect inventory.remove_block(212_555_5) fails NotHeld { block: 212_555_5 }
}
