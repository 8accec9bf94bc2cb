import blockdonation { Assessment, BlockId, NotHeld, Refusal, Reserved }
import ./helpers { albany, expect_refused, ids, only_center, utica }

expect "{Reserved { block: 518_555_2 }}" == "block 5185552 can't be removed: it's reserved"

test "a reservation lasts until its block is released" {
  var inventory = albany()
  inventory.reserve(518_555_2)
  inventory.reserve(518_555_2)
  inventory.add_block(518_555_2)
  inventory.set_center(518_555_2, "TROY")
  inventory.mark(518_555_2999, :aging)
  inventory.unmark(518_555_2999, :aging)
  expect inventory.is_reserved(518_555_2)
  expect not inventory.is_reserved(518_555_0) and not inventory.is_reserved(518_555_1)

  inventory.release(518_555_2)
  expect not inventory.is_reserved(518_555_2)

  inventory.release(518_555_2)
  expect not inventory.is_reserved(518_555_2)

  inventory.reserve(518_555_2)
  inventory.release(518_555_2)
  inventory.remove_block(518_555_2)
  inventory.add_block(518_555_2)
  expect not inventory.is_reserved(518_555_2)
}

test "a block that isn't held can't be reserved, released or asked about" {
  var inventory = albany()
  expect inventory.reserve(212_555_5) fails NotHeld { block: 212_555_5 }
  expect inventory.release(212_555_5) fails NotHeld { block: 212_555_5 }
  expect inventory.is_reserved(212_555_5) fails NotHeld { block: 212_555_5 }
  expect not inventory.holds(212_555_5)

  inventory.add_block(212_555_5)
  expect not inventory.is_reserved(212_555_5)
}

test "correcting a reserved block's records doesn't let it go to the pool" {
  var inventory = albany()
  inventory.set_forecast("ALBANY", 1000)
  inventory.reserve(518_555_2)
  expect inventory.remove_block(518_555_2) fails Reserved { block: 518_555_2 }
  expect inventory.is_reserved(518_555_2) and inventory.center_of(518_555_2) == "ALBANY"
  expect inventory.assess(518_555_2).contamination == 90

  inventory.add_block(518_555_2)
  inventory.set_center(518_555_2, "ALBANY")
  center = only_center(inventory)
  expect ids(center.picked) == [518_555_1] and center.spare_after == 1820
  expect inventory.donate(518_555_2) fails Refusal { block: 518_555_2, reason: :reserved }

  inventory.release(518_555_2)
  inventory.remove_block(518_555_2)
  expect only_center(inventory).spare == 1820
}

test "a reserved block can't be removed, even if it has no center and doesn't qualify" {
  var inventory = albany()
  inventory.add_block(212_555_4)
  inventory.mark(212_555_4321, :aging)
  inventory.reserve(212_555_4)
  expect inventory.remove_block(212_555_4) fails Reserved { block: 212_555_4 }
  expect inventory.remove_block(212_555_5) fails NotHeld { block: 212_555_5 }
}

test "the next block is picked in place of a reserved one, until that's released" {
  var inventory = albany()
  inventory.set_forecast("ALBANY", 1000)
  inventory.reserve(518_555_2)
  var center = only_center(inventory)
  expect ids(center.picked) == [518_555_1] and ids(center.kept) == [518_555_0, 518_555_2]
  expect (center.spare, center.spare_after) == (2730, 1820)
  expect ids(inventory.plan().offered) == [518_555_0, 518_555_1, 518_555_2]

  inventory.release(518_555_2)
  center = only_center(inventory)
  expect ids(center.picked) == [518_555_2] and ids(center.kept) == [518_555_0, 518_555_1]
}

test "a reserved block can be the one block that its center keeps" {
  var inventory = albany()
  inventory.set_forecast("ALBANY", 0)
  inventory.reserve(518_555_2)
  center = only_center(inventory)
  expect ids(center.picked) == [518_555_0, 518_555_1] and ids(center.kept) == [518_555_2]
  expect center.spare_after == 910
}

test "if every block is reserved, none is picked, and none can be donated" {
  all: List<BlockId> = [518_555_0, 518_555_1, 518_555_2]
  var inventory = albany()
  inventory.set_forecast("ALBANY", 0)
  for id in all { inventory.reserve(id) }

  center = only_center(inventory)
  expect center.picked.is_empty() and ids(center.kept) == all and center.spare_after == 2730
  for id in all {
    expect inventory.donate(id) fails Refusal { block: id, reason: :reserved }
  }
}

test "a reserved block is only listed as kept if it qualifies" {
  var inventory = utica()
  inventory.set_forecast("UTICA", 1400)
  inventory.reserve(315_555_0)
  center = only_center(inventory)
  expect ids(center.picked) == [315_555_1] and ids(center.kept) == [315_555_0]
  expect center.spare_after == 1500

  inventory.reserve(315_555_2)
  expect only_center(inventory) == center
}

test "a block can be reserved before it has a center, and its spares then cover the forecast" {
  var inventory = albany()
  inventory.set_forecast("ALBANY", 1000)
  inventory.add_block(212_555_4)
  inventory.reserve(212_555_4)
  expect ids(inventory.propose().unplaced) == [212_555_4]

  inventory.set_center(212_555_4, "ALBANY")
  center = only_center(inventory)
  expect ids(center.picked) == [518_555_0, 518_555_1, 518_555_2] and ids(center.kept) == [212_555_4]
  expect (center.spare, center.spare_after) == (3730, 1000)
}

test "a reserved block is refused until it's released, and any other reason comes first" {
  var inventory = albany()
  inventory.reserve(518_555_2)
  expect_refused(edit inventory, 518_555_2, :no_forecast)

  inventory.set_forecast("ALBANY", 1821)
  expect_refused(edit inventory, 518_555_2, :short(1))

  inventory.set_forecast("ALBANY", 1820)
  expect_refused(edit inventory, 518_555_2, :reserved)
  expect inventory.is_reserved(518_555_2)

  inventory.release(518_555_2)
  expect inventory.donate(518_555_2) succeeds
}

test "a reserved block that stops qualifying is refused for that, and still can't be removed" {
  var inventory = albany()
  inventory.set_forecast("ALBANY", 1000)
  inventory.reserve(518_555_2)
  inventory.mark(518_555_2999, :aging)
  assessment = Assessment { block: 518_555_2, contamination: 90, excess: 0, aging: 1 }
  expect_refused(edit inventory, 518_555_2, :unqualified(assessment))
  expect inventory.remove_block(518_555_2) fails Reserved { block: 518_555_2 }

  center = only_center(inventory)
  expect (center.spare, center.spare_after) == (2729, 1819)
  expect ids(center.picked) == [518_555_1] and ids(center.kept) == [518_555_0]
}
