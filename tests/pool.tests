// What the inventory remembers of a block that has gone to the pool.

import blockdonation { BlockId, Donated, Handover, Inventory, NotDonated, NotHeld, Refusal }
import ./helpers { albany, expect_refused, ids, numbers, only_center }

expect "{Donated { block: 518_555_2 }}" == "block 5185552 can't be added: it was donated"
expect "{NotDonated { block: 518_555_2 }}" == "block 5185552 can't be taken back: it isn't donated"

fn after_donating() -> Inventory {
  var inventory = albany()
  inventory.set_forecast("ALBANY", 1000)
  _ = inventory.donate(518_555_2)
  inventory
}

test "a donated block's records are gone, but for its lists" {
  var inventory = after_donating()
  expect not inventory.has(518_555_2000, :assigned)
  expect inventory.unmark(518_555_2000, :assigned) fails NotHeld { block: 518_555_2 }
  expect inventory.assess(518_555_2) fails NotHeld { block: 518_555_2 }
  expect inventory.center_of(518_555_2) fails NotHeld { block: 518_555_2 }
  expect inventory.reserve(518_555_2) fails NotHeld { block: 518_555_2 }
  expect inventory.release(518_555_2) fails NotHeld { block: 518_555_2 }
  expect inventory.is_reserved(518_555_2) fails NotHeld { block: 518_555_2 }
  expect inventory.handover(518_555_2).port_back == numbers(518_555_2000, 518_555_2089)
}

test "a reload doesn't bring back a donated block" {
  var inventory = after_donating()
  expect inventory.is_donated(518_555_2) and not inventory.holds(518_555_2)
  expect not inventory.is_donated(518_555_1) and not inventory.is_donated(212_555_5)

  expect inventory.add_block(518_555_2) fails Donated { block: 518_555_2 }
  expect inventory.set_center(518_555_2, "ALBANY") fails NotHeld { block: 518_555_2 }
  expect inventory.mark(518_555_2000, :assigned) fails NotHeld { block: 518_555_2 }
  expect inventory.remove_block(518_555_2) fails NotHeld { block: 518_555_2 }
  expect inventory.donate(518_555_2) fails Refusal { block: 518_555_2, reason: :not_held }
  expect inventory.is_donated(518_555_2)

  plan = inventory.plan()
  expect plan.offered == albany().plan().offered[..2] and plan.withheld.is_empty()
  expect inventory.propose().centers.map(it => (it.spare, it.picked.size)) == [(1820, 0)]
  expect inventory.donate(518_555_1) fails Refusal { block: 518_555_1, reason: :short(90) }
}

test "a block that's taken back is a new one, and can be donated again" {
  no_numbers = Handover { ported_out: [], port_back: [] }
  var inventory = after_donating()
  inventory.take_back(518_555_2)
  expect inventory.holds(518_555_2) and not inventory.is_donated(518_555_2)
  expect inventory.assess(518_555_2).contamination == 0
  expect inventory.center_of(518_555_2) is none and not inventory.is_reserved(518_555_2)
  expect inventory.handover(518_555_2) == no_numbers
  expect inventory.take_back(518_555_2) fails NotDonated { block: 518_555_2 }

  inventory.set_center(518_555_2, "ALBANY")
  center = only_center(inventory)
  expect (center.spare, center.spare_after) == (2820, 1820)
  expect ids(center.picked) == [518_555_2]

  expect inventory.donate(518_555_2) == no_numbers
  expect inventory.handover(518_555_2) == no_numbers
  expect inventory.add_block(518_555_2) fails Donated { block: 518_555_2 }
}

test "a second donation gives only the numbers that were marked since the block came back" {
  var inventory = after_donating()
  inventory.take_back(518_555_2)
  inventory.set_center(518_555_2, "ALBANY")
  inventory.mark(518_555_2500, :assigned)
  inventory.mark(518_555_2501, :ported_out)
  center = only_center(inventory)
  expect (center.spare, center.spare_after) == (2818, 1820) and ids(center.picked) == [518_555_2]

  given = Handover { ported_out: [518_555_2501], port_back: [518_555_2500] }
  expect inventory.donate(518_555_2) == given
  expect inventory.handover(518_555_2) == given
}

test "taking one block back leaves another donated, and its old center as it was" {
  var inventory = albany()
  inventory.set_forecast("ALBANY", 0)
  _ = inventory.donate(518_555_1)
  _ = inventory.donate(518_555_2)
  inventory.take_back(518_555_2)
  expect inventory.is_donated(518_555_1)
  expect inventory.handover(518_555_1).port_back == numbers(518_555_1000, 518_555_1089)
  expect ids(inventory.propose().unplaced) == [518_555_2]

  center = only_center(inventory)
  expect center.name == "ALBANY" and center.spare == 910
  expect center.picked.is_empty() and ids(center.kept) == [518_555_0]
  expect_refused(edit inventory, 518_555_2, :no_center)
  expect_refused(edit inventory, 518_555_0, :last_block)
}

test "a block that's removed, held or unknown can't be taken back" {
  var inventory = albany()
  inventory.set_forecast("ALBANY", 1000)
  inventory.remove_block(518_555_1)
  id = BlockId(each(518_555_1, 518_555_0, 212_555_5))
  expect inventory.take_back(id) fails NotDonated { block: id }
  expect inventory.center_of(518_555_0) == "ALBANY"
  expect inventory.assess(518_555_0).contamination == 90
  expect not inventory.holds(518_555_1) and not inventory.holds(212_555_5)

  expect inventory.handover(518_555_1) fails NotHeld { block: 518_555_1 }
  expect inventory.add_block(518_555_1) succeeds
}

test "a block whose donation was refused isn't donated" {
  var inventory = albany()
  inventory.set_forecast("ALBANY", 2500)
  expect inventory.donate(518_555_2) fails Refusal { block: 518_555_2, reason: :short(680) }
  expect not inventory.is_donated(518_555_2)

  inventory.add_block(518_555_2)
  expect inventory.center_of(518_555_2) == "ALBANY"
  expect inventory.assess(518_555_2).contamination == 90
}
