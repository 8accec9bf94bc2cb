// When a donation is refused, and the reason that it's given.

import blockdonation { Assessment, Inventory, Reason, Refusal }
import ./helpers { add_to, albany, expect_refused, mark_run }

test "a refusal gives the first reason that applies" {
  var inventory = Inventory.new()
  expect_refused(edit inventory, 212_555_4, :not_held)

  inventory.add_block(212_555_4)
  mark_run(edit inventory, 212_555_4, 0, 101, :assigned)
  expect_refused(edit inventory, 212_555_4, :unqualified(inventory.assess(212_555_4)))

  inventory.unmark(212_555_4000, :assigned)
  expect_refused(edit inventory, 212_555_4, :no_center)

  inventory.set_center(212_555_4, "TROY")
  expect_refused(edit inventory, 212_555_4, :no_forecast)

  inventory.set_forecast("TROY", 401)
  expect_refused(edit inventory, 212_555_4, :last_block)

  add_to(edit inventory, "TROY", 212_555_5, 600)
  expect_refused(edit inventory, 212_555_4, :short(1))

  inventory.set_forecast("TROY", 400)
  expect inventory.donate(212_555_4) succeeds
}

test "a forecast can be as large as an Int" {
  var inventory = albany()
  inventory.set_forecast("ALBANY", Int.max_value())
  expect_refused(edit inventory, 518_555_0, :short(Int.max_value() - 1820))
}

test "a refusal names its block, and says why" {
  busy = Assessment { block: 212_555_4, contamination: 130, excess: 30, aging: 8 }
  (reason, why) = each(
    (Reason.not_held, "it isn't in the inventory"),
    (Reason.unqualified(busy), "it doesn't qualify, with 30 over the limit and 8 in aging"),
    (Reason.no_center, "it has no rate center"),
    (Reason.no_forecast, "its rate center has no forecast"),
    (Reason.last_block, "it's the last block in its rate center"),
    (Reason.short(91), "its rate center would be 91 short of its forecast"),
    (Reason.reserved, "it's reserved"),
  )
  expect "{Refusal { block: 212_555_4, reason }}" == "block 2125554 can't be donated: {why}"
}
