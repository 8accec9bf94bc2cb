import blockdonation { Assessment, BlockId, Handover, Inventory, NotHeld, Number, Reason, Refusal }
import ./helpers { add_to, albany, expect_refused, mark_run, numbers, troy }

expect albany().handover(212_555_5) fails NotHeld { block: 212_555_5 }

test "a number that's assigned and ported out isn't ported back, and aging isn't listed" {
  expect troy().handover(518_270_0) == Handover {
    ported_out: numbers(518_270_0005, 518_270_0014),
    port_back: numbers(518_270_0000, 518_270_0004),
  }
}

test "all thousand numbers can be handed over, in the lowest block and the highest" {
  id = BlockId(each(0, 999_999_999_999_999))
  all = numbers(Int(id) * 1000, Int(id) * 1000 + 999)
  var inventory = Inventory.new()
  inventory.add_block(id)
  expect inventory.handover(id) == Handover { ported_out: [], port_back: [] }

  mark_run(edit inventory, id, 0, 1000, :assigned)
  expect inventory.handover(id) == Handover { ported_out: [], port_back: all }

  mark_run(edit inventory, id, 0, 1000, :ported_out)
  expect inventory.handover(id) == Handover { ported_out: all, port_back: [] }
}

test "any one number is found in an otherwise unused block" {
  var inventory = Inventory.new()
  inventory.add_block(212_555_4)
  for number in numbers(212_555_4000, 212_555_4999) {
    inventory.mark(number, :assigned)
    expect inventory.handover(212_555_4) == Handover { ported_out: [], port_back: [number] }

    inventory.unmark(number, :assigned)
  }
}

test "a refusal gives the first reason that applies" {
  var inventory = Inventory.new()
  expect_refused(edit inventory, 212_555_4, :not_held)

  inventory.add_block(212_555_4)
  mark_run(edit inventory, 212_555_4, 0, 101, :assigned)
  expect_refused(edit inventory, 212_555_4, :unqualified(inventory.assess(212_555_4)))

  inventory.unmark(212_555_4000, :assigned)
  expect_refused(edit inventory, 212_555_4, :no_center)

  inventory.set_center(212_555_4, "TROY")
  expect_refused(edit inventory, 212_555_4, :no_forecast)

  inventory.set_forecast("TROY", 401)
  expect_refused(edit inventory, 212_555_4, :last_block)

  add_to(edit inventory, "TROY", 212_555_5, 600)
  expect_refused(edit inventory, 212_555_4, :short(1))

  inventory.set_forecast("TROY", 400)
  expect inventory.donate(212_555_4) succeeds
}

test "a forecast can be as large as an Int" {
  var inventory = albany()
  inventory.set_forecast("ALBANY", Int.max_value())
  expect_refused(edit inventory, 518_555_0, :short(Int.max_value() - 1820))
}

test "a refusal names its block, and says why" {
  busy = Assessment { block: 212_555_4, contamination: 130, excess: 30, aging: 8 }
  (reason, why) = each(
    (Reason.not_held, "it isn't in the inventory"),
    (Reason.unqualified(busy), "it doesn't qualify, with 30 over the limit and 8 in aging"),
    (Reason.no_center, "it has no rate center"),
    (Reason.no_forecast, "its rate center has no forecast"),
    (Reason.last_block, "it's the last block in its rate center"),
    (Reason.short(91), "its rate center would be 91 short of its forecast"),
    (Reason.reserved, "it's reserved"),
  )
  expect "{Refusal { block: 212_555_4, reason }}" == "block 2125554 can't be donated: {why}"
}
