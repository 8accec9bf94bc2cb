// The two lists of numbers that go with a block, before its donation and after it.

import blockdonation { BlockId, Donated, Handover, Inventory, NotHeld }
import ./helpers { albany, mark_run, numbers, troy }

expect albany().handover(212_555_5) fails NotHeld { block: 212_555_5 }

test "a number that's assigned and ported out isn't ported back, and aging isn't listed" {
  expect troy().handover(518_270_0) == Handover {
    ported_out: numbers(518_270_0005, 518_270_0014),
    port_back: numbers(518_270_0000, 518_270_0004),
  }
}

test "all thousand numbers can be handed over, in the lowest block and the highest" {
  id = BlockId(each(0, 999_999_999_999_999))
  all = numbers(Int(id) * 1000, Int(id) * 1000 + 999)
  var inventory = Inventory.new()
  inventory.add_block(id)
  expect inventory.handover(id) == Handover { ported_out: [], port_back: [] }

  mark_run(edit inventory, id, 0, 1000, :assigned)
  expect inventory.handover(id) == Handover { ported_out: [], port_back: all }

  mark_run(edit inventory, id, 0, 1000, :ported_out)
  expect inventory.handover(id) == Handover { ported_out: all, port_back: [] }
}

test "any one number is found in an otherwise unused block" {
  var inventory = Inventory.new()
  inventory.add_block(212_555_4)
  for number in numbers(212_555_4000, 212_555_4999) {
    inventory.mark(number, :assigned)
    expect inventory.handover(212_555_4) == Handover { ported_out: [], port_back: [number] }

    inventory.unmark(number, :assigned)
  }
}

test "a donated block's lists are those that its donation gave, until it's taken back" {
  given = Handover {
    ported_out: numbers(518_555_2085, 518_555_2094),
    port_back: numbers(518_555_2000, 518_555_2084),
  }

  var inventory = albany()
  inventory.set_forecast("ALBANY", 1000)
  mark_run(edit inventory, 518_555_2, 85, 10, :ported_out)
  expect inventory.donate(518_555_2) == given
  expect inventory.handover(518_555_2) == given

  expect inventory.add_block(518_555_2) fails Donated { block: 518_555_2 }
  expect inventory.handover(518_555_2) == given

  inventory.set_forecast("ALBANY", 0)
  _ = inventory.donate(518_555_1)
  expect inventory.handover(518_555_2) == given
  expect inventory.handover(518_555_1)
    == Handover { ported_out: [], port_back: numbers(518_555_1000, 518_555_1089) }

  inventory.take_back(518_555_2)
  expect inventory.handover(518_555_2) == Handover { ported_out: [], port_back: [] }
}
