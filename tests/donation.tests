import blockdonation { BlockId, Handover, Inventory, NotHeld, Number }
import ./carriers { albany, mark_run, troy }

fn numbers(first: Int, last: Int) -> List<Number> {
  List.filled_by(last - first + 1, n => Number(first + n))
}

expect albany().handover(212_555_5) fails NotHeld { block: 212_555_5 }

test "a number that's assigned and ported out isn't ported back, and aging isn't listed" {
  expect troy().handover(518_270_0) == Handover {
    ported_out: numbers(518_270_0005, 518_270_0014),
    port_back: numbers(518_270_0000, 518_270_0004),
  }
}

test "all thousand numbers can be handed over, in the lowest block and the highest" {
  id = BlockId(each(0, 999_999_999_999_999))
  all = numbers(Int(id) * 1000, Int(id) * 1000 + 999)
  var inventory = Inventory.new()
  inventory.add_block(id)
  expect inventory.handover(id) == Handover { ported_out: [], port_back: [] }

  mark_run(edit inventory, id, 0, 1000, :assigned)
  expect inventory.handover(id) == Handover { ported_out: [], port_back: all }

  mark_run(edit inventory, id, 0, 1000, :ported_out)
  expect inventory.handover(id) == Handover { ported_out: all, port_back: [] }
}

test "any one number is found in an otherwise unused block" {
  var inventory = Inventory.new()
  inventory.add_block(212_555_4)
  for number in numbers(212_555_4000, 212_555_4999) {
    inventory.mark(number, :assigned)
    expect inventory.handover(212_555_4) == Handover { ported_out: [], port_back: [number] }

    inventory.unmark(number, :assigned)
  }
}
