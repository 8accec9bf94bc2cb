// Plans a small carrier's donation, and returns the blocks that its rate center can spare.

import blockdonation { BlockId, Inventory, Number, Status }

fn mark_all(edit inventory: Inventory, first: Number, last: Number, status: Status) {
  for number in first..=last { inventory.mark(number, status) }
}

fn main() {
  var inventory = Inventory.new()

  // Nothing is in use here.
  inventory.add_block(212_555_1)

  // Twenty numbers are both assigned and ported out, so this block is just within the limit.
  inventory.add_block(212_555_2)
  mark_all(edit inventory, 212_555_2000, 212_555_2079, :assigned)
  mark_all(edit inventory, 212_555_2060, 212_555_2099, :ported_out)

  // This one is too busy.
  inventory.add_block(212_555_3)
  mark_all(edit inventory, 212_555_3500, 212_555_3629, :assigned)

  // This one's only customer has left, and the number has to age before it can be used again.
  inventory.add_block(212_555_4)
  inventory.mark(212_555_4321, :assigned)
  inventory.mark(212_555_4321, :aging)
  inventory.unmark(212_555_4321, :assigned)

  // The last two blocks have 1,869 spare numbers, which covers the forecast.
  for id in BlockId(212_555_1)..=BlockId(212_555_4) { inventory.set_center(id, "NEW YORK") }
  inventory.set_forecast("NEW YORK", 1500)

  for center in inventory.propose().centers {
    for pick in center.picked {
      handover = inventory.donate(pick.block)
      Console.print("return {pick.block}: contamination {pick.contamination}")
      Console.print(
        "       {handover.ported_out.size} ported out, {handover.port_back.size} to port back"
      )
    }
  }

  for withheld in inventory.plan().withheld {
    obstacles = "{withheld.excess} over the limit, {withheld.aging} in aging"
    Console.print("keep   {withheld.block}: contamination {withheld.contamination}, {obstacles}")
  }
}
