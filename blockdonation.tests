fn inventory_of(ids: [BlockId]) -> Inventory {
  var inventory = Inventory.new()
  for id in ids { inventory.add_block(id) }
  inventory
}

expect block_of(212_555_3999) == 212_555_3
expect block_of(212_555_4000) == 212_555_4
expect Number.of(-1) is none and BlockId.of(-1) is none
expect "{NotHeld { block: 212_555_4 }}" == "block 2125554 isn't in the inventory"

test "a number's statuses are recorded separately" {
  var inventory = inventory_of([212_555_4])
  for status in Status.all { inventory.mark(212_555_4321, status) }

  dropped = each(Status.all)
  inventory.unmark(212_555_4321, dropped)
  for status in Status.all {
    expect inventory.has(212_555_4321, status) == (status != dropped)
  }
}

test "marking twice is the same as marking once" {
  var inventory = inventory_of([212_555_4])
  inventory.mark(212_555_4321, :assigned)
  inventory.mark(212_555_4321, :assigned)
  expect inventory.has(212_555_4321, :assigned)

  inventory.unmark(212_555_4321, :assigned)
  expect not inventory.has(212_555_4321, :assigned)

  inventory.unmark(212_555_4321, :assigned)
  expect not inventory.has(212_555_4321, :assigned)
}

test "a block that isn't held is refused, and stays out of the inventory" {
  var inventory = inventory_of([212_555_4])
  expect inventory.mark(212_555_5000, :assigned) fails NotHeld { block: 212_555_5 }
  expect inventory.unmark(212_555_3999, :aging) fails NotHeld { block: 212_555_3 }
  expect inventory.remove_block(212_555_5) fails NotHeld { block: 212_555_5 }
  expect inventory == inventory_of([212_555_4])
}

test "adding a block again keeps its records" {
  var inventory = inventory_of([212_555_4])
  inventory.mark(212_555_4321, :aging)
  inventory.add_block(212_555_4)
  expect inventory.has(212_555_4321, :aging)
}

test "a block that's removed comes back empty" {
  var inventory = inventory_of([212_555_4])
  inventory.mark(212_555_4321, :assigned)
  inventory.remove_block(212_555_4)
  expect not inventory.holds(212_555_4)

  inventory.add_block(212_555_4)
  expect not inventory.has(212_555_4321, :assigned)
}

test "the lowest and the highest number can be recorded" {
  number = Number(each(0, 999_999_999_999_999_999))
  var inventory = inventory_of([block_of(number)])
  inventory.mark(number, :ported_out)
  expect inventory.has(number, :ported_out)
}
