import ./tests/helpers { mark_run }

fn inventory_of(ids: [BlockId]) -> Inventory {
  var inventory = Inventory.new()
  for id in ids { inventory.add_block(id) }
  inventory
}

expect block_of(212_555_3999) == 212_555_3
expect block_of(212_555_4000) == 212_555_4
expect Number.of(-1) is none and BlockId.of(-1) is none
expect Number.of(999_999_999_999_999_999) is not none
expect Number.of(1_000_000_000_000_000_000) is none
expect BlockId.of(999_999_999_999_999) is not none
expect BlockId.of(1_000_000_000_000_000) is none
expect "{NotHeld { block: 212_555_4 }}" == "block 2125554 isn't in the inventory"

test "a number's statuses are recorded separately" {
  var inventory = inventory_of([212_555_4])
  for status in Status.all { inventory.mark(212_555_4321, status) }

  dropped = each(Status.all)
  inventory.unmark(212_555_4321, dropped)
  for status in Status.all {
    expect inventory.has(212_555_4321, status) == (status != dropped)
  }
}

test "marking twice is the same as marking once" {
  var inventory = inventory_of([212_555_4])
  inventory.mark(212_555_4321, :assigned)
  inventory.mark(212_555_4321, :assigned)
  expect inventory.has(212_555_4321, :assigned)

  inventory.unmark(212_555_4321, :assigned)
  expect not inventory.has(212_555_4321, :assigned)

  inventory.unmark(212_555_4321, :assigned)
  expect not inventory.has(212_555_4321, :assigned)
}

test "a block that isn't held is refused by its full id, and stays out of the inventory" {
  (number, id, message) = each(
    (Number(212_555_3999), BlockId(212_555_3), "block 2125553 isn't in the inventory"),
    (Number(212_555_5000), BlockId(212_555_5), "block 2125555 isn't in the inventory"),
    (Number(999), BlockId(0), "block 0 isn't in the inventory"),
    (Number(1_212_555_4321), BlockId(1_212_555_4), "block 12125554 isn't in the inventory"),
    (
      Number(999_999_999_999_999_999),
      BlockId(999_999_999_999_999),
      "block 999999999999999 isn't in the inventory",
    ),
  )
  status = each(Status.all)
  var inventory = inventory_of([212_555_4])
  expect inventory.mark(number, status) fails NotHeld { block: id }
  expect inventory.unmark(number, status) fails NotHeld { block: id }
  expect inventory.assess(id) fails NotHeld { block: id }
  expect inventory.remove_block(id) fails NotHeld { block: id }
  expect "{NotHeld { block: id }}" == message
  expect inventory == inventory_of([212_555_4])
}

test "adding a block again keeps its records" {
  var inventory = inventory_of([212_555_4])
  inventory.mark(212_555_4321, :aging)
  inventory.add_block(212_555_4)
  expect inventory.has(212_555_4321, :aging)
}

test "a block that's removed comes back empty" {
  var inventory = inventory_of([212_555_4])
  inventory.mark(212_555_4321, :assigned)
  inventory.remove_block(212_555_4)
  expect not inventory.holds(212_555_4)

  inventory.add_block(212_555_4)
  expect not inventory.has(212_555_4321, :assigned)
}

test "the lowest and the highest number can be recorded" {
  number = Number(each(0, 999_999_999_999_999_999))
  var inventory = inventory_of([block_of(number)])
  inventory.mark(number, :ported_out)
  expect inventory.has(number, :ported_out)
}

test "a block may have 100 contaminating numbers, and no more" {
  (count, excess) = each((0, 0), (99, 0), (100, 0), (101, 1), (130, 30), (1000, 900))
  var inventory = inventory_of([212_555_4])
  mark_run(edit inventory, 212_555_4, 0, count, each(Status.assigned, Status.ported_out))

  assessment = inventory.assess(212_555_4)
  expect assessment == Assessment { block: 212_555_4, contamination: count, excess, aging: 0 }
  expect assessment.is_eligible() == (excess == 0)
}

test "assigned and ported-out numbers share the limit, and their overlap counts once" {
  var inventory = inventory_of([212_555_4])
  mark_run(edit inventory, 212_555_4, 50, 70, :assigned)
  mark_run(edit inventory, 212_555_4, 80, 70, :ported_out)
  expect inventory.assess(212_555_4).contamination == 100
  expect inventory.assess(212_555_4).is_eligible()

  inventory.mark(212_555_4999, :ported_out)
  expect not inventory.assess(212_555_4).is_eligible()
}

test "any one number in aging rules out its block, and no other" {
  var inventory = inventory_of([212_555_3, 212_555_4, 212_555_5])
  for number in Number(212_555_4000)..=Number(212_555_4999) {
    inventory.mark(number, :aging)
    assessment = inventory.assess(212_555_4)
    expect assessment == Assessment { block: 212_555_4, contamination: 0, excess: 0, aging: 1 }
    expect not assessment.is_eligible()
    expect inventory.assess(212_555_3).is_eligible() and inventory.assess(212_555_5).is_eligible()

    inventory.unmark(number, :aging)
    expect inventory.assess(212_555_4).is_eligible()
  }
}

expect Inventory.new().assess(212_555_4) fails NotHeld { block: 212_555_4 }

expect Inventory.new().plan() == Plan { offered: [], withheld: [] }

test "a plan lists every block in order, with what stands in its way" {
  var inventory = inventory_of([212_555_7, 212_555_3, 212_555_6, 212_555_4, 212_555_5])
  mark_run(edit inventory, 212_555_3, 0, 100, :assigned)
  mark_run(edit inventory, 212_555_4, 0, 130, :assigned)
  mark_run(edit inventory, 212_555_5, 0, 2, :aging)
  mark_run(edit inventory, 212_555_6, 0, 101, :ported_out)
  inventory.mark(212_555_6000, :aging)

  plan = inventory.plan()
  expect plan.offered == [
    Assessment { block: 212_555_3, contamination: 100, excess: 0, aging: 0 },
    Assessment { block: 212_555_7, contamination: 0, excess: 0, aging: 0 },
  ]
  expect plan.withheld == [
    Assessment { block: 212_555_4, contamination: 130, excess: 30, aging: 0 },
    Assessment { block: 212_555_5, contamination: 0, excess: 0, aging: 2 },
    Assessment { block: 212_555_6, contamination: 101, excess: 1, aging: 1 },
  ]
}
