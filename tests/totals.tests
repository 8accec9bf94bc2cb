// A center's totals follow its blocks, and the statuses of their numbers.

import ./helpers { albany, expect_refused, ids, mark_run, only_center }

test "a center's spare numbers follow its records, and its blocks as they come and go" {
  var inventory = albany()
  inventory.set_forecast("ALBANY", 2000)
  expect_refused(edit inventory, 518_555_0, :short(180))

  mark_run(edit inventory, 518_555_1, 80, 20, :aging)
  expect_refused(edit inventory, 518_555_0, :short(190))

  inventory.unmark(518_555_1000, :assigned)
  inventory.unmark(518_555_1080, :assigned)  // This one is still in aging.
  inventory.set_center(518_555_1, "ALBANY")
  expect_refused(edit inventory, 518_555_0, :short(189))

  inventory.set_center(518_555_1, "TROY")
  expect_refused(edit inventory, 518_555_0, :short(1090))

  inventory.remove_block(518_555_2)
  expect_refused(edit inventory, 518_555_0, :last_block)

  inventory.clear_forecast("ALBANY")
  expect_refused(edit inventory, 518_555_0, :no_forecast)
}

test "a block's spare numbers move with it, and a forecast outlasts its center's blocks" {
  var inventory = albany()
  inventory.set_forecast("ALBANY", 1000)
  inventory.set_forecast("TROY", 0)
  inventory.set_center(518_555_2, "TROY")
  inventory.add_block(518_555_2)
  expect inventory.center_of(518_555_2) == "TROY"
  expect inventory.propose().centers.map(it => (it.name, it.spare, it.picked.size))
    == [("ALBANY", 1820, 0), ("TROY", 910, 0)]

  inventory.remove_block(518_555_2)
  inventory.add_block(518_555_2)
  expect inventory.center_of(518_555_2) is none
  expect inventory.propose().centers.map(it => (it.name, it.spare, it.shortfall))
    == [("ALBANY", 1820, 0), ("TROY", 0, 0)]
}

test "what was marked before a block had a center counts once it has one" {
  var inventory = albany()
  inventory.set_forecast("ALBANY", 1000)
  inventory.add_block(212_555_4)
  mark_run(edit inventory, 212_555_4, 0, 10, :assigned)
  inventory.unmark(212_555_4009, :assigned)
  inventory.mark(212_555_4500, :aging)
  inventory.set_center(212_555_4, "ALBANY")
  var center = only_center(inventory)
  expect (center.spare, center.spare_after) == (3720, 1900)
  expect ids(center.picked) == [518_555_1, 518_555_2]

  inventory.unmark(212_555_4500, :aging)
  center = only_center(inventory)
  expect (center.spare, center.spare_after) == (3721, 1820)
  expect ids(center.picked) == [212_555_4, 518_555_2]
}

test "a center with no forecast is no longer listed once its last block has moved out" {
  var inventory = albany()
  inventory.set_forecast("ALBANY", 1000)
  inventory.set_center(518_555_2, "TROY")
  inventory.clear_forecast("TROY")
  centers = inventory.propose().centers
  expect centers.map(it => (it.name, it.spare, it.picked.size))
    == [("ALBANY", 1820, 0), ("TROY", 910, 0)]
  expect centers[1].forecast is none and ids(centers[1].kept) == [518_555_2]

  inventory.set_center(518_555_2, "ALBANY")
  center = only_center(inventory)
  expect center.name == "ALBANY" and center.spare == 2730 and ids(center.picked) == [518_555_2]
}
