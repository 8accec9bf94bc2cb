import blockdonation { EmptyName, NegativeForecast, NotHeld }
import ./helpers { albany }

expect "{EmptyName {}}" == "a rate center's name can't be empty"
expect "{NegativeForecast { forecast: -1 }}" == "a forecast must be 0 or more, not -1"

test "a block can be moved, and takes its records with it" {
  name = each("TROY", "Albany", " ALBANY", " ", "MONTRÉAL")
  var inventory = albany()
  plan = inventory.plan()
  inventory.set_center(518_555_2, name)
  expect inventory.center_of(518_555_2) == name
  expect inventory.center_of(518_555_1) == "ALBANY"
  expect inventory.plan() == plan
}

test "adding a block again keeps its center, unless it was removed" {
  var inventory = albany()
  inventory.add_block(518_555_2)
  expect inventory.center_of(518_555_2) == "ALBANY"

  inventory.remove_block(518_555_2)
  inventory.add_block(518_555_2)
  expect inventory.center_of(518_555_2) is none
}

test "a block that isn't held is refused, and then an empty name" {
  var inventory = albany()
  inventory.set_forecast("ALBANY", 1000)
  proposal = inventory.propose()
  expect inventory.set_center(212_555_5, each("TROY", "")) fails NotHeld { block: 212_555_5 }
  expect inventory.center_of(212_555_5) fails NotHeld { block: 212_555_5 }
  expect inventory.set_center(518_555_0, "") fails EmptyName {}
  expect inventory.center_of(518_555_0) == "ALBANY"
  expect inventory.propose() == proposal
}

test "an empty name is refused for a forecast, and then a negative number" {
  forecast = each(-1, Int.min_value())
  var inventory = albany()
  inventory.set_forecast("ALBANY", 1000)
  proposal = inventory.propose()
  expect inventory.set_forecast("", each(0, forecast)) fails EmptyName {}
  expect inventory.clear_forecast("") fails EmptyName {}
  expect inventory.set_forecast("ALBANY", forecast) fails NegativeForecast { forecast: forecast }
  expect inventory.propose() == proposal
}
