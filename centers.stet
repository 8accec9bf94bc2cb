// Rate centers. A number can only be used in its own center, so each one needs spares of its own.

part of blockdonation

// How many spare numbers a center must keep.
type Forecast = Int where it >= 0

// How many blocks a center has, and how many spare numbers are in them.
type Stock { blocks: Int = 0, spare: Int = 0 }

// The call was given the empty text as a center's name.
pub data EmptyName {}

EmptyName is Shown {
  fn text(self) -> Text { "a rate center's name can't be empty" }
}

pub data NegativeForecast { forecast: Int }

NegativeForecast is Shown {
  fn text(self) -> Text { "a forecast must be 0 or more, not {@forecast}" }
}

// Puts a block in a center, and takes it out of any other. Names are compared exactly.
pub fn Inventory.set_center(edit self, id: BlockId, center: Str) fails NotHeld | EmptyName {
  edit holding = @blocks.get(id) else fail NotHeld { block: id }
  if center.is_empty() { fail EmptyName {} }
  take_from_stock(edit @stocks, holding)
  holding.center = center
  add_to_stock(edit @stocks, holding)
}

// Returns none for a block that hasn't been put in a center.
pub fn Inventory.center_of(self, id: BlockId) -> Text? fails NotHeld {
  holding = @blocks.get(id) else fail NotHeld { block: id }
  holding.center
}

// Says how many spare numbers a center must keep. That lasts whether or not the center has blocks.
pub fn Inventory.set_forecast(edit self, center: Str, forecast: Int)
    fails EmptyName | NegativeForecast {
  if center.is_empty() { fail EmptyName {} }
  @forecasts[center] = Forecast.of(forecast) else fail NegativeForecast { forecast }
}

// Forgets a center's forecast, if it has one. None of its blocks can be donated without one.
pub fn Inventory.clear_forecast(edit self, center: Str) fails EmptyName {
  if center.is_empty() { fail EmptyName {} }
  @forecasts.swap_remove(center)
}

fn Inventory.stock_of(self, center: Str) -> Stock { @stocks.get(center) else Stock {} }

fn add_to_stock(edit stocks: Map<Text, Stock>, holding: Holding) {
  center = holding.center else return
  edit stock = stocks.get_or_insert(center, Stock {})
  stock.blocks += 1
  stock.spare += holding.block.spare_count()
}

// A center only has an entry while it has a block.
fn take_from_stock(edit stocks: Map<Text, Stock>, holding: Holding) {
  center = holding.center else return
  left = stocks[center].without(holding.block.spare_count())
  if left.blocks == 0 { stocks.swap_remove(center) } else { stocks[center] = left }
}

// What would be left without one block, which has this many spare numbers.
fn Stock.without(self, spare: Int) -> Stock { Stock { blocks: @blocks - 1, spare: @spare - spare } }
