// Rate centers. A number can only be used in its own center, so each one needs spares of its own.

part of blockdonation

// How many spare numbers a center must keep.
type Forecast = Int where it >= 0

// The call was given the empty text as a center's name.
pub data EmptyName {}

EmptyName is Shown {
  fn text(self) -> Text { "a rate center's name can't be empty" }
}

pub data NegativeForecast { forecast: Int }

NegativeForecast is Shown {
  fn text(self) -> Text { "a forecast must be 0 or more, not {@forecast}" }
}

// Puts a block in a center, and takes it out of any other. Names are compared exactly.
pub fn Inventory.set_center(edit self, id: BlockId, center: Str) fails NotHeld | EmptyName {
  claim fails == (not (old self).holds(id) or center.is_empty())
  claim (fails NotHeld { .. }) == not (old self).holds(id)
  claim if fails NotHeld { block } { block == id }
  claim if fails { identical(self, old self) }
  claim if succeeds { @center(id) == center }
  claim changes_only(old self, self, [:center(id)])

  // A block that isn't held is reported before an empty name.
  if center.is_empty() and @holds(id) { fail EmptyName {} }
  @move_block(id, center)
}

// Returns none for a block that hasn't been put in a center.
pub fn Inventory.center_of(self, id: BlockId) -> Text? fails NotHeld {
  claim fails == not @holds(id)
  claim if fails NotHeld { block } { block == id }
  claim if succeeds { result == @center(id) }

  holding = @blocks.get(id) else fail NotHeld { block: id }
  holding.center
}

// Says how many spare numbers a center must keep. That lasts whether or not the center has blocks.
pub fn Inventory.set_forecast(edit self, center: Str, forecast: Int)
    fails EmptyName | NegativeForecast {
  claim fails == (center.is_empty() or forecast < 0)
  claim (fails EmptyName {}) == center.is_empty()
  claim if fails { identical(self, old self) }
  claim if succeeds { @forecast(center) == forecast }
  claim changes_only(old self, self, [:forecast(center)])

  if center.is_empty() { fail EmptyName {} }
  @forecasts[center] = Forecast.of(forecast) else fail NegativeForecast { forecast }
}

// Forgets a center's forecast, if it has one. None of its blocks can be donated without one.
pub fn Inventory.clear_forecast(edit self, center: Str) fails EmptyName {
  claim fails == center.is_empty()
  claim if fails { identical(self, old self) }
  claim if succeeds { @forecast(center) is none }
  claim changes_only(old self, self, [:forecast(center)])

  if center.is_empty() { fail EmptyName {} }
  @forecasts.swap_remove(center)
}

// The claims about centers are written in terms of these definitions.

pub spec fn Inventory.center(self, id: BlockId) -> Text? {
  if @blocks.get(id) is some(holding) { holding.center } else { none }
}

pub spec fn Inventory.forecast(self, center: Text) -> Int? {
  if @forecasts.get(center) is some(forecast) { forecast } else { none }
}

// These count afresh each time, one number at a time, and don't look at the running totals.

pub spec fn Inventory.blocks_in(self, center: Text) -> Int {
  @blocks.keys().count(id => @center(id) == center)
}

pub spec fn Inventory.spare_in(self, center: Text) -> Int {
  @blocks.keys().sum(id => if @center(id) == center { @spare_numbers(id) } else { 0 })
}

pub spec fn Inventory.spare_numbers(self, id: BlockId) -> Int {
  range_list(0, 1000).count(offset => @is_spare_at(id, offset))
}

pub spec fn Inventory.is_spare_at(self, id: BlockId, offset: Int) -> Bool {
  not @has_at(id, offset, :assigned)
    and not @has_at(id, offset, :ported_out)
    and not @has_at(id, offset, :aging)
}

// Whether a center would still have a block and its forecast, with so many fewer blocks and spares.
pub spec fn Inventory.can_lose(self, center: Text, blocks: Int, spare: Int) -> Bool {
  @forecast(center) is some(needed)
    and @blocks_in(center) - blocks >= 1
    and @spare_in(center) - spare >= needed
}
