// Rate centers. A number can only be used in its own center, so each one needs spares of its own.

part of blockdonation

// How many spare numbers a center must keep.
type Forecast = Int where it >= 0

// How many blocks a center has, and how many spare numbers are in them.
type Stock { blocks: Size = 0, spare: Size = 0 }

// The call was given the empty text as a center's name.
pub data EmptyName {}

EmptyName is Shown {
  fn text(self) -> Text { "a rate center's name can't be empty" }
}

pub data NegativeForecast { forecast: Int }

NegativeForecast is Shown {
  fn text(self) -> Text { "a forecast must be 0 or more, not {@forecast}" }
}

// Puts a block in a center, and takes it out of any other. Names are compared exactly.
pub fn Inventory.set_center(edit self, id: BlockId, center: Str) fails NotHeld | EmptyName {
  claim fails == (not (old self).holds(id) or center.is_empty())
  claim (fails NotHeld { .. }) == not (old self).holds(id)
  claim if fails NotHeld { block } { block == id }
  claim if fails { identical(self, old self) }
  claim if succeeds { @center(id) == center }
  claim changes_only(old self, self, [:center(id)])

  proof is_in_stock(self, id)
  proof stock_is_bounded(self, center)
  edit holding = @blocks.get(id) else fail NotHeld { block: id }
  if center.is_empty() { fail EmptyName {} }

  spare = holding.block.spare_count()
  if holding.center is some(previous) { take_from_stock(edit @stocks, previous, spare) }
  add_to_stock(edit @stocks, center, spare)
  holding.center = center
}

// Returns none for a block that hasn't been put in a center.
pub fn Inventory.center_of(self, id: BlockId) -> Text? fails NotHeld {
  claim fails == not @holds(id)
  claim if fails NotHeld { block } { block == id }
  claim if succeeds { result == @center(id) }

  holding = @blocks.get(id) else fail NotHeld { block: id }
  holding.center
}

// Says how many spare numbers a center must keep. That lasts whether or not the center has blocks.
pub fn Inventory.set_forecast(edit self, center: Str, forecast: Int)
    fails EmptyName | NegativeForecast {
  claim fails == (center.is_empty() or forecast < 0)
  claim (fails EmptyName {}) == center.is_empty()
  claim if fails { identical(self, old self) }
  claim if succeeds { @forecast(center) == forecast }
  claim changes_only(old self, self, [:forecast(center)])

  if center.is_empty() { fail EmptyName {} }
  @forecasts[center] = Forecast.of(forecast) else fail NegativeForecast { forecast }
}

// Forgets a center's forecast, if it has one. None of its blocks can be donated without one.
pub fn Inventory.clear_forecast(edit self, center: Str) fails EmptyName {
  claim fails == center.is_empty()
  claim if fails { identical(self, old self) }
  claim if succeeds { @forecast(center) is none }
  claim changes_only(old self, self, [:forecast(center)])

  if center.is_empty() { fail EmptyName {} }
  @forecasts.swap_remove(center)
}

// These two count a block in and out of its center. They're given its count and not the block,
// since an importer's `must not panic` can't rely on a `proved require` that calls our own code.

fn add_to_stock(edit stocks: Map<Text, Stock>, center: Str, spare: Size) {
  proved require is_bounded(counted(stocks, center)) and spare <= block_size
  claim changes_by(old stocks, stocks, center, 1, spare)

  edit stock = stocks.get_or_insert(center, Stock {})
  stock.blocks += 1
  stock.spare += spare
}

fn take_from_stock(edit stocks: Map<Text, Stock>, center: Str, spare: Size) {
  proved require stocks.get(center) is some(held) and held.blocks >= 1 and held.spare >= spare
  claim changes_by(old stocks, stocks, center, -1, -spare)

  edit stock = stocks[center]
  stock.blocks -= 1
  stock.spare -= spare
  if stock.blocks == 0 { stocks.swap_remove(center) }  // Only a center with a block has an entry.
}

// The claims about centers are written in terms of these definitions.

pub spec fn Inventory.center(self, id: BlockId) -> Text? {
  if @blocks.get(id) is some(holding) { holding.center } else { none }
}

pub spec fn Inventory.forecast(self, center: Text) -> Int? {
  if @forecasts.get(center) is some(forecast) { forecast } else { none }
}

// These count afresh each time, one number at a time, and don't look at the running totals.

pub spec fn Inventory.blocks_in(self, center: Text) -> Int {
  @blocks.keys().count(id => @center(id) == center)
}

pub spec fn Inventory.spare_in(self, center: Text) -> Int {
  @blocks.keys().sum(id => if @center(id) == center { @spare_numbers(id) } else { 0 })
}

pub spec fn Inventory.spare_numbers(self, id: BlockId) -> Int {
  range_list(0, 1000).count(offset => @is_spare_at(id, offset))
}

pub spec fn Inventory.is_spare_at(self, id: BlockId, offset: Int) -> Bool {
  not @has_at(id, offset, :assigned)
    and not @has_at(id, offset, :ported_out)
    and not @has_at(id, offset, :aging)
}

// Whether a center would still have a block and its forecast, with so many fewer blocks and spares.
pub spec fn Inventory.can_lose(self, center: Text, blocks: Int, spare: Int) -> Bool {
  @forecast(center) is some(needed)
    and @blocks_in(center) - blocks >= 1
    and @spare_in(center) - spare >= needed
}

// These describe the running totals. Importers aren't given proofs/, so nothing that a type's claim
// or a `proved require` uses can go there.

spec fn is_counted(stocks: Map<Text, Stock>, blocks: Map<BlockId, Holding>, center: Text) -> Bool {
  if stocks.get(center) is some(stock) {
    stock.blocks > 0
      and stock.blocks == recount_blocks(blocks, center)
      and stock.spare == recount_spare(blocks, center)
  } else {
    recount_blocks(blocks, center) == 0 and recount_spare(blocks, center) == 0
  }
}

spec fn counted(stocks: Map<Text, Stock>, center: Text) -> Stock {
  stocks.get(center) else Stock {}
}

spec fn recount_blocks(blocks: Map<BlockId, Holding>, center: Text) -> Int {
  blocks.entry_list().count(entry => entry.value.center == center)
}

spec fn recount_spare(blocks: Map<BlockId, Holding>, center: Text) -> Int {
  claim 0 <= result <= block_size * recount_blocks(blocks, center)

  blocks.entry_list().sum(entry => spare_for(entry.value, center))
}

spec fn spare_for(holding: Holding, center: Text) -> Int {
  if holding.center == center { holding.block.spare_below(block_size) } else { 0 }
}

// A Map has fewer than 2^32 entries, so the totals are far from overflowing.
spec fn is_bounded(stock: Stock) -> Bool {
  stock.blocks <= 1 << 32 and stock.spare <= block_size << 32
}
