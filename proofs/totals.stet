// Shows that a center's running totals are what a recount of its blocks would give.

part of blockdonation

spec fn changes_by(
  before: Map<Text, Stock>,
  after: Map<Text, Stock>,
  center: Text,
  blocks: Int,
  spare: Int,
) -> Bool {
  was = stock_of(before, center)
  (every other: Text { other == center or after.get(other) == before.get(other) })
    and after.has(center) == (was.blocks + blocks != 0)
    and if after.get(center) is some(stock) {
      stock.blocks == was.blocks + blocks and stock.spare == was.spare + spare
    }
}

proof fn stock_is_bounded(inventory: Inventory, center: Text) {
  claim is_bounded(stock_of(inventory.stocks, center))
}

proof fn is_in_stock(inventory: Inventory, id: BlockId) {
  claim if inventory.blocks.get(id) is some(holding) and holding.center is some(center) {
    inventory.stocks.get(center) is some(stock)
      and is_bounded(stock)
      and stock.blocks >= 1
      and stock.spare >= holding.block.spare_below(block_size)
  }

  holding = inventory.blocks.get(id) else return
  center = holding.center else return
  rest = without_block(inventory.blocks, id)
  prove recount_spare(rest, center)
    == recount_spare(inventory.blocks, center) - spare_for(holding, center)
}

spec fn without_block(blocks: Map<BlockId, Holding>, id: BlockId) -> Map<BlockId, Holding> {
  var rest = blocks
  rest.swap_remove(id)
  rest
}

proof fn spare_changes_at(before: Block, after: Block, offset: Offset, end: Int) {
  require 0 <= end <= block_size
  require every other in 0..block_size {
    other == offset or after.is_spare(other) == before.is_spare(other)
  }

  claim after.spare_below(end) - before.spare_below(end)
    == if offset >= end or after.is_spare(offset) == before.is_spare(offset) {
      0
    } else if after.is_spare(offset) {
      1
    } else {
      -1
    }

  if end > 0 { spare_changes_at(before, after, offset, end - 1) }
}

spec fn has_exact_stock(inventory: Inventory, center: Text) -> Bool {
  stock = stock_of(inventory.stocks, center)
  stock.blocks == inventory.blocks_in(center) and stock.spare == inventory.spare_in(center)
}

proof fn stock_is_exact(inventory: Inventory, center: Text) {
  claim has_exact_stock(inventory, center)
  claim inventory.stocks.has(center) == (inventory.blocks_in(center) > 0)

  prove stock_matches_recount(inventory.stocks, inventory.blocks, center)
  prove every entry in inventory.blocks.entry_list() {
    inventory.center(entry.key) == entry.value.center
      and inventory.spare_numbers(entry.key) == entry.value.block.spare_below(block_size)
  } by {
    spare_agrees(inventory, entry.key, entry.value.block)
  }
}

proof fn totals_follow_stock(before: Inventory, after: Inventory, id: BlockId) {
  require before.center(id) is some(center)
    and stock_of(before.stocks, center).blocks > 1
    and changes_by(before.stocks, after.stocks, center, -1, -before.spare_numbers(id))
  claim totals_fall_by_block(before, after, id)

  prove every name: Text {
    has_exact_stock(before, name) and has_exact_stock(after, name)
  } by {
    stock_is_exact(before, name)
    stock_is_exact(after, name)
  }
}
