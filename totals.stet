// Each center's running totals, which save a donation from recounting its center.
//
// A claim on `Inventory` says that the totals always equal a recount. They can only move when a
// number's status changes, a block changes center or a block leaves, since a new block has no
// center. The three methods here make those changes, and each adjusts the totals as it does.

part of blockdonation

// How many blocks a center has, and how many spare numbers are in them.
type Stock { blocks: Size = 0, spare: Size = 0 }

// This is inline so that `mark` and `unmark`, which run for every number, each get a faster copy.
inline fn Inventory.set_status(edit self, number: Number, status: Status, is_set: Bool)
    fails NotHeld {
  id = block_of(number)
  offset = offset_of(number)
  proof is_in_stock(self, id)
  edit holding = @blocks.get(id) else fail NotHeld { block: id }

  spec before = holding.block
  was_set = holding.block.has(offset, status)
  holding.block.set(offset, status, is_set)
  proof spare_changes_at(before, holding.block, offset, block_size)

  // A number stops being spare with its first status, and is spare again when it loses its last.
  center = holding.center else return
  if was_set != is_set and not holding.block.has_other_status(offset, status) {
    adjust_stock(edit @stocks, center, 0, if is_set { -1 } else { 1 })
  }
}

fn Inventory.move_block(edit self, id: BlockId, center: Str) fails NotHeld {
  proof is_in_stock(self, id)
  proof stock_is_bounded(self, center)
  edit holding = @blocks.get(id) else fail NotHeld { block: id }

  spare = holding.block.spare_count()
  if holding.center is some(previous) { adjust_stock(edit @stocks, previous, -1, -spare) }
  adjust_stock(edit @stocks, center, 1, spare)
  holding.center = center
}

// Forgets a block, if it's held, and all of its records.
fn Inventory.drop_block(edit self, id: BlockId) {
  proof is_in_stock(self, id)
  holding = @blocks.swap_remove(id) else return
  if holding.center is some(center) {
    adjust_stock(edit @stocks, center, -1, -holding.block.spare_count())
  }
}

// Nothing else writes the totals. This is given counts and not a block, since an importer's
// `must not panic` can't rely on a `proved require` that calls our own code.
inline fn adjust_stock(edit stocks: Map<Text, Stock>, center: Str, blocks: Int, spare: Int) {
  proved require -1 <= blocks <= 1 and -block_size <= spare <= block_size
  proved require is_bounded(stock_of(stocks, center))
  proved require if stocks.get(center) is some(held) { held.blocks >= 1 } else { blocks == 1 }
  proved require stock_of(stocks, center).spare + spare >= 0
  claim changes_by(old stocks, stocks, center, blocks, spare)

  // A center has an entry only while it has a block.
  edit stock = if blocks > 0 { stocks.get_or_insert(center, Stock {}) } else { stocks[center] }
  stock.blocks += blocks
  stock.spare += spare
  if blocks < 0 and stock.blocks == 0 { stocks.swap_remove(center) }
}

// These describe the running totals. Importers aren't given proofs/, so nothing that a type's claim
// or a `proved require` uses can go there.

spec fn stock_matches_recount(
  stocks: Map<Text, Stock>,
  blocks: Map<BlockId, Holding>,
  center: Text,
) -> Bool {
  if stocks.get(center) is some(stock) {
    stock.blocks > 0
      and stock.blocks == recount_blocks(blocks, center)
      and stock.spare == recount_spare(blocks, center)
  } else {
    recount_blocks(blocks, center) == 0 and recount_spare(blocks, center) == 0
  }
}

spec fn stock_of(stocks: Map<Text, Stock>, center: Text) -> Stock {
  stocks.get(center) else Stock {}
}

spec fn recount_blocks(blocks: Map<BlockId, Holding>, center: Text) -> Int {
  blocks.entry_list().count(entry => entry.value.center == center)
}

spec fn recount_spare(blocks: Map<BlockId, Holding>, center: Text) -> Int {
  claim 0 <= result <= block_size * recount_blocks(blocks, center)

  blocks.entry_list().sum(entry => spare_for(entry.value, center))
}

spec fn spare_for(holding: Holding, center: Text) -> Int {
  if holding.center == center { holding.block.spare_below(block_size) } else { 0 }
}

// A Map has fewer than 2^32 entries, so the totals are far from overflowing.
spec fn is_bounded(stock: Stock) -> Bool {
  stock.blocks <= 1 << 32 and stock.spare <= block_size << 32
}
