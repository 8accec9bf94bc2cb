// Relates a block's own counts to what the inventory says about that block's telephone numbers.

part of blockdonation

proof fn counts_agree(inventory: Inventory, id: BlockId, block: Block) {
  require inventory.blocks.get(id)?.block == block
  claim inventory.contaminating_numbers(id) == block.contaminating_below(block_size)
  claim inventory.aging_numbers(id) == block.aging_below(block_size)

  prove every offset in 0..block_size {
    every status: Status {
      inventory.has_at(id, offset, status) == block.has_at(offset, status)
    }
  }
}

proof fn spare_agrees(inventory: Inventory, id: BlockId, block: Block) {
  require inventory.blocks.get(id)?.block == block
  claim inventory.spare_numbers(id) == block.spare_below(block_size)
}

proof fn aging_is_counted(inventory: Inventory, number: Number) {
  require inventory.has(number, :aging)
  claim inventory.aging_numbers(block_of(number)) > 0

  id = block_of(number)
  offsets = range_list(0, 1000)
  prove inventory.has_at(id, offsets[offset_of(number)], :aging)
}

proof fn zero_means_no_aging(inventory: Inventory, id: BlockId) {
  claim if inventory.aging_numbers(id) == 0 { inventory.has_no_aging(id) }

  prove every number: Number {
    if inventory.has(number, :aging) { inventory.aging_numbers(block_of(number)) > 0 }
  } by {
    if inventory.has(number, :aging) { aging_is_counted(inventory, number) }
  }
}

proof fn the_rest_are_spare(inventory: Inventory, id: BlockId) {
  require inventory.aging_numbers(id) == 0
  claim inventory.spare_numbers(id) == 1000 - inventory.contaminating_numbers(id)
}
