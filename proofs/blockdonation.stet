// Relates a block's own counts to what the inventory says about that block's telephone numbers.

part of blockdonation

proof fn counts_agree(inventory: Inventory, id: BlockId, block: Block) {
  require inventory.blocks.get(id) == block
  claim inventory.contaminating_numbers(id) == block.contaminating_below(block_size)
  claim inventory.aging_numbers(id) == block.aging_below(block_size)

  prove every offset in 0..block_size {
    every status: Status {
      inventory.has_at(id, offset, status) == block.holds(offset, status)
    }
  }
}
