// Reserving the blocks that a carrier wants to keep, however little they're used.

part of blockdonation

// Reserves a block, whether or not it qualifies or has a center.
pub fn Inventory.reserve(edit self, id: BlockId) fails NotHeld {
  edit holding = @blocks.get(id) else fail NotHeld { block: id }
  holding.is_reserved = true
}

// Ends a block's reservation, if it has one.
pub fn Inventory.release(edit self, id: BlockId) fails NotHeld {
  edit holding = @blocks.get(id) else fail NotHeld { block: id }
  holding.is_reserved = false
}

pub fn Inventory.is_reserved(self, id: BlockId) -> Bool fails NotHeld {
  holding = @blocks.get(id) else fail NotHeld { block: id }
  holding.is_reserved
}
