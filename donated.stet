// What's remembered of the blocks that have gone to the pool.

part of blockdonation

// Whether the block was donated through this inventory. One that was only removed wasn't.
pub fn Inventory.is_donated(self, id: BlockId) -> Bool {
  claim if result { not @holds(id) }

  @donated.has(id)
}

// The claims about donated blocks are written in terms of these definitions.

pub spec fn same_donations(before: Inventory, after: Inventory) -> Bool {
  every id: BlockId { after.is_donated(id) == before.is_donated(id) }
}

pub spec fn same_other_donations(before: Inventory, after: Inventory, id: BlockId) -> Bool {
  every other: BlockId {
    other == id or after.is_donated(other) == before.is_donated(other)
  }
}
