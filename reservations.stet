// Reserving the blocks that a carrier wants to keep, however little they're used.

part of blockdonation

// The block can't be removed until it's released.
pub data Reserved { block: BlockId }

Reserved is Shown {
  fn text(self) -> Text { "block {@block} can't be removed: it's reserved" }
}

// Keeps a block from being picked, donated or removed. It needn't qualify or have a center.
pub fn Inventory.reserve(edit self, id: BlockId) fails NotHeld {
  claim fails == not (old self).holds(id)
  claim if fails NotHeld { block } { block == id }
  claim if fails { identical(self, old self) }
  claim if succeeds { @reserved(id) }
  claim changes_only(old self, self, [:reservation(id)])

  edit holding = @blocks.get(id) else fail NotHeld { block: id }
  holding.is_reserved = true
}

// Ends a block's reservation, if it has one.
pub fn Inventory.release(edit self, id: BlockId) fails NotHeld {
  claim fails == not (old self).holds(id)
  claim if fails NotHeld { block } { block == id }
  claim if fails { identical(self, old self) }
  claim if succeeds { not @reserved(id) }
  claim changes_only(old self, self, [:reservation(id)])

  edit holding = @blocks.get(id) else fail NotHeld { block: id }
  holding.is_reserved = false
}

pub fn Inventory.is_reserved(self, id: BlockId) -> Bool fails NotHeld {
  claim fails == not @holds(id)
  claim if fails NotHeld { block } { block == id }
  claim if succeeds { result == @reserved(id) }

  holding = @blocks.get(id) else fail NotHeld { block: id }
  holding.is_reserved
}

// The claims about reservations are written in terms of these definitions.

pub spec fn Inventory.reserved(self, id: BlockId) -> Bool {
  @blocks.get(id) is some(holding) and holding.is_reserved
}

pub spec fn keeps_reservations(before: Inventory, after: Inventory) -> Bool {
  every id: BlockId {
    if before.reserved(id) { after.holds(id) and after.reserved(id) }
  }
}
