// The blocks that have gone to the pool: asking whether one has, and taking it back.

part of blockdonation

// The block can't be added, since it's been donated and hasn't been taken back.
pub data Donated { block: BlockId }

Donated is Shown {
  fn text(self) -> Text { "block {@block} can't be added: it was donated" }
}

// The block can't be taken back, since it isn't donated.
pub data NotDonated { block: BlockId }

NotDonated is Shown {
  fn text(self) -> Text { "block {@block} can't be taken back: it isn't donated" }
}

// Whether the block was donated through this inventory, and hasn't been taken back since.
pub fn Inventory.is_donated(self, id: BlockId) -> Bool {
  claim result == (@handover_given(id) is not none)
  claim if result { not @holds(id) }

  @donated.has(id)
}

// Records that the pool has issued a donated block to the carrier again. It's held as a new block,
// with no center, no reservation and none of its numbers in use.
pub fn Inventory.take_back(edit self, id: BlockId) fails NotDonated {
  claim succeeds == (old self).is_donated(id)
  claim if fails NotDonated { block } { block == id }
  claim if fails { identical(self, old self) }
  claim if succeeds { @holds(id) }
  claim not @is_donated(id)
  claim changes_only(old self, self, [:held(id), :donation(id)])

  if not @is_donated(id) { fail NotDonated { block: id } }
  @donated.swap_remove(id)
  @blocks[id] = Holding { block: Block.new() }
}
