// The call that returns one block to the pool, and its reasons for refusing.

part of blockdonation

// A donation that was refused.
pub data Refusal { block: BlockId, reason: Reason }

// If several of these apply, the first is given.
pub type Reason =
  | not_held
  | unqualified(Assessment)  // Its `excess` and `aging` say what's in the way.
  | no_center
  | no_forecast
  | last_block
  | short(Int)  // The center would have this many fewer spare numbers than its forecast.
  | reserved    // It could go if it were released.

Refusal is Shown {
  fn text(self) -> Text {
    why = match @reason {
      :not_held => "it isn't in the inventory"
      :unqualified(it) =>
        "it doesn't qualify, with {it.excess} over the limit and {it.aging} in aging"
      :no_center => "it has no rate center"
      :no_forecast => "its rate center has no forecast"
      :last_block => "it's the last block in its rate center"
      :short(count) => "its rate center would be {count} short of its forecast"
      :reserved => "it's reserved"
    }

    "block {@block} can't be donated: {why}"
  }
}

// Checks a block as things stand now, whether or not it was proposed. If it may go, this records
// it as donated and no longer held, and returns its numbers to hand over.
pub fn Inventory.donate(edit self, id: BlockId) -> Handover fails Refusal {
  // The pool gets no block that it mustn't, and no center is left without numbers for a customer.
  claim if succeeds { (old self).qualifies(id) and (old self).has_no_aging(id) }
  claim if succeeds {
    (old self).center(id) is some(center)
      and @blocks_in(center) >= 1
      and @forecast(center) is some(needed)
      and @spare_in(center) >= needed
  }

  claim if (old self).reserved(id) { fails }
  claim succeeds == (old self).can_donate(id)
  claim if fails Refusal { block, reason } {
    block == id and (old self).is_first_reason(id, reason)
  }

  claim if fails { identical(self, old self) }
  claim if succeeds {
    (old self).is_handover_of(id, result) and @handover_given(id) == result
  }

  claim if succeeds {
    @has_forgotten(id) and totals_fall_by_block(old self, self, id)
  }

  claim changes_only(old self, self, [:whole_block(id), :donation(id)])

  holding = @blocks.get(id) else fail Refusal { block: id, reason: :not_held }
  assessment = @assess_held(id, holding.block)
  if not assessment.is_eligible() { fail Refusal { block: id, reason: :unqualified(assessment) } }

  center = holding.center else fail Refusal { block: id, reason: :no_center }
  forecast = @forecasts.get(center) else fail Refusal { block: id, reason: :no_forecast }
  proof is_in_stock(self, id)
  proof stock_is_exact(self, center)
  proof spare_agrees(self, id, holding.block)
  stock = @stocks[center]
  if stock.blocks == 1 { fail Refusal { block: id, reason: :last_block } }

  // None of the block's numbers is in aging, so all that don't contaminate it are spare.
  proof the_rest_are_spare(self, id)
  left = stock.spare - (block_size - assessment.contamination)
  if left < forecast { fail Refusal { block: id, reason: :short(forecast - left) } }

  // This comes last, so that `:reserved` tells the caller that releasing the block is enough.
  if holding.is_reserved { fail Refusal { block: id, reason: :reserved } }

  handover = handover_of(id, holding.block)
  @drop_block(id)
  @donated[id] = handover
  prove every name: Text { stock_matches_recount(@stocks, @blocks, name) }
  proof totals_follow_stock(old self, self, id)
  handover
}

// The claims above are written in terms of these definitions.

pub spec fn Inventory.can_donate(self, id: BlockId) -> Bool {
  @qualifies(id)
    and not @reserved(id)
    and @center(id) is some(center)
    and @can_lose(center, 1, @spare_numbers(id))
}

pub spec fn Inventory.is_first_reason(self, id: BlockId, reason: Reason) -> Bool {
  if not @holds(id) { return reason is :not_held }
  if not @qualifies(id) {
    return reason is :unqualified(it) and it.block == id and @is_described_by(it)
  }

  center = @center(id) else return reason is :no_center
  needed = @forecast(center) else return reason is :no_forecast
  if @blocks_in(center) == 1 { return reason is :last_block }
  missing = needed - (@spare_in(center) - @spare_numbers(id))
  if missing > 0 { return reason is :short(count) and count == missing }
  reason is :reserved and @reserved(id)
}

// The block's center has lost one block and that block's spare numbers, and other centers nothing.
pub spec fn totals_fall_by_block(before: Inventory, after: Inventory, id: BlockId) -> Bool {
  every center: Text {
    (blocks, spare) = if before.center(id) == center {
      (1, before.spare_numbers(id))
    } else {
      (0, 0)
    }

    after.blocks_in(center) == before.blocks_in(center) - blocks
      and after.spare_in(center) == before.spare_in(center) - spare
  }
}
