// Rules that no single function of the package is responsible for. This file is only here for its
// proofs, and the package's users can't import it.

part proofs/following

import ./blockdonation {
  Assessment, BlockId, CenterProposal, Inventory, Number, Refusal, Status, changes_only,
  includes_block, is_tried_before, totals_fall_by_block,
}

// The figures are spelled out, so that a slip in the package's limit can't change them too.

pub proof fn a_number_has_up_to_18_digits(n: Int) {
  claim if 0 <= n <= 999_999_999_999_999_999 {
    Number.of(n) is some(number) and Int(number) == n
  } else {
    Number.of(n) is none
  }
}

pub proof fn a_block_id_has_up_to_15_digits(n: Int) {
  claim if 0 <= n <= 999_999_999_999_999 {
    BlockId.of(n) is some(id) and Int(id) == n
  } else {
    BlockId.of(n) is none
  }
}

// A block that was removed, or went to the pool and is issued again, brings none of its old records
// with it.
pub fn hold_afresh(edit inventory: Inventory, id: BlockId) {
  claim succeeds
  claim inventory.holds(id) and inventory.center(id) is none and not inventory.reserved(id)
  claim every offset in 0..1000 {
    every status: Status { not inventory.has_at(id, offset, status) }
  }

  if inventory.holds(id) {
    inventory.release(id)
    inventory.remove_block(id)
  }

  if inventory.is_donated(id) { inventory.take_back(id) } else { inventory.add_block(id) }
}

// The claims on `plan` start from what it lists. These start from a block, as a planner would.
pub proof fn a_block_is_offered_exactly_when_it_qualifies(inventory: Inventory, id: BlockId) {
  spec qualifies = inventory.contaminating_numbers(id) <= 100 and inventory.aging_numbers(id) == 0

  claim includes_block(inventory.plan().offered, id) == (inventory.holds(id) and qualifies)
  claim includes_block(inventory.plan().withheld, id) == (inventory.holds(id) and not qualifies)
}

// A planner who checks one block gets the same answer as one who reads the whole plan.
pub proof fn assess_agrees_with_the_plan(inventory: Inventory, id: BlockId) {
  claim if inventory.assess(id) returns assessment {
    if assessment.is_eligible() {
      inventory.plan().offered.has(assessment)
    } else {
      inventory.plan().withheld.has(assessment)
    }
  }

  // Which list has the block is already known, and a block has only one exact assessment.
  a_block_is_offered_exactly_when_it_qualifies(inventory, id)
}

// If nothing else changes, all the picked blocks can be donated, in any order, and then none of the
// kept ones can.
pub fn follow_the_proposal(
  edit inventory: Inventory,
  centers: [CenterProposal],
  order: [Assessment],
) fails Refusal {
  proved require inventory.propose() returns _ and inventory.propose().centers == centers
  proved require has_each_pick_once(order, centers)
  claim succeeds
  claim every center in centers {
    every kept in center.kept { not inventory.can_donate(kept.block) }
  }

  spec start = inventory
  prove every center in centers { ends_as_proposed(start, order, center) } by {
    picks_add_up(start, centers, order, center)
  }

  for at, pick in order {
    // Each center has lost just its own picks so far, which are no more than it can spare in all.
    invariant has_donated(start, inventory, order[..at])

    spec before = inventory
    proof next_can_go(start, inventory, centers, order, at)
    _ = inventory.donate(pick.block)
    proof one_more_gone(start, before, inventory, order, at)
  }

  prove every center in centers {
    every kept in center.kept { not inventory.can_donate(kept.block) }
  } by {
    kept_must_stay(start, inventory, order, center, kept)
  }
}

pub spec fn has_each_pick_once(order: [Assessment], centers: [CenterProposal]) -> Bool {
  order.all_distinct(it => it.block)
    and (every it in order {
      any center in centers { center.picked.has(it) }
    })
    and every center in centers {
      every pick in center.picked { order.has(pick) }
    }
}
