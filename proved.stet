// Rules that no single function of the package is responsible for. This file is only here for its
// proofs, and the package's users can't import it.

import ./blockdonation { BlockId, Inventory, Number, Status }

// The figures are spelled out, so that a slip in the package's limit can't change them too.

pub proof fn a_number_has_up_to_18_digits(n: Int) {
  claim if 0 <= n <= 999_999_999_999_999_999 {
    Number.of(n) is some(number) and Int(number) == n
  } else {
    Number.of(n) is none
  }
}

pub proof fn a_block_id_has_up_to_15_digits(n: Int) {
  claim if 0 <= n <= 999_999_999_999_999 {
    BlockId.of(n) is some(id) and Int(id) == n
  } else {
    BlockId.of(n) is none
  }
}

// A block that went back to the pool and is issued again brings none of its old records with it.
pub fn remove_then_add(edit inventory: Inventory, id: BlockId) {
  claim inventory.holds(id)
  claim every offset in 0..1000 {
    every status: Status { not inventory.has_at(id, offset, status) }
  }

  if inventory.holds(id) { inventory.remove_block(id) }
  inventory.add_block(id)
}
