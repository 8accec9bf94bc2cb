// Helpers that the tests share, and the inventories that they start from. There are no tests here.

import blockdonation {
  Assessment, BlockId, CenterProposal, Inventory, Number, Reason, Refusal, Status,
}

pub fn numbers(first: Int, last: Int) -> List<Number> {
  List.filled_by(last - first + 1, n => Number(first + n))
}

pub fn ids(assessments: [Assessment]) -> List<BlockId> { assessments.map(it => it.block) }

pub fn only_center(inventory: Inventory) -> CenterProposal {
  centers = inventory.propose().centers
  expect centers.size == 1
  centers[0]
}

pub fn expect_refused(edit inventory: Inventory, id: BlockId, reason: Reason) {
  plan = inventory.plan()
  expect inventory.donate(id) fails Refusal { block: id, reason: reason }
  expect inventory.plan() == plan
}

// Gives a status to `count` of a block's numbers, from the one that ends in `first`.
pub fn mark_run(edit inventory: Inventory, id: BlockId, first: Int, count: Int, status: Status) {
  for offset in first..first + count { inventory.mark(Number(Int(id) * 1000 + offset), status) }
}

// Adds a block to a center, with its lowest numbers assigned.
pub fn add_to(edit inventory: Inventory, center: Str, id: BlockId, assigned: Int) {
  inventory.add_block(id)
  inventory.set_center(id, center)
  mark_run(edit inventory, id, 0, assigned, :assigned)
}

// In TROY's one block, 000 to 009 are assigned, 005 to 014 ported out and 012 to 019 in aging.
pub fn troy() -> Inventory {
  var inventory = Inventory.new()
  add_to(edit inventory, "TROY", 518_270_0, 10)
  mark_run(edit inventory, 518_270_0, 5, 10, :ported_out)
  mark_run(edit inventory, 518_270_0, 12, 8, :aging)
  inventory
}

// ALBANY has three blocks with 910 spare numbers each.
pub fn albany() -> Inventory {
  var inventory = Inventory.new()
  for id in BlockId(518_555_0)..=BlockId(518_555_2) { add_to(edit inventory, "ALBANY", id, 90) }
  inventory
}

// UTICA has an unused block, one at the limit and one over it, with 2,400 spare numbers in all.
pub fn utica() -> Inventory {
  var inventory = Inventory.new()
  add_to(edit inventory, "UTICA", 315_555_0, 0)
  add_to(edit inventory, "UTICA", 315_555_1, 100)
  add_to(edit inventory, "UTICA", 315_555_2, 500)
  inventory
}
