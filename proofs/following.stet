// Tracks the centers' totals while a proposal's picks are donated one at a time.

part of proved

spec fn blocks_from(start: Inventory, name: Text, gone: [Assessment]) -> Int {
  gone.count(it => start.center(it.block) == name)
}

spec fn spare_from(start: Inventory, name: Text, gone: [Assessment]) -> Int {
  gone.sum(it => if start.center(it.block) == name { start.spare_numbers(it.block) } else { 0 })
}

spec fn is_unchanged(before: Inventory, after: Inventory, id: BlockId) -> Bool {
  after.center(id) == before.center(id)
    and after.reserved(id) == before.reserved(id)
    and after.qualifies(id) == before.qualifies(id)
    and after.spare_numbers(id) == before.spare_numbers(id)
}

spec fn has_donated(start: Inventory, now: Inventory, gone: [Assessment]) -> Bool {
  (every id: BlockId {
    if includes_block(gone, id) { not now.holds(id) } else { is_unchanged(start, now, id) }
  })
    and every name: Text {
      now.forecast(name) == start.forecast(name)
        and now.blocks_in(name) == start.blocks_in(name) - blocks_from(start, name, gone)
        and now.spare_in(name) == start.spare_in(name) - spare_from(start, name, gone)
    }
}

spec fn ends_as_proposed(start: Inventory, order: [Assessment], center: CenterProposal) -> Bool {
  blocks_from(start, center.name, order) == center.picked.size
    and spare_from(start, center.name, order) == start.spare_among(center.picked)
}

proof fn picks_add_up(
  start: Inventory,
  centers: [CenterProposal],
  order: [Assessment],
  center: CenterProposal,
) {
  require has_each_pick_once(order, centers), centers.has(center)
  require every it in centers { start.meets_proposal_rules(it) }
  require centers.strictly_sorted((a, b) => a.name < b.name)
  claim ends_as_proposed(start, order, center)

  own = order.filter(it => start.center(it.block) == center.name)
  prove every it in own { center.picked.has(it) }
  prove every it in center.picked { own.has(it) }
  prove own.all_distinct(it => it.block)
  prove center.picked.all_distinct(it => it.block)
  same_members_are_permuted(own, center.picked)
  prove start.spare_among(own) == start.spare_among(center.picked)
}

proof fn same_members_are_permuted(a: [Assessment], b: [Assessment]) {
  require a.all_distinct(it => it.block), b.all_distinct(it => it.block)
  require every it in a { b.has(it) }, every it in b { a.has(it) }
  claim is_permutation(a, b)
}

proof fn next_can_go(
  start: Inventory,
  now: Inventory,
  centers: [CenterProposal],
  order: [Assessment],
  at: Int,
) {
  require 0 <= at < order.size,
    has_donated(start, now, order[..at]),
    has_each_pick_once(order, centers)
  require every it in centers {
    start.meets_proposal_rules(it) and ends_as_proposed(start, order, it)
  }

  claim now.can_donate(order[at].block)

  pick = order[at]
  center = centers.first_where(it => it.picked.has(pick)) else return

  // The pick hasn't gone yet, so it's still as the proposal found it.
  prove not includes_block(order[..at], pick.block)
  prove start.is_candidate(center.name, pick) and not start.reserved(pick.block)
  prove is_unchanged(start, now, pick.block)
  prove blocks_from(start, center.name, order[..at + 1]) <= blocks_from(start, center.name, order)

  // The picks that are still to come can only take more spare numbers away.
  prove spare_from(start, center.name, order[at + 1..]) >= 0
  prove spare_from(start, center.name, order[..at + 1]) <= spare_from(start, center.name, order)
}

proof fn one_more_gone(
  start: Inventory,
  before: Inventory,
  after: Inventory,
  order: [Assessment],
  at: Int,
) {
  require 0 <= at < order.size,
    has_donated(start, before, order[..at]),
    before.holds(order[at].block)
  require after.has_forgotten(order[at].block), totals_fall_by_block(before, after, order[at].block)
  require changes_only(before, after, [:whole_block(order[at].block), :donation(order[at].block)])
  claim has_donated(start, after, order[..at + 1])

  prove every id: BlockId { id == order[at].block or is_unchanged(before, after, id) } by {
    if id != order[at].block { others_are_unchanged(before, after, order[at].block, id) }
  }
}

proof fn others_are_unchanged(before: Inventory, after: Inventory, gone: BlockId, id: BlockId) {
  require changes_only(before, after, [:whole_block(gone), :donation(gone)])
  require id != gone
  claim is_unchanged(before, after, id)

  prove every offset: Int {
    every status: Status {
      after.has_at(id, offset, status) == before.has_at(id, offset, status)
    }
  }
}

proof fn kept_must_stay(
  start: Inventory,
  now: Inventory,
  order: [Assessment],
  center: CenterProposal,
  kept: Assessment,
) {
  require has_donated(start, now, order),
    start.meets_proposal_rules(center),
    ends_as_proposed(start, order, center)
  require center.kept.has(kept)
  claim not now.can_donate(kept.block)

  prove center.picked.sum(pick => if is_tried_before(pick, kept) {
    start.spare_numbers(pick.block)
  } else {
    0
  }) <= start.spare_among(center.picked)
}
