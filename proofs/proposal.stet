// Follows a proposal as it tries one center's blocks in turn.

part of blockdonation

spec fn Inventory.is_queue(self, center: Text, queue: [Candidate]) -> Bool {
  @are_all_candidates(center, queue)
    and queue.strictly_sorted((a, b) => is_tried_before(a.assessment, b.assessment))
}

// The first `count` blocks of the queue have been shared between the two lists, by the rule.
spec fn Inventory.has_tried(
  self,
  center: Text,
  queue: [Candidate],
  count: Int,
  picked: [Assessment],
  kept: [Assessment],
) -> Bool {
  opaque

  shares_out(queue, count, picked, kept) and @follows_the_rule(center, picked, kept)
}

spec fn shares_out(
  queue: [Candidate],
  count: Int,
  picked: [Assessment],
  kept: [Assessment],
) -> Bool {
  0 <= count <= queue.size
    and comes_from(queue, count, picked)
    and comes_from(queue, count, kept)
    and every i in 0..count {
      includes_block(picked, queue[i].assessment.block)
        != includes_block(kept, queue[i].assessment.block)
    }
}

spec fn comes_from(queue: [Candidate], count: Int, list: [Assessment]) -> Bool {
  list.all_distinct(it => it.block) and every it in list {
    any i in 0..count { i < queue.size and queue[i].assessment == it }
  }
}

proof fn queue_is_in_turn(
  inventory: Inventory,
  center: Text,
  candidates: [Candidate],
  queue: [Candidate],
) {
  require inventory.are_all_candidates(center, candidates), is_permutation(queue, candidates)
  require queue.sorted((a, b) => is_tried_before(a.assessment, b.assessment))
  claim inventory.is_queue(center, queue) and inventory.has_tried(center, queue, 0, [], [])
}

proof fn trying_the_next(
  inventory: Inventory,
  center: Text,
  queue: [Candidate],
  at: Int,
  picked: [Assessment],
  kept: [Assessment],
) {
  spec next = queue[at].assessment

  require 0 <= at < queue.size, inventory.is_queue(center, queue)
  require inventory.has_tried(center, queue, at, picked, kept)

  claim if not queue[at].is_reserved
      and inventory.can_lose(
        center,
        picked.size + 1,
        inventory.spare_among(picked) + queue[at].spare,
      ) {
    inventory.has_tried(center, queue, at + 1, picked + [next], kept)
  } else {
    inventory.has_tried(center, queue, at + 1, picked, kept + [next])
  }

  sharing_out_the_next(queue, at, picked, kept)
  deciding_the_next(inventory, center, picked, kept, next)
}

proof fn sharing_out_the_next(
  queue: [Candidate],
  at: Int,
  picked: [Assessment],
  kept: [Assessment],
) {
  spec next = queue[at].assessment

  require 0 <= at < queue.size,
    queue.all_distinct(it => it.assessment.block),
    shares_out(queue, at, picked, kept)

  claim shares_out(queue, at + 1, picked + [next], kept)
  claim shares_out(queue, at + 1, picked, kept + [next])
}

proof fn deciding_the_next(
  inventory: Inventory,
  center: Text,
  picked: [Assessment],
  kept: [Assessment],
  next: Assessment,
) {
  require inventory.follows_the_rule(center, picked, kept)
  require every it in picked { is_tried_before(it, next) },
    every it in kept { is_tried_before(it, next) }
  claim if not inventory.reserved(next.block)
      and inventory.can_lose(
        center,
        picked.size + 1,
        inventory.spare_among(picked) + inventory.spare_numbers(next.block),
      ) {
    inventory.follows_the_rule(center, picked + [next], kept)
  } else {
    inventory.follows_the_rule(center, picked, kept + [next])
  }
}

proof fn order_of_id_is_harmless(
  inventory: Inventory,
  queue: [Candidate],
  picked: [Assessment],
  kept: [Assessment],
  center: CenterProposal,
) {
  require inventory.is_queue(center.name, queue),
    inventory.has_tried(center.name, queue, queue.size, picked, kept)
  require is_permutation(center.picked, picked), center.picked.sorted((a, b) => a.block < b.block)
  require is_permutation(center.kept, kept), center.kept.sorted((a, b) => a.block < b.block)
  claim inventory.lists_qualifying(center)
  claim inventory.follows_the_rule(center.name, center.picked, center.kept)
  claim inventory.spare_among(center.picked) == inventory.spare_among(picked)

  prove shares_out(queue, queue.size, picked, kept)
    and inventory.follows_the_rule(center.name, picked, kept)
  prove every id: BlockId {
    includes_block(center.picked, id) == includes_block(picked, id)
      and includes_block(center.kept, id) == includes_block(kept, id)
  }
}
