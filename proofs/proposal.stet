// Describes the blocks that a proposal tries in one center.

part of blockdonation

// These are all of the center's qualifying blocks, each just once.
spec fn Inventory.are_candidates(self, center: Text, candidates: [Candidate]) -> Bool {
  @are_sound(center, candidates) and every id: BlockId {
    if @center(id) == center and @qualifies(id) { names_block(candidates, id) }
  }
}

spec fn Inventory.are_sound(self, center: Text, candidates: [Candidate]) -> Bool {
  candidates.all_distinct(it => it.assessment.block) and every it in candidates {
    @is_candidate(center, it.assessment) and it.spare == @spare_numbers(it.assessment.block)
  }
}

spec fn names_block(candidates: [Candidate], id: BlockId) -> Bool {
  any candidate in candidates { candidate.assessment.block == id }
}
