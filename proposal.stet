// Choosing which blocks each rate center can spare.

part of blockdonation

pub data Proposal {
  centers: List<CenterProposal>,  // Those with a block or a forecast, by name in character order.
  unplaced: List<Assessment>,     // The blocks that have no center, in order of id.
}

// Each of the center's qualifying blocks is in `picked` or `kept`, which are in order of id.
pub data CenterProposal {
  name: Text,
  forecast: Int?,
  spare: Int,        // How many numbers in its blocks have no status.
  spare_after: Int,  // How many of those are left once the picked blocks have gone.
  shortfall: Int,    // How far `spare` is below the forecast, which is 0 if it isn't.
  picked: List<Assessment>,
  kept: List<Assessment>,
}

// A qualifying block, and how many spare numbers its center would lose with it.
type Candidate { assessment: Assessment, spare: Size, is_reserved: Bool }

// Picks the blocks to donate in each center, and passes over those that are reserved. The proposal
// is a snapshot, and changes nothing.
pub fn Inventory.propose(self) -> Proposal {
  // A reserved block is never picked.
  claim every center in result.centers {
    every pick in center.picked { not @reserved(pick.block) }
  }

  claim every center in result.centers { @meets_proposal_rules(center) }
  claim every name: Text {
    result.centers.any(it => it.name == name) == @knows_center(name)
  }

  claim result.centers.strictly_sorted((a, b) => a.name < b.name)
  claim @lists_unplaced(result.unplaced)

  candidates = @candidates_by_center()
  names = @center_names()
  var centers = List<CenterProposal>()
  for at, name in names {
    invariant centers.size == at and every i in 0..at { centers[i].name == names[i] }

    centers.push(@propose_for(name, candidates.get(name) else []))
  }

  Proposal { centers, unplaced: @unplaced() }
}

fn Inventory.propose_for(self, name: Str, candidates: [Candidate]) -> CenterProposal {
  proved require @are_all_candidates(name, candidates)
  claim result.name == name and @meets_proposal_rules(result)

  forecast = @forecasts.get(name)
  stock = @stocks.get(name) else Stock {}
  queue = candidates.sorted_by(it => turn_of(it.assessment))
  proof stock_is_exact(self, name)
  proof queue_is_in_turn(self, name, candidates, queue)

  var left = stock, picked = List<Assessment>(), kept = List<Assessment>()
  for at, candidate in queue {
    invariant left.blocks == stock.blocks - picked.size
    invariant left.spare == stock.spare - @spare_among(picked)
    invariant @has_tried(name, queue, at, picked, kept)

    proof trying_the_next(self, name, queue, at, picked, kept)
    can_spare =
      forecast is some(needed) and left.blocks > 1 and left.spare - candidate.spare >= needed
    if can_spare and not candidate.is_reserved {
      left = Stock { blocks: left.blocks - 1, spare: left.spare - candidate.spare }
      picked.push(candidate.assessment)
    } else {
      kept.push(candidate.assessment)
    }
  }

  spec in_turn = (picked, kept)
  picked.sort_by(it => it.block)
  kept.sort_by(it => it.block)
  spare = stock.spare
  shortfall = if forecast is some(needed) and needed > spare { needed - spare } else { 0 }
  center = CenterProposal {
    name,
    forecast,
    spare,
    spare_after: left.spare,
    shortfall,
    picked,
    kept,
  }

  proof order_of_id_is_harmless(self, queue, in_turn.0, in_turn.1, center)
  center
}

// The least contaminated block is tried first, and the highest id among equals.
fn turn_of(assessment: Assessment) -> (Int, Int) {
  (assessment.contamination, -Int(assessment.block))
}

fn Inventory.center_names(self) -> List<Text> {
  claim every name: Text { result.has(name) == @knows_center(name) } by {
    stock_is_exact(self, name)
  }

  claim result.strictly_sorted((a, b) => a < b)

  Set.of(@stocks.keys() + @forecasts.keys()).keys().sorted()
}

fn Inventory.candidates_by_center(self) -> Map<Text, List<Candidate>> {
  claim every name: Text { @are_all_candidates(name, result.get(name) else []) }

  var candidates = Map<Text, List<Candidate>>()
  for id, holding in @blocks {
    invariant every name: Text { @are_distinct_candidates(name, candidates.get(name) else []) }
    invariant every name: Text {
      every done: BlockId {
        names_block(candidates.get(name) else [], done)
          == (@center(done) == name and @qualifies(done) and not _rest.has(done))
      }
    }

    center = holding.center else continue
    assessment = @assess_held(id, holding.block)
    if not assessment.is_eligible() { continue }

    proof spare_agrees(self, id, holding.block)
    spare = holding.block.spare_count()
    candidate = Candidate { assessment, spare, is_reserved: holding.is_reserved }
    candidates.get_or_insert(center, []).push(candidate)
  }

  candidates
}

fn Inventory.unplaced(self) -> List<Assessment> {
  claim @lists_unplaced(result)

  var unplaced = List<Assessment>()
  for id, holding in @blocks {
    invariant every done: BlockId {
      includes_block(unplaced, done)
        == (@holds(done) and @center(done) is none and not _rest.has(done))
    }

    invariant unplaced.all_distinct(it => it.block)

    if holding.center is none { unplaced.push(@assess_held(id, holding.block)) }
  }

  unplaced.sort_by(it => it.block)
  unplaced
}

// The claims above are written in terms of these definitions.

// This is the proposal that the rules give for the center: its figures, its blocks and its picks.
pub spec fn Inventory.meets_proposal_rules(self, center: CenterProposal) -> Bool {
  @has_exact_figures(center)
    and @lists_qualifying(center)
    and @follows_the_rule(center.name, center.picked, center.kept)
}

// The center can lose all the picked blocks together, and none of them is reserved. Each kept one
// is reserved, or had to be passed over.
pub spec fn Inventory.follows_the_rule(
  self,
  center: Text,
  picked: [Assessment],
  kept: [Assessment],
) -> Bool {
  (picked.is_empty() or @can_lose(center, picked.size, @spare_among(picked)))
    and (every it in picked { not @reserved(it.block) })
    and every it in kept { @reserved(it.block) or @is_passed_over(center, picked, it) }
}

pub spec fn Inventory.has_exact_figures(self, center: CenterProposal) -> Bool {
  center.forecast == @forecast(center.name)
    and center.spare == @spare_in(center.name)
    and center.spare_after == center.spare - @spare_among(center.picked)
    and center.shortfall == max((center.forecast else 0) - center.spare, 0)
}

// Each of the center's qualifying blocks is picked or kept, just once, and no other block is.
pub spec fn Inventory.lists_qualifying(self, center: CenterProposal) -> Bool {
  is_ascending(center.picked)
    and is_ascending(center.kept)
    and (every it in center.picked { @is_candidate(center.name, it) })
    and (every it in center.kept { @is_candidate(center.name, it) })
    and every id: BlockId {
      if @center(id) == center.name and @qualifies(id) {
        includes_block(center.picked, id) != includes_block(center.kept, id)
      }
    }
}

pub spec fn Inventory.is_candidate(self, center: Text, assessment: Assessment) -> Bool {
  @center(assessment.block) == center
    and @qualifies(assessment.block)
    and @is_described_by(assessment)
}

// The center couldn't lose this block as well as the picks that were tried before it.
pub spec fn Inventory.is_passed_over(
  self,
  center: Text,
  picked: [Assessment],
  kept: Assessment,
) -> Bool {
  blocks = picked.count(pick => is_tried_before(pick, kept))
  spare =
    picked.sum(pick => if is_tried_before(pick, kept) { @spare_numbers(pick.block) } else { 0 })
  not @can_lose(center, blocks + 1, spare + @spare_numbers(kept.block))
}

pub spec fn is_tried_before(a: Assessment, b: Assessment) -> Bool {
  a.contamination < b.contamination or a.contamination == b.contamination and a.block > b.block
}

pub spec fn Inventory.spare_among(self, assessments: [Assessment]) -> Int {
  assessments.sum(it => @spare_numbers(it.block))
}

pub spec fn Inventory.knows_center(self, name: Text) -> Bool {
  @blocks_in(name) > 0 or @forecast(name) is not none
}

pub spec fn Inventory.lists_unplaced(self, assessments: [Assessment]) -> Bool {
  is_ascending(assessments)
    and (every it in assessments { @is_described_by(it) })
    and every id: BlockId {
      includes_block(assessments, id) == (@holds(id) and @center(id) is none)
    }
}

// `propose_for` requires these, so they can't go in proofs/, which importers aren't given.

// These are all of the center's qualifying blocks, each just once.
spec fn Inventory.are_all_candidates(self, center: Text, candidates: [Candidate]) -> Bool {
  @are_distinct_candidates(center, candidates) and every id: BlockId {
    if @center(id) == center and @qualifies(id) { names_block(candidates, id) }
  }
}

// Each of these is a qualifying block of the center, described exactly, and none comes twice.
spec fn Inventory.are_distinct_candidates(self, center: Text, candidates: [Candidate]) -> Bool {
  candidates.all_distinct(it => it.assessment.block) and every it in candidates {
    @is_candidate(center, it.assessment)
      and it.spare == @spare_numbers(it.assessment.block)
      and it.is_reserved == @reserved(it.assessment.block)
  }
}

spec fn names_block(candidates: [Candidate], id: BlockId) -> Bool {
  any candidate in candidates { candidate.assessment.block == id }
}
