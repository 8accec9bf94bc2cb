// Choosing which blocks each rate center can spare.

part of blockdonation

pub data Proposal {
  centers: List<CenterProposal>,  // Those with a block or a forecast, by name in character order.
  unplaced: List<Assessment>,     // The blocks that have no center, in order of id.
}

// Each of the center's qualifying blocks is in `picked` or `kept`, which are in order of id.
pub data CenterProposal {
  name: Text,
  forecast: Int?,
  spare: Int,        // How many numbers in its blocks have no status.
  spare_after: Int,  // How many of those are left once the picked blocks have gone.
  shortfall: Int,    // How far `spare` is below the forecast, which is 0 if it isn't.
  picked: List<Assessment>,
  kept: List<Assessment>,
}

// A qualifying block, and how many spare numbers its center would lose with it.
type Candidate { assessment: Assessment, spare: Size }

// Picks the blocks to donate in each center. The proposal is a snapshot, and changes nothing.
pub fn Inventory.propose(self) -> Proposal {
  candidates = @candidates_by_center()
  var centers = List<CenterProposal>()
  for name in @center_names() {
    centers.push(@propose_for(name, candidates.get(name) else []))
  }

  Proposal { centers, unplaced: @unplaced() }
}

fn Inventory.propose_for(self, name: Str, candidates: [Candidate]) -> CenterProposal {
  forecast = @forecasts.get(name)
  stock = @stocks.get(name) else Stock {}
  var left = stock, picked = List<Assessment>(), kept = List<Assessment>()
  for candidate in candidates.sorted_by(it => turn_of(it.assessment)) {
    if forecast is some(needed) and left.blocks > 1 and left.spare - candidate.spare >= needed {
      left = Stock { blocks: left.blocks - 1, spare: left.spare - candidate.spare }
      picked.push(candidate.assessment)
    } else {
      kept.push(candidate.assessment)
    }
  }

  picked.sort_by(it => it.block)
  kept.sort_by(it => it.block)
  shortfall = if forecast is some(needed) and needed > stock.spare {
    needed - stock.spare
  } else {
    0
  }

  CenterProposal {
    name,
    forecast,
    spare: stock.spare,
    spare_after: left.spare,
    shortfall,
    picked,
    kept,
  }
}

// The least contaminated block is tried first, and the highest id among equals.
fn turn_of(assessment: Assessment) -> (Int, Int) {
  (assessment.contamination, -Int(assessment.block))
}

fn Inventory.center_names(self) -> List<Text> {
  without_blocks = @forecasts.keys().filter(name => not @stocks.has(name))
  (@stocks.keys() + without_blocks).sorted()
}

fn Inventory.candidates_by_center(self) -> Map<Text, List<Candidate>> {
  var candidates = Map<Text, List<Candidate>>()
  for id, holding in @blocks {
    center = holding.center else continue
    assessment = @assess_held(id, holding.block)
    if not assessment.is_eligible() { continue }
    candidates.get_or_insert(center, [])
      .push(Candidate { assessment, spare: holding.block.spare_count() })
  }

  candidates
}

fn Inventory.unplaced(self) -> List<Assessment> {
  var unplaced = List<Assessment>()
  for id, holding in @blocks {
    if holding.center is none { unplaced.push(@assess_held(id, holding.block)) }
  }

  unplaced.sort_by(it => it.block)
  unplaced
}
