// Choosing which blocks each rate center can spare.

part of blockdonation

pub data Proposal {
  centers: List<CenterProposal>,  // Those with a block or a forecast, by name in character order.
  unplaced: List<Assessment>,     // The blocks that have no center, in order of id.
}

// Each of the center's qualifying blocks is in `picked` or `kept`, which are in order of id.
pub data CenterProposal {
  name: Text,
  forecast: Int?,
  spare: Int,        // How many numbers in its blocks have no status.
  spare_after: Int,  // How many of those are left once the picked blocks have gone.
  shortfall: Int,    // How far `spare` is below the forecast, which is 0 if it isn't.
  picked: List<Assessment>,
  kept: List<Assessment>,
}

// Picks the blocks to donate in each center. The proposal is a snapshot, and changes nothing.
pub fn Inventory.propose(self) -> Proposal {
  qualifying = @qualifying_by_center()
  var centers = List<CenterProposal>()
  for name in @center_names() {
    centers.push(@propose_for(name, qualifying.get(name) else []))
  }

  Proposal { centers, unplaced: @unplaced() }
}

fn Inventory.propose_for(self, name: Str, qualifying: [Assessment]) -> CenterProposal {
  forecast = @forecasts.get(name)
  stock = @stock_of(name)
  var left = stock, picked = List<Assessment>(), kept = List<Assessment>()
  for candidate in qualifying.sorted_by(it => (it.contamination, -Int(it.block))) {
    // None of a qualifying block's numbers is in aging, so all the uncontaminated ones are spare.
    after = left.without(block_size - candidate.contamination)
    if objection(after, forecast) is none {
      left = after
      picked.push(candidate)
    } else {
      kept.push(candidate)
    }
  }

  picked.sort_by(it => it.block)
  kept.sort_by(it => it.block)
  shortfall = if forecast is some(needed) and needed > stock.spare {
    needed - stock.spare
  } else {
    0
  }

  CenterProposal {
    name,
    forecast,
    spare: stock.spare,
    spare_after: left.spare,
    shortfall,
    picked,
    kept,
  }
}

fn Inventory.center_names(self) -> List<Text> {
  without_blocks = @forecasts.keys().filter(name => not @stocks.has(name))
  (@stocks.keys() + without_blocks).sorted()
}

fn Inventory.qualifying_by_center(self) -> Map<Text, List<Assessment>> {
  var qualifying = Map<Text, List<Assessment>>()
  for id, holding in @blocks {
    center = holding.center else continue
    assessment = @assess_held(id, holding.block)
    if assessment.is_eligible() { qualifying.get_or_insert(center, []).push(assessment) }
  }

  qualifying
}

fn Inventory.unplaced(self) -> List<Assessment> {
  var unplaced = List<Assessment>()
  for id, holding in @blocks {
    if holding.center is none { unplaced.push(@assess_held(id, holding.block)) }
  }

  unplaced.sort_by(it => it.block)
  unplaced
}
