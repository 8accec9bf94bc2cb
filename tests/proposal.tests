import blockdonation { Assessment, BlockId, CenterProposal, Inventory, Proposal, Refusal }
import ./helpers { add_to, albany, ids, numbers, only_center, troy, utica }

fn albany_block(id: BlockId) -> Assessment {
  Assessment { block: id, contamination: 90, excess: 0, aging: 0 }
}

expect Inventory.new().propose() == Proposal { centers: [], unplaced: [] }

test "the highest of equal blocks is picked first, and the last block stays" {
  var inventory = albany()
  inventory.set_forecast("ALBANY", 1000)
  expect only_center(inventory) == CenterProposal {
    name: "ALBANY",
    forecast: 1000,
    spare: 2730,
    spare_after: 1820,
    shortfall: 0,
    picked: [albany_block(518_555_2)],
    kept: [albany_block(518_555_0), albany_block(518_555_1)],
  }

  inventory.set_forecast("ALBANY", each(910, 0))
  center = only_center(inventory)
  expect ids(center.picked) == [518_555_1, 518_555_2] and ids(center.kept) == [518_555_0]
  expect center.spare_after == 910
  expect ids(inventory.plan().offered) == [518_555_0, 518_555_1, 518_555_2]

  for pick in center.picked { expect inventory.donate(pick.block) succeeds }
  expect inventory.donate(518_555_0) fails Refusal { block: 518_555_0, reason: :last_block }
}

test "the least contaminated block is tried first, and passed over if it can't be spared" {
  var inventory = utica()
  inventory.set_forecast("UTICA", 1400)
  var center = only_center(inventory)
  expect ids(center.picked) == [315_555_0] and ids(center.kept) == [315_555_1]
  expect (center.spare, center.spare_after, center.shortfall) == (2400, 1400, 0)

  inventory.set_forecast("UTICA", 1401)
  center = only_center(inventory)
  expect ids(center.picked) == [315_555_1] and ids(center.kept) == [315_555_0]
  expect (center.spare, center.spare_after, center.shortfall) == (2400, 1500, 0)

  inventory.set_forecast("UTICA", 2500)
  center = only_center(inventory)
  expect center.picked.is_empty() and ids(center.kept) == [315_555_0, 315_555_1]
  expect (center.spare, center.spare_after, center.shortfall) == (2400, 2400, 100)
}

test "a block that doesn't qualify still has spare numbers" {
  var inventory = troy()
  inventory.set_forecast("TROY", 0)
  center = only_center(inventory)
  expect center.spare == 980 and center.picked.is_empty() and center.kept.is_empty()
  expect inventory.donate(518_270_0) fails Refusal {
    block: 518_270_0,
    reason: :unqualified(Assessment { excess: 0, aging: 8, .. }),
  }
}

test "an outdated pick is refused, and a block that wasn't picked can go instead" {
  var inventory = albany()
  inventory.set_forecast("ALBANY", 1000)
  expect ids(only_center(inventory).picked) == [518_555_2]

  inventory.mark(518_555_2999, :aging)
  expect inventory.donate(518_555_2) fails Refusal {
    block: 518_555_2,
    reason: :unqualified(Assessment { excess: 0, aging: 1, .. }),
  }

  center = only_center(inventory)
  expect center.spare == 2729 and ids(center.picked) == [518_555_1] and center.spare_after == 1819

  handover = inventory.donate(518_555_0)
  expect handover.port_back == numbers(518_555_0000, 518_555_0089)
  expect handover.ported_out.is_empty() and not inventory.holds(518_555_0)
  expect inventory.donate(518_555_1) fails Refusal { block: 518_555_1, reason: :short(91) }
}

test "a center is listed if it has a block or a forecast, and a block with no center apart" {
  var inventory = albany()
  inventory.add_block(212_555_4)
  inventory.set_forecast("Albany", 50)

  unforecast = CenterProposal {
    name: "ALBANY",
    forecast: none,
    spare: 2730,
    spare_after: 2730,
    shortfall: 0,
    picked: [],
    kept: [albany_block(518_555_0), albany_block(518_555_1), albany_block(518_555_2)],
  }

  empty = CenterProposal {
    name: "Albany",
    forecast: 50,
    spare: 0,
    spare_after: 0,
    shortfall: 50,
    picked: [],
    kept: [],
  }

  unused = Assessment { block: 212_555_4, contamination: 0, excess: 0, aging: 0 }
  expect inventory.propose() == Proposal { centers: [unforecast, empty], unplaced: [unused] }
  expect inventory.donate(518_555_0) fails Refusal { block: 518_555_0, reason: :no_forecast }
  expect inventory.donate(212_555_4) fails Refusal { block: 212_555_4, reason: :no_center }
  expect inventory.donate(212_555_5) fails Refusal { block: 212_555_5, reason: :not_held }

  inventory.clear_forecast("Albany")
  expect inventory.propose() == Proposal { centers: [unforecast], unplaced: [unused] }
}

test "centers are in order of character code, whatever their names' case, length or script" {
  // The last two are U+FF21 and U+1D400, which UTF-16 would put the other way round.
  names: List<Text> = [" ", "10", "9", "A", "A ", "AB", "Z", "a", "É", "Ａ", "𝐀"]
  var inventory = Inventory.new()
  for at, name in reverse names {
    if at % 2 == 0 {
      inventory.set_forecast(name, 0)
    } else {
      add_to(edit inventory, name, BlockId(at), 0)
    }
  }

  expect inventory.propose().centers.map(it => it.name) == names
}
