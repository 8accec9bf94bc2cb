// Tracks a carrier's telephone numbers, and works out which thousand-blocks it may return to the
// pool.

pub module

must be proved
must not panic
must terminate

part centers, changes, donate, handover, pool, proposal, reservations, totals
part proofs/counts, proofs/proposal, proofs/totals

import ./block as thousand { Block, Offset, block_size }

// The most contaminating numbers that a donated block may have: ten percent of its thousand.
pub const contamination_limit = block_size / 10

// Every number of up to 18 digits fits in an Int.
const number_limit = 1_000_000_000_000_000_000

// A telephone number's digits, so 212-555-4321 is 212_555_4321.
pub type Number = distinct Int where 0 <= it < number_limit

// The digits that a block's numbers share, which are all but the last three. Block 212_555_4 runs
// from 212-555-4000 to 212-555-4999.
pub type BlockId = distinct Int where 0 <= it < number_limit / block_size

// One of :assigned, :ported_out and :aging. A number can have several at once, or none.
pub type Status = thousand.Status

// The blocks that a carrier holds, their centers and reservations, the statuses of their numbers,
// and the blocks that it has donated.
pub type Inventory {
  blocks: Map<BlockId, Holding>,
  forecasts: Map<Text, Forecast>,
  stocks: Map<Text, Stock>,         // Each center's running totals, which totals.stet keeps right.
  donated: Map<BlockId, Handover>,  // What each donation gave.
}
  claim every center: Text { stock_matches_recount(@stocks, @blocks, center) }

  // A block that has gone to the pool isn't held, and its donation stands until it's taken back.
  claim every id: BlockId { not (@donated.has(id) and @blocks.has(id)) }
  claim every pub method except [donate, take_back] {
    every id: BlockId { @handover_given(id) == (old self).handover_given(id) }
  }

  // A reserved block stays held and reserved until it's released.
  claim every pub method except [release] { keeps_reservations(old self, self) }

// What's recorded about a block that the carrier holds.
type Holding { block: Block, center: Text? = none, is_reserved: Bool = false }

// How one block stands against the rules for donation.
pub data Assessment {
  block: BlockId,
  contamination: Int,  // How many numbers are assigned, ported out or both.
  excess: Int,  // How many of those are over the limit, which is 0 if the block is within it.
  aging: Int,  // How many numbers are in aging.
}

// Each block of an inventory is in one of these lists, which are in order of their block ids.
pub data Plan {
  offered: List<Assessment>,   // The blocks that may be returned.
  withheld: List<Assessment>,  // The blocks that are over the limit, or have numbers in aging.
}

// The call was about a block that the carrier doesn't hold, or a number in one. The block was never
// added, or it has been removed or donated.
pub data NotHeld { block: BlockId }

NotHeld is Shown {
  fn text(self) -> Text { "block {@block} isn't in the inventory" }
}

pub fn block_of(number: Number) -> BlockId {
  claim 1000 * Int(result) <= Int(number) < 1000 * Int(result) + 1000

  BlockId(Int(number) / block_size)
}

fn offset_of(number: Number) -> Offset { Int(number) % block_size }

pub fn Inventory.new() -> Inventory {
  claim every id: BlockId { not result.holds(id) and not result.is_donated(id) }
  claim every number: Number {
    every status: Status { not result.has(number, status) }
  }

  claim every center: Text { result.forecast(center) is none }

  Inventory { blocks: Map(), forecasts: Map(), stocks: Map(), donated: Map() }
}

pub fn Inventory.holds(self, id: BlockId) -> Bool { @blocks.has(id) }

// Adds a block with no center, no reservation and none of its numbers in use. A block that's
// already held keeps its center, its reservation and its records. A donated block is refused, since
// an outdated list may still have it, and `take_back` is for one that the pool has issued again.
pub fn Inventory.add_block(edit self, id: BlockId) fails Donated {
  claim fails == (old self).is_donated(id)
  claim if fails Donated { block } { block == id }
  claim if fails { identical(self, old self) }
  claim if succeeds { @holds(id) }
  claim changes_only(old self, self, [:held(id)])

  if @is_donated(id) { fail Donated { block: id } }
  if not @holds(id) { @blocks[id] = Holding { block: Block.new() } }
}

// Forgets a block and all of its records, unless it's reserved. Nothing else is checked, since it's
// for correcting mistakes, and `donate` is for returning a block to the pool.
pub fn Inventory.remove_block(edit self, id: BlockId) fails NotHeld | Reserved {
  claim (fails NotHeld { .. }) == not (old self).holds(id)
  claim (fails Reserved { .. }) == (old self).reserved(id)
  claim if fails NotHeld { block } { block == id }
  claim if fails Reserved { block } { block == id }
  claim if fails { identical(self, old self) }
  claim if succeeds { @has_forgotten(id) }
  claim changes_only(old self, self, [:whole_block(id)])

  holding = @blocks.get(id) else fail NotHeld { block: id }
  if holding.is_reserved { fail Reserved { block: id } }
  @drop_block(id)
}

// A number in a block that isn't held has no status.
pub fn Inventory.has(self, number: Number, status: Status) -> Bool {
  claim if result { @holds(block_of(number)) }

  @blocks.get(block_of(number)) is some(holding) and holding.block.has(offset_of(number), status)
}

// Gives a number a status, and leaves its other statuses alone.
pub fn Inventory.mark(edit self, number: Number, status: Status) fails NotHeld {
  claim fails == not (old self).holds(block_of(number))
  claim if fails NotHeld { block } { block == block_of(number) }
  claim if fails { identical(self, old self) }
  claim if succeeds { @has(number, status) }
  claim changes_only(old self, self, [:status(number, status)])

  @set_status(number, status, true)
}

// Takes a status from a number, if it has it, and leaves its other statuses alone.
pub fn Inventory.unmark(edit self, number: Number, status: Status) fails NotHeld {
  claim fails == not (old self).holds(block_of(number))
  claim if fails NotHeld { block } { block == block_of(number) }
  claim if fails { identical(self, old self) }
  claim if succeeds { not @has(number, status) }
  claim changes_only(old self, self, [:status(number, status)])

  @set_status(number, status, false)
}

// Counts one block's contamination, and what stands in the way of returning it.
pub fn Inventory.assess(self, id: BlockId) -> Assessment fails NotHeld {
  claim fails == not @holds(id)
  claim if fails NotHeld { block } { block == id }
  claim if succeeds { result.block == id and @is_described_by(result) }

  holding = @blocks.get(id) else fail NotHeld { block: id }
  @assess_held(id, holding.block)
}

fn Inventory.assess_held(self, id: BlockId, block: Block) -> Assessment {
  proved require @blocks.get(id)?.block == block
  claim result.block == id and @is_described_by(result)
  claim if result.aging == 0 { @has_no_aging(id) } by { zero_means_no_aging(self, id) }

  proof counts_agree(self, id, block)
  contamination = block.contamination()
  excess = if contamination > contamination_limit { contamination - contamination_limit } else { 0 }
  Assessment { block: id, contamination, excess, aging: block.aging_count() }
}

// Whether the block may be returned to the pool.
pub fn Assessment.is_eligible(self) -> Bool {
  claim result == (@contamination <= 100 and @aging == 0)

  @contamination <= contamination_limit and @aging == 0
}

// Divides the blocks into those that may be returned and those that may not. The plan is a
// snapshot, so make a new one after the inventory changes.
pub fn Inventory.plan(self) -> Plan {
  // No block is offered that the pool mustn't get.
  claim every offer in result.offered {
    @holds(offer.block) and @contaminating_numbers(offer.block) <= 100
  }

  claim every offer in result.offered { @has_no_aging(offer.block) }

  // No block is withheld without a reason, and none is left out.
  claim every it in result.withheld {
    @holds(it.block) and (@contaminating_numbers(it.block) > 100 or @aging_numbers(it.block) > 0)
  }

  claim every id: BlockId {
    if @holds(id) {
      includes_block(result.offered, id) or includes_block(result.withheld, id)
    }
  }

  // The counts are exact, and no block is listed twice.
  claim every offer in result.offered { @is_described_by(offer) }
  claim every it in result.withheld { @is_described_by(it) }
  claim is_ascending(result.offered) and is_ascending(result.withheld)

  var offered = List<Assessment>(), withheld = List<Assessment>()
  for id, holding in @blocks {
    invariant every done: BlockId {
      (includes_block(offered, done) or includes_block(withheld, done))
        == (@holds(done) and not _rest.has(done))
    }

    invariant offered.all_distinct(it => it.block) and withheld.all_distinct(it => it.block)

    assessment = @assess_held(id, holding.block)
    if assessment.is_eligible() { offered.push(assessment) } else { withheld.push(assessment) }
  }

  offered.sort_by(it => it.block)
  withheld.sort_by(it => it.block)
  Plan { offered, withheld }
}

// The claims above are written in terms of these definitions. They ask `has` about one number at a
// time, and spell out the spec's figures, so that a slip in a constant can't change them too.

pub spec fn Inventory.is_described_by(self, assessment: Assessment) -> Bool {
  assessment.contamination == @contaminating_numbers(assessment.block)
    and assessment.excess == max(assessment.contamination - 100, 0)
    and assessment.aging == @aging_numbers(assessment.block)
}

pub spec fn Inventory.contaminating_numbers(self, id: BlockId) -> Int {
  range_list(0, 1000)
    .count(offset => @has_at(id, offset, :assigned) or @has_at(id, offset, :ported_out))
}

pub spec fn Inventory.aging_numbers(self, id: BlockId) -> Int {
  range_list(0, 1000).count(offset => @has_at(id, offset, :aging))
}

pub spec fn Inventory.qualifies(self, id: BlockId) -> Bool {
  @holds(id) and @contaminating_numbers(id) <= 100 and @aging_numbers(id) == 0
}

pub spec fn Inventory.has_no_aging(self, id: BlockId) -> Bool {
  every number: Number {
    if block_of(number) == id { not @has(number, :aging) }
  }
}

pub spec fn Inventory.has_at(self, id: BlockId, offset: Int, status: Status) -> Bool {
  0 <= offset < 1000 and @has(Number(1000 * Int(id) + offset), status)
}

// The block isn't held, and has no center, no reservation and no number with a status.
pub spec fn Inventory.has_forgotten(self, id: BlockId) -> Bool {
  not @holds(id) and @center(id) is none and not @reserved(id) and every number: Number {
    every status: Status { block_of(number) != id or not @has(number, status) }
  }
}

pub spec fn is_ascending(assessments: [Assessment]) -> Bool {
  every i in 1..assessments.size { assessments[i - 1].block < assessments[i].block }
}

pub spec fn includes_block(assessments: [Assessment], id: BlockId) -> Bool {
  any assessment in assessments { assessment.block == id }
}
