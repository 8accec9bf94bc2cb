// Compares the package with a plain model that's written from the spec, and has no bitmaps.
// It sees only what the package's users do, so it also checks that each call is public.

import blockdonation {
  Assessment, BlockId, CenterProposal, Donated, EmptyName, Handover, Inventory, NegativeForecast,
  NotDonated, NotHeld, Number, Plan, Proposal, Reason, Refusal, Reserved, Status, block_of,
  contamination_limit,
}
import random
import ./helpers { add_to }

expect contamination_limit == 100

// With only three blocks, steps often meet in the same one. They're counted from `Model.first`.
type SmallId = Int where 0 <= it < 3

// Runs are long enough to cross slices and to take a block to either side of the limit.
data Run { block: SmallId, start: Int where 0 <= it < 1000, size: Int where 1 <= it <= 120 }

type Step = add(SmallId) | remove(SmallId) | mark(Run, Status) | unmark(Run, Status)

type Model {
  first: Int,
  held: Set<Int> = Set(),
  records: Set<(Int, Status)> = Set(),
  centers: Map<Int, Text> = Map(),
  forecasts: Map<Text, Int> = Map(),
  reserved: Set<Int> = Set(),
  donated: Map<Int, Handover> = Map(),
}

fn Model.forget(edit self, block: Int) {
  @held.retain(other => other != block)
  @records.retain(((number, _)) => number / 1000 != block)
  @centers.retain((other, _) => other != block)
}

fn Model.plan(self) -> Plan {
  var plan = Plan { offered: [], withheld: [] }
  for block in @held.keys().sorted() {
    var contaminating = Set<Int>(), aging = 0
    for (number, status) in @records {
      if number / 1000 != block { continue }
      if status == :aging { aging += 1 } else { contaminating.add(number) }
    }

    contamination = contaminating.size
    excess = if contamination > 100 { contamination - 100 } else { 0 }
    assessment = Assessment { block: BlockId(block), contamination, excess, aging }
    if excess == 0 and aging == 0 {
      plan.offered.push(assessment)
    } else {
      plan.withheld.push(assessment)
    }
  }

  plan
}

// A run that passes the end of its block carries on into the next, which may not be held.
fn Run.numbers(self, first: Int) -> List<Int> {
  List.filled_by(@size, n => (first + @block) * 1000 + @start + n)
}

fn take_step(edit inventory: Inventory, edit model: Model, step: Step) {
  match step {
    :add(small) => {
      block = model.first + small
      id = BlockId(block)
      if model.donated.has(block) {
        expect inventory.add_block(id) fails Donated { block: id }
      } else {
        inventory.add_block(id)
        model.held.add(block)
      }
    }
    :remove(small) => {
      block = model.first + small
      id = BlockId(block)
      if model.reserved.has(block) {
        expect inventory.remove_block(id) fails Reserved { block: id }
      } else if model.held.has(block) {
        inventory.remove_block(id)
        model.forget(block)
      } else {
        expect inventory.remove_block(id) fails NotHeld { block: id }
      }
    }
    :mark(run, status) => for number in run.numbers(model.first) {
      if model.held.has(number / 1000) {
        inventory.mark(Number(number), status)
        model.records.add((number, status))
      } else {
        id = BlockId(number / 1000)
        expect inventory.mark(Number(number), status) fails NotHeld { block: id }
      }
    }
    :unmark(run, status) => for number in run.numbers(model.first) {
      if model.held.has(number / 1000) {
        inventory.unmark(Number(number), status)
        _ = model.records.swap_remove((number, status))
      } else {
        id = BlockId(number / 1000)
        expect inventory.unmark(Number(number), status) fails NotHeld { block: id }
      }
    }
  }
}

fn expect_same_blocks(inventory: Inventory, model: Model) {
  plan = model.plan()
  expect inventory.plan() == plan
  for offer in plan.offered {
    expect inventory.assess(offer.block) == offer and offer.is_eligible()
  }

  for kept in plan.withheld {
    expect inventory.assess(kept.block) == kept and not kept.is_eligible()
  }

  for block in model.first..=model.first + 3 {
    id = BlockId(block)
    expect inventory.holds(id) == model.held.has(block)
    if not model.held.has(block) { expect inventory.assess(id) fails NotHeld { block: id } }
  }
}

fn expect_same_numbers(inventory: Inventory, model: Model, run: Run) {
  for number in run.numbers(model.first) {
    expect block_of(Number(number)) == BlockId(number / 1000)
    for status in Status.all {
      expect inventory.has(Number(number), status) == model.records.has((number, status))
    }
  }
}

test "the inventory agrees with the model after every step" (steps: List<Step>) {
  // These are the lowest ids, ids with a country code, and the highest.
  first = each(0, 1_212_555_4, 999_999_999_999_996)
  var inventory = Inventory.new(), model = Model { first }
  for block in [1, 0] { take_step(edit inventory, edit model, :add(block)) }

  for step in steps {
    take_step(edit inventory, edit model, step)
    expect_same_blocks(inventory, model)
    if step is :mark(run, _) | :unmark(run, _) { expect_same_numbers(inventory, model, run) }
  }
}

// The rest is about rate centers. The model keeps no totals, and counts them afresh each time.

// Steps about numbers reach the lowest three of these blocks.
type CenterBlock = Int where 0 <= it < 6

type Demand = Int where -1 <= it <= 6000
type Margin = Int where -1 <= it <= 1
type NearLimit = Int where 0 <= it <= 110

table Name   | text: Str {
  albany     | "ALBANY"
  lower_case | "Albany"
  empty      | ""
}

type CenterStep =
  | record(Step)
  | place(CenterBlock, Name)
  | forecast(Name, Demand)
  | tighten(CenterBlock, Margin)  // This forecasts about what would be left without the block.
  | clear(Name)
  | donate(CenterBlock)
  | take_back(CenterBlock)
  | reserve(CenterBlock)
  | release(CenterBlock)

fn Model.blocks_in(self, center: Str) -> List<Int> {
  @held.keys().filter(block => @centers.get(block) == center)
}

fn Model.spare_in(self, blocks: [Int]) -> Int {
  taken = @records.keys().map(it => it.0).filter(number => blocks.has(number / 1000))
  1000 * blocks.size - Set.of(taken).size
}

fn Model.spare_without(self, center: Str, block: Int) -> Int {
  @spare_in(@blocks_in(center).filter(other => other != block))
}

fn Model.propose(self) -> Proposal {
  plan = @plan()
  var centers = List<CenterProposal>()
  for name in Set.of(@centers.values() + @forecasts.keys()).keys().sorted() {
    blocks = @blocks_in(name)
    forecast = @forecasts.get(name)
    qualifying = plan.offered.filter(it => blocks.has(Int(it.block)))
    var left = blocks
    for candidate in qualifying.reversed().sorted_by(it => it.contamination) {
      if @reserved.has(Int(candidate.block)) { continue }
      rest = left.filter(block => block != Int(candidate.block))
      if forecast is some(needed) and rest.size >= 1 and @spare_in(rest) >= needed { left = rest }
    }

    centers.push(CenterProposal {
      name,
      forecast,
      spare: @spare_in(blocks),
      spare_after: @spare_in(left),
      shortfall: max((forecast else 0) - @spare_in(blocks), 0),
      picked: qualifying.filter(it => not left.has(Int(it.block))),
      kept: qualifying.filter(it => left.has(Int(it.block))),
    })
  }

  all = (plan.offered + plan.withheld).sorted_by(it => it.block)
  Proposal { centers, unplaced: all.filter(it => not @centers.has(Int(it.block))) }
}

fn Model.refusal(self, block: Int) -> Reason? {
  if not @held.has(block) { return :not_held }
  if @plan().withheld.first_where(it => Int(it.block) == block) is some(assessment) {
    return :unqualified(assessment)
  }

  center = @centers.get(block) else return :no_center
  forecast = @forecasts.get(center) else return :no_forecast
  if @blocks_in(center) == [block] { return :last_block }
  left = @spare_without(center, block)
  if left < forecast { return :short(forecast - left) }
  if @reserved.has(block) { :reserved } else { none }
}

fn Model.numbers_with(self, block: Int, status: Status) -> List<Number> {
  @records.keys()
    .filter(it => it.0 / 1000 == block and it.1 == status)
    .map(it => Number(it.0))
    .sorted()
}

fn Model.handover(self, block: Int) -> Handover {
  ported_out = @numbers_with(block, :ported_out)
  port_back = @numbers_with(block, :assigned).filter(number => not ported_out.has(number))
  Handover { ported_out, port_back }
}

fn set_forecast(edit inventory: Inventory, edit model: Model, center: Str, forecast: Int) {
  if center == "" {
    expect inventory.set_forecast(center, forecast) fails EmptyName {}
  } else if forecast < 0 {
    expect inventory.set_forecast(center, forecast) fails NegativeForecast { forecast: forecast }
  } else {
    inventory.set_forecast(center, forecast)
    model.forecasts[center] = forecast
  }
}

fn take_center_step(edit inventory: Inventory, edit model: Model, step: CenterStep) {
  match step {
    :record(inner) => take_step(edit inventory, edit model, inner)
    :place(small, name) => {
      block = model.first + small
      id = BlockId(block)
      if not model.held.has(block) {
        expect inventory.set_center(id, name.text) fails NotHeld { block: id }
      } else if name == :empty {
        expect inventory.set_center(id, name.text) fails EmptyName {}
      } else {
        inventory.set_center(id, name.text)
        model.centers[block] = name.text
      }
    }
    :forecast(name, forecast) => set_forecast(edit inventory, edit model, name.text, forecast)
    :tighten(small, extra) => if model.centers.get(model.first + small) is some(center) {
      forecast = model.spare_without(center, model.first + small) + extra
      set_forecast(edit inventory, edit model, center, forecast)
    }
    :clear(:empty) => expect inventory.clear_forecast("") fails EmptyName {}
    :clear(name) => {
      inventory.clear_forecast(name.text)
      model.forecasts.swap_remove(name.text)
    }
    :donate(small) => {
      block = model.first + small
      id = BlockId(block)
      if model.refusal(block) is some(reason) {
        expect inventory.donate(id) fails Refusal { block: id, reason: reason }
      } else {
        given = model.handover(block)
        expect inventory.donate(id) == given
        model.forget(block)
        model.donated[block] = given
      }
    }
    :take_back(small) => {
      block = model.first + small
      id = BlockId(block)
      if model.donated.has(block) {
        inventory.take_back(id)
        model.donated.swap_remove(block)
        model.held.add(block)
      } else {
        expect inventory.take_back(id) fails NotDonated { block: id }
      }
    }
    :reserve(small) => {
      block = model.first + small
      id = BlockId(block)
      if model.held.has(block) {
        inventory.reserve(id)
        model.reserved.add(block)
      } else {
        expect inventory.reserve(id) fails NotHeld { block: id }
      }
    }
    :release(small) => {
      block = model.first + small
      id = BlockId(block)
      if model.held.has(block) {
        inventory.release(id)
        _ = model.reserved.swap_remove(block)
      } else {
        expect inventory.release(id) fails NotHeld { block: id }
      }
    }
  }
}

fn expect_same_centers(inventory: Inventory, model: Model) {
  expect inventory.propose() == model.propose()
  for block in model.first..model.first + 6 {
    id = BlockId(block)
    expect inventory.is_donated(id) == model.donated.has(block)
    if model.held.has(block) {
      expect inventory.center_of(id) == model.centers.get(block)
      expect inventory.handover(id) == model.handover(block)
      expect inventory.is_reserved(id) == model.reserved.has(block)
    } else {
      expect inventory.center_of(id) fails NotHeld { block: id }
      expect inventory.is_reserved(id) fails NotHeld { block: id }
      if model.donated.get(block) is some(given) {
        expect inventory.handover(id) == given
      } else {
        expect inventory.handover(id) fails NotHeld { block: id }
      }
    }
  }
}

// The picks are donated in a shuffled order, and then no kept block can be.
fn expect_proposal_can_be_followed(take inventory: Inventory, seed: u64) {
  centers = inventory.propose().centers
  var picked = centers.flat_map(it => it.picked), rng = random.new(seed)
  rng.shuffle(edit picked)
  for pick in picked { expect inventory.donate(pick.block) succeeds }
  for kept in centers.flat_map(it => it.kept) {
    expect inventory.donate(kept.block) fails Refusal { .. }
  }

  expect inventory.propose().centers.map(it => it.spare) == centers.map(it => it.spare_after)
}

test "the centers agree with the model after every step" (
  assigned: [NearLimit; 6],
  steps: List<CenterStep>,
  seed: u64,
) {
  // ALBANY starts with all six blocks, and can spare about half of them.
  first = each(0, 999_999_999_999_994)
  var inventory = Inventory.new(), model = Model { first }
  set_forecast(edit inventory, edit model, "ALBANY", 2850)
  for small in [3, 0, 5, 1, 4, 2] {
    block = first + small
    add_to(edit inventory, "ALBANY", BlockId(block), assigned[small])
    model.held.add(block)
    model.centers[block] = "ALBANY"
    for n in 0..assigned[small] { model.records.add((block * 1000 + n, :assigned)) }
  }

  for step in steps {
    take_center_step(edit inventory, edit model, step)
    expect_same_blocks(inventory, model)
    expect_same_centers(inventory, model)
    expect_proposal_can_be_followed(inventory, seed)
  }
}
