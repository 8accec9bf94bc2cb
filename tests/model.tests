// Compares the package with a plain model that's written from the spec. The model has no bitmaps
// and no running totals, and calls none of the package's code. This file sees only what the
// package's users do, so it also checks that each call is public.

import blockdonation {
  Assessment, BlockId, CenterProposal, Donated, EmptyName, Handover, Inventory, NegativeForecast,
  NotDonated, NotHeld, Number, Plan, Proposal, Refusal, Reserved, Status, block_of,
  contamination_limit,
}
import random

expect contamination_limit == 100

// The model has each of the inventory's calls, under the same name and with the same failures.
type Model {
  held: Set<BlockId> = Set(),
  records: Set<(Number, Status)> = Set(),
  centers: Map<BlockId, Text> = Map(),
  forecasts: Map<Text, Int> = Map(),
  reserved: Set<BlockId> = Set(),
  donated: Map<BlockId, Handover> = Map(),
}

fn model_block_of(number: Number) -> BlockId { BlockId(Int(number) / 1000) }

fn Model.holds(self, id: BlockId) -> Bool { @held.has(id) }

fn Model.check_held(self, id: BlockId) {
  if not @holds(id) { fail NotHeld { block: id } }
}

fn Model.add_block(edit self, id: BlockId) {
  if @is_donated(id) { fail Donated { block: id } }
  @held.add(id)
}

fn Model.remove_block(edit self, id: BlockId) {
  if @is_reserved(id) { fail Reserved { block: id } }
  @held.retain(other => other != id)
  @records.retain(((number, _)) => model_block_of(number) != id)
  @centers.retain((other, _) => other != id)
}

fn Model.has(self, number: Number, status: Status) -> Bool { @records.has((number, status)) }

fn Model.mark(edit self, number: Number, status: Status) {
  @check_held(model_block_of(number))
  @records.add((number, status))
}

fn Model.unmark(edit self, number: Number, status: Status) {
  @check_held(model_block_of(number))
  _ = @records.swap_remove((number, status))
}

// The numbers in these blocks that have any of these statuses.
fn Model.numbers_with(self, blocks: [BlockId], statuses: [Status]) -> Set<Number> {
  var numbers = Set<Number>()
  for (number, status) in @records {
    if blocks.has(model_block_of(number)) and statuses.has(status) { numbers.add(number) }
  }

  numbers
}

fn Model.assess(self, id: BlockId) -> Assessment {
  @check_held(id)
  contamination = @numbers_with([id], [:assigned, :ported_out]).size
  aging = @numbers_with([id], [:aging]).size
  Assessment { block: id, contamination, excess: max(contamination - 100, 0), aging }
}

fn qualifies(assessment: Assessment) -> Bool { assessment.excess == 0 and assessment.aging == 0 }

fn Model.plan(self) -> Plan {
  all = @held.keys().sorted().map(id => @assess(id))
  Plan { offered: all.filter(it => qualifies(it)), withheld: all.filter(it => not qualifies(it)) }
}

fn Model.center_of(self, id: BlockId) -> Text? {
  @check_held(id)
  @centers.get(id)
}

fn Model.set_center(edit self, id: BlockId, center: Str) {
  @check_held(id)
  if center == "" { fail EmptyName {} }
  @centers[id] = center
}

fn Model.set_forecast(edit self, center: Str, forecast: Int) {
  if center == "" { fail EmptyName {} }
  if forecast < 0 { fail NegativeForecast { forecast } }
  @forecasts[center] = forecast
}

fn Model.clear_forecast(edit self, center: Str) {
  if center == "" { fail EmptyName {} }
  @forecasts.swap_remove(center)
}

fn Model.is_reserved(self, id: BlockId) -> Bool {
  @check_held(id)
  @reserved.has(id)
}

fn Model.reserve(edit self, id: BlockId) {
  @check_held(id)
  @reserved.add(id)
}

fn Model.release(edit self, id: BlockId) {
  @check_held(id)
  _ = @reserved.swap_remove(id)
}

fn Model.blocks_in(self, center: Str) -> List<BlockId> {
  @held.keys().filter(id => @centers.get(id) == center)
}

fn Model.spare_in(self, blocks: [BlockId]) -> Int {
  1000 * blocks.size - @numbers_with(blocks, Status.all).size
}

fn Model.spare_without(self, center: Str, id: BlockId) -> Int {
  @spare_in(@blocks_in(center).filter(other => other != id))
}

fn Model.propose(self) -> Proposal {
  plan = @plan()
  var centers = List<CenterProposal>()
  for name in Set.of(@centers.values() + @forecasts.keys()).keys().sorted() {
    blocks = @blocks_in(name)
    forecast = @forecasts.get(name)
    qualifying = plan.offered.filter(it => blocks.has(it.block))
    var left = blocks
    for candidate in qualifying.reversed().sorted_by(it => it.contamination) {
      if @reserved.has(candidate.block) { continue }
      rest = left.filter(id => id != candidate.block)
      if forecast is some(needed) and rest.size >= 1 and @spare_in(rest) >= needed { left = rest }
    }

    centers.push(CenterProposal {
      name,
      forecast,
      spare: @spare_in(blocks),
      spare_after: @spare_in(left),
      shortfall: max((forecast else 0) - @spare_in(blocks), 0),
      picked: qualifying.filter(it => not left.has(it.block)),
      kept: qualifying.filter(it => left.has(it.block)),
    })
  }

  all = (plan.offered + plan.withheld).sorted_by(it => it.block)
  Proposal { centers, unplaced: all.filter(it => not @centers.has(it.block)) }
}

fn Model.handover(self, id: BlockId) -> Handover {
  if @donated.get(id) is some(given) { return given }
  @check_held(id)
  ported_out = @numbers_with([id], [:ported_out])
  port_back = @numbers_with([id], [:assigned]).difference(ported_out)
  Handover { ported_out: ported_out.keys().sorted(), port_back: port_back.keys().sorted() }
}

fn Model.donate(edit self, id: BlockId) -> Handover {
  assessment = @assess(id) catch _ { fail Refusal { block: id, reason: :not_held } }
  if not qualifies(assessment) { fail Refusal { block: id, reason: :unqualified(assessment) } }
  center = @centers.get(id) else fail Refusal { block: id, reason: :no_center }
  forecast = @forecasts.get(center) else fail Refusal { block: id, reason: :no_forecast }
  if @blocks_in(center) == [id] { fail Refusal { block: id, reason: :last_block } }
  left = @spare_without(center, id)
  if left < forecast { fail Refusal { block: id, reason: :short(forecast - left) } }
  if @reserved.has(id) { fail Refusal { block: id, reason: :reserved } }

  given = @handover(id)
  @remove_block(id)
  @donated[id] = given
  given
}

fn Model.is_donated(self, id: BlockId) -> Bool { @donated.has(id) }

fn Model.take_back(edit self, id: BlockId) {
  if not @is_donated(id) { fail NotDonated { block: id } }
  @donated.swap_remove(id)
  @held.add(id)
}

// A call is compared by making it on both, and expecting the same answer or the same failure.

// Failures of several types have no `==`, so each gets a case.
type Outcome<T> =
  | answer(T)
  | donated(Donated)
  | empty_name
  | negative_forecast(NegativeForecast)
  | not_donated(NotDonated)
  | not_held(NotHeld)
  | refusal(Refusal)
  | reserved(Reserved)

fn outcome_of<T: Owned>(
  call: fn() -> T fails Donated | EmptyName | NegativeForecast | NotDonated | NotHeld | Refusal | Reserved,
) -> Outcome<T> {
  answer = call() catch e {
    return match e {
      Donated(failure) => :donated(failure)
      EmptyName(_) => :empty_name
      NegativeForecast(failure) => :negative_forecast(failure)
      NotDonated(failure) => :not_donated(failure)
      NotHeld(failure) => :not_held(failure)
      Refusal(failure) => :refusal(failure)
      Reserved(failure) => :reserved(failure)
    }
  }

  :answer(answer)
}

fn expect_same<T: Owned + Equal>(
  real: fn() -> T fails Donated | EmptyName | NegativeForecast | NotDonated | NotHeld | Refusal | Reserved,
  plain: fn() -> T fails Donated | EmptyName | NegativeForecast | NotDonated | NotHeld | Refusal | Reserved,
) {
  expect outcome_of(real) == outcome_of(plain)
}

// With only six blocks, steps often meet in the same one. They're counted from `Trial.first`.
const block_count = 6

type SmallId = Int where 0 <= it < block_count
type Demand = Int where -1 <= it <= 6000
type Margin = Int where -1 <= it <= 1

// Runs are long enough to cross slices and to take a block to either side of the limit.
data Run { start: Int where 0 <= it < 1000, size: Int where 1 <= it <= 120 }

table Name   | text: Str {
  albany     | "ALBANY"
  lower_case | "Albany"
  empty      | ""
}

type Action =
  | add
  | remove
  | mark(Run, Status)
  | unmark(Run, Status)
  | place(Name)
  | forecast(Name, Demand)
  | clear(Name)
  | reserve
  | release
  | donate
  | take_back
  // Chance would seldom land within one of the limit or of a forecast, so these aim there.
  | fill(Margin)
  | tighten(Margin)
  | tighten_and_donate(Margin)

data Step { block: SmallId, action: Action }

// An inventory and a model that have been given the same calls.
type Trial { first: Int, inventory: Inventory = Inventory.new(), model: Model = Model {} }

// A run that passes the end of its block carries on into the next, which may not be held. After
// the last block, that's the first.
fn Trial.numbers_in(self, block: SmallId, run: Run) -> List<Number> {
  start = block * 1000 + run.start
  List.filled_by(run.size, n => Number(@first * 1000 + (start + n) % (block_count * 1000)))
}

fn Trial.take_step(edit self, block: SmallId, action: Action) {
  id = BlockId(@first + block)
  match action {
    :add => expect_same(() => @inventory.add_block(id), () => @model.add_block(id))
    :remove => expect_same(() => @inventory.remove_block(id), () => @model.remove_block(id))
    :mark(run, status) => for number in @numbers_in(block, run) { @mark(number, status) }
    :unmark(run, status) => for number in @numbers_in(block, run) { @unmark(number, status) }
    :place(name) => expect_same(
      () => @inventory.set_center(id, name.text),
      () => @model.set_center(id, name.text),
    )
    :forecast(name, count) => @set_forecast(name.text, count)
    :clear(name) => expect_same(
      () => @inventory.clear_forecast(name.text),
      () => @model.clear_forecast(name.text),
    )
    :reserve => expect_same(() => @inventory.reserve(id), () => @model.reserve(id))
    :release => expect_same(() => @inventory.release(id), () => @model.release(id))
    :donate => expect_same(() => @inventory.donate(id), () => @model.donate(id))
    :take_back => expect_same(() => @inventory.take_back(id), () => @model.take_back(id))
    :fill(margin) => @fill(id, 100 + margin)
    :tighten(margin) => {
      // Only a block that qualifies can meet the forecast, so one of those is chosen.
      offered = @model.plan().offered.filter(it => @model.centers.has(it.block))
      if not offered.is_empty() { @tighten(offered[block % offered.size].block, margin) }
    }
    :tighten_and_donate(margin) => {
      @tighten(id, margin)
      @take_step(block, :donate)
    }
  }
}

fn Trial.mark(edit self, number: Number, status: Status) {
  expect_same(() => @inventory.mark(number, status), () => @model.mark(number, status))
}

fn Trial.unmark(edit self, number: Number, status: Status) {
  expect_same(() => @inventory.unmark(number, status), () => @model.unmark(number, status))
}

fn Trial.set_forecast(edit self, name: Str, count: Int) {
  expect_same(() => @inventory.set_forecast(name, count), () => @model.set_forecast(name, count))
}

// Leaves a block with its lowest `count` numbers assigned, and no other status.
fn Trial.fill(edit self, id: BlockId, count: Int) {
  for (number, status) in @model.records.keys() {
    if model_block_of(number) == id { @unmark(number, status) }
  }

  for offset in 0..count { @mark(Number(Int(id) * 1000 + offset), :assigned) }
}

// Forecasts what the block's center would have left without it, give or take the margin.
fn Trial.tighten(edit self, id: BlockId, margin: Margin) {
  center = @model.centers.get(id) else return
  @set_forecast(center, @model.spare_without(center, id) + margin)
}

// Asks both about every block, and about the numbers that the last step named.
fn Trial.expect_same_answers(self, last: Step) {
  expect @inventory.plan() == @model.plan()
  expect @inventory.propose() == @model.propose()
  for block in 0..block_count {
    id = BlockId(@first + block)
    expect @inventory.holds(id) == @model.holds(id)
    expect @inventory.is_donated(id) == @model.is_donated(id)
    expect_same(() => @inventory.assess(id), () => @model.assess(id))
    expect_same(() => @inventory.assess(id).is_eligible(), () => qualifies(@model.assess(id)))
    expect_same(() => @inventory.center_of(id), () => @model.center_of(id))
    expect_same(() => @inventory.is_reserved(id), () => @model.is_reserved(id))
    expect_same(() => @inventory.handover(id), () => @model.handover(id))
  }

  if last.action is :mark(run, _) | :unmark(run, _) {
    for number in @numbers_in(last.block, run) {
      expect block_of(number) == model_block_of(number)
      for status in Status.all {
        expect @inventory.has(number, status) == @model.has(number, status)
      }
    }
  }
}

// The picks are donated in a shuffled order, and then no kept block can be.
fn expect_proposal_can_be_followed(take inventory: Inventory, seed: u64) {
  centers = inventory.propose().centers
  var picked = centers.flat_map(it => it.picked), rng = random.new(seed)
  rng.shuffle(edit picked)
  for pick in picked { expect inventory.donate(pick.block) succeeds }
  for kept in centers.flat_map(it => it.kept) {
    expect inventory.donate(kept.block) fails Refusal { .. }
  }

  expect inventory.propose().centers.map(it => it.spare) == centers.map(it => it.spare_after)
}

// These are the lowest ids, ids with a country code, and the highest.
fn new_trial() -> Trial { Trial { first: each(0, 1_212_555_4, 999_999_999_999_994) } }

// These steps crowd into three blocks, so that runs often overlap. The test takes a fixed number of
// them, since generated lists of such a narrow type come out short.
type RecordStep = Step
  where it.block < 3 and it.action is :add | :remove | :mark(_, _) | :unmark(_, _)

test "the inventory agrees with the model as records pile up" (steps: [RecordStep; 50]) {
  var trial = new_trial()
  for block in [1, 0] { trial.take_step(block, :add) }

  for step in steps {
    trial.take_step(step.block, step.action)
    trial.expect_same_answers(step)
  }
}

type NearLimit = Int where 0 <= it <= 110

test "the inventory agrees with the model after steps of every kind" (
  assigned: [NearLimit; block_count],
  steps: List<Step>,
  seed: u64,
) {
  // ALBANY starts with all six blocks, and can spare about half of them.
  var trial = new_trial()
  trial.set_forecast("ALBANY", 2850)
  for block in [3, 0, 5, 1, 4, 2] {
    trial.take_step(block, :add)
    trial.take_step(block, :place(:albany))
    trial.fill(BlockId(trial.first + block), assigned[block])
  }

  for step in steps {
    trial.take_step(step.block, step.action)
    trial.expect_same_answers(step)
    expect_proposal_can_be_followed(trial.inventory, seed)
  }
}
