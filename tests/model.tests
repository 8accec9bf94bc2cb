// Compares the package with a plain model that's written from the spec, and has no bitmaps.
// It sees only what the package's users do, so it also checks that each call is public.

import blockdonation {
  Assessment, BlockId, Inventory, NotHeld, Number, Plan, Status, block_of, contamination_limit,
}

expect contamination_limit == 100

// With only three blocks, steps often meet in the same one. They're counted from `Model.first`.
type SmallId = Int where 0 <= it < 3

// Runs are long enough to cross slices and to take a block to either side of the limit.
data Run { block: SmallId, start: Int where 0 <= it < 1000, size: Int where 1 <= it <= 120 }

type Step = add(SmallId) | remove(SmallId) | mark(Run, Status) | unmark(Run, Status)

type Model { first: Int, held: Set<Int> = Set(), records: Set<(Int, Status)> = Set() }

fn Model.plan(self) -> Plan {
  var plan = Plan { offered: [], withheld: [] }
  for block in @held.keys().sorted() {
    var contaminating = Set<Int>(), aging = 0
    for (number, status) in @records {
      if number / 1000 != block { continue }
      if status == :aging { aging += 1 } else { contaminating.add(number) }
    }

    contamination = contaminating.size
    excess = if contamination > 100 { contamination - 100 } else { 0 }
    assessment = Assessment { block: BlockId(block), contamination, excess, aging }
    if excess == 0 and aging == 0 {
      plan.offered.push(assessment)
    } else {
      plan.withheld.push(assessment)
    }
  }

  plan
}

// A run that passes the end of its block carries on into the next, which may not be held.
fn Run.numbers(self, first: Int) -> List<Int> {
  List.filled_by(@size, n => (first + @block) * 1000 + @start + n)
}

fn take_step(edit inventory: Inventory, edit model: Model, step: Step) {
  match step {
    :add(small) => {
      block = model.first + small
      inventory.add_block(BlockId(block))
      model.held.add(block)
    }
    :remove(small) => {
      block = model.first + small
      id = BlockId(block)
      if model.held.has(block) {
        inventory.remove_block(id)
        model.held.retain(other => other != block)
        model.records.retain(((number, _)) => number / 1000 != block)
      } else {
        expect inventory.remove_block(id) fails NotHeld { block: id }
      }
    }
    :mark(run, status) => for number in run.numbers(model.first) {
      if model.held.has(number / 1000) {
        inventory.mark(Number(number), status)
        model.records.add((number, status))
      } else {
        id = BlockId(number / 1000)
        expect inventory.mark(Number(number), status) fails NotHeld { block: id }
      }
    }
    :unmark(run, status) => for number in run.numbers(model.first) {
      if model.held.has(number / 1000) {
        inventory.unmark(Number(number), status)
        _ = model.records.swap_remove((number, status))
      } else {
        id = BlockId(number / 1000)
        expect inventory.unmark(Number(number), status) fails NotHeld { block: id }
      }
    }
  }
}

fn expect_same_blocks(inventory: Inventory, model: Model) {
  plan = model.plan()
  expect inventory.plan() == plan
  for offer in plan.offered {
    expect inventory.assess(offer.block) == offer and offer.is_eligible()
  }

  for kept in plan.withheld {
    expect inventory.assess(kept.block) == kept and not kept.is_eligible()
  }

  for block in model.first..=model.first + 3 {
    id = BlockId(block)
    expect inventory.holds(id) == model.held.has(block)
    if not model.held.has(block) { expect inventory.assess(id) fails NotHeld { block: id } }
  }
}

fn expect_same_numbers(inventory: Inventory, model: Model, run: Run) {
  for number in run.numbers(model.first) {
    expect block_of(Number(number)) == BlockId(number / 1000)
    for status in Status.all {
      expect inventory.has(Number(number), status) == model.records.has((number, status))
    }
  }
}

test "the inventory agrees with the model after every step" (steps: List<Step>) {
  // These are the lowest ids, ids with a country code, and the highest.
  first = each(0, 1_212_555_4, 999_999_999_999_996)
  var inventory = Inventory.new(), model = Model { first }
  for block in [1, 0] { take_step(edit inventory, edit model, :add(block)) }

  for step in steps {
    take_step(edit inventory, edit model, step)
    expect_same_blocks(inventory, model)
    if step is :mark(run, _) | :unmark(run, _) { expect_same_numbers(inventory, model, run) }
  }
}
