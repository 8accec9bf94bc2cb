// Compares the package with a plain model that's written from the spec, and has no bitmaps.

import blockdonation { Assessment, BlockId, Inventory, NotHeld, Number, Plan, Status }

// With only three blocks, steps often meet in the same one.
type SmallId = Int where 0 <= it < 3

// Runs are long enough to cross slices and to take a block to either side of the limit.
data Run { block: SmallId, start: Int where 0 <= it < 1000, size: Int where 1 <= it <= 120 }

type Step = add(SmallId) | remove(SmallId) | mark(Run, Status) | unmark(Run, Status)

type Model { held: Set<Int> = Set(), records: Set<(Int, Status)> = Set() }

fn Model.plan(self) -> Plan {
  var plan = Plan { offered: [], withheld: [] }
  for block in @held.keys().sorted() {
    var contaminating = Set<Int>(), aging = 0
    for (number, status) in @records {
      if number / 1000 != block { continue }
      if status == :aging { aging += 1 } else { contaminating.add(number) }
    }

    contamination = contaminating.size
    excess = if contamination > 100 { contamination - 100 } else { 0 }
    assessment = Assessment { block: BlockId(block), contamination, excess, aging }
    if excess == 0 and aging == 0 {
      plan.offered.push(assessment)
    } else {
      plan.withheld.push(assessment)
    }
  }

  plan
}

// A run that passes the end of its block carries on into the next, which may not be held.
fn Run.numbers(self) -> List<Int> { List.filled_by(@size, n => @block * 1000 + @start + n) }

fn take_step(edit inventory: Inventory, edit model: Model, step: Step) {
  match step {
    :add(block) => {
      inventory.add_block(BlockId(block))
      model.held.add(block)
    }
    :remove(block) if model.held.has(block) => {
      inventory.remove_block(BlockId(block))
      model.held.retain(other => other != block)
      model.records.retain(((number, _)) => number / 1000 != block)
    }
    :remove(block) => expect inventory.remove_block(BlockId(block)) fails NotHeld { .. }
    :mark(run, status) => for number in run.numbers() {
      if model.held.has(number / 1000) {
        inventory.mark(Number(number), status)
        model.records.add((number, status))
      } else {
        expect inventory.mark(Number(number), status) fails NotHeld { .. }
      }
    }
    :unmark(run, status) => for number in run.numbers() {
      if model.held.has(number / 1000) {
        inventory.unmark(Number(number), status)
        _ = model.records.swap_remove((number, status))
      } else {
        expect inventory.unmark(Number(number), status) fails NotHeld { .. }
      }
    }
  }
}

test "the plan agrees with the model after every step" (steps: List<Step>) {
  var inventory = Inventory.new(), model = Model {}
  for block in [1, 0] { take_step(edit inventory, edit model, :add(block)) }

  for step in steps {
    take_step(edit inventory, edit model, step)
    expect inventory.plan() == model.plan()
  }
}
