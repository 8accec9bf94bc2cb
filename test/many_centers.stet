// Proposes and makes 100,000 donations, from 2,000 centers and then from just one, and reloads
// every block afterwards. The second would take minutes if each donation recounted its center.

import blockdonation { BlockId, Donated, Inventory }

const block_count = 200_000

// README.md promises seconds at most. A run takes well under one, but other scripts run beside it.
const time_limit = 10s

type Unexpected { what: Text }

Unexpected is Shown {
  fn text(self) -> Text { "it isn't true that {@what}" }
}

fn confirm(is_true: Bool, what: Str) {
  if not is_true { fail Unexpected { what } }
}

// Every block is unused, and each center must keep the numbers of half its blocks.
fn donate_half(center_count: Int) {
  size = block_count / center_count
  started = Clock.monotonic()
  var inventory = Inventory.new()
  for id in 0..block_count {
    inventory.add_block(BlockId(id))
    inventory.set_center(BlockId(id), "CENTER {(id / size).zero_pad(4)}")
  }

  for n in 0..center_count {
    inventory.set_forecast("CENTER {n.zero_pad(4)}", size / 2 * 1000)
  }

  centers = inventory.propose().centers
  confirm(centers.size == center_count, "every center is listed")
  for n, center in centers {
    highest = List.filled_by(size / 2, k => BlockId(n * size + size / 2 + k))
    confirm(center.picked.map(it => it.block) == highest, "the highest half is picked")
    for pick in center.picked { _ = inventory.donate(pick.block) }
  }

  var refused = List<BlockId>()
  for id in 0..block_count {
    inventory.add_block(BlockId(id)) catch Donated { block } { refused.push(block) }
  }

  donated = centers.flat_map(it => it.picked).map(it => it.block)
  confirm(refused == donated, "a reload is refused for exactly the donated blocks")
  confirm(inventory.plan().offered.size == block_count / 2, "half of the blocks are left")
  confirm(inventory.propose().centers.all(it => it.picked.is_empty()), "nothing more is picked")
  confirm(Clock.monotonic() - started < time_limit, "it takes under {time_limit}")
}

fn main() {
  donate_half(2000)
  donate_half(1)
}
