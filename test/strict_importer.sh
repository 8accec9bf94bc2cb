#!/bin/sh
# Releases a program that says `must not panic` and makes every public call, with any arguments.
# Such a program has to show for itself that no call panics. The package's own `must not panic`
# isn't enough for that, since it also accepts a guard that only the package's claims rule out.
set -eu

package=$PWD
work=$(mktemp -d)
trap 'rm -rf "$work"' EXIT

mkdir "$work/src"
cd "$work"
grep '^stet ' "$package/package.stet" > package.stet
cat > src/main.stet <<'STET'
must not panic

import telecom/blockdonation { BlockId, Inventory, Number, Status, block_of }

fn call_everything(edit inventory: Inventory, id: BlockId, number: Number, status: Status) {
  inventory.add_block(block_of(number))
  inventory.mark(number, status)
  inventory.unmark(number, status)
  Console.print("{inventory.holds(id)} {inventory.has(number, status)}")
  Console.print("{inventory.is_donated(id)}")
  Console.print("{inventory.assess(id).is_eligible()} {inventory.plan().offered.size}")
  Console.print("{inventory.handover(id).port_back.size}")
  inventory.reserve(id)
  Console.print("{inventory.is_reserved(id)}")
  inventory.release(id)
  inventory.remove_block(id)
}

fn call_for_center(edit inventory: Inventory, id: BlockId, center: Str, forecast: Int) {
  inventory.add_block(id)
  inventory.set_center(id, center)
  Console.print(inventory.center_of(id) else "no center")
  inventory.set_forecast(center, forecast)
  Console.print("{inventory.propose().centers.size}")
  Console.print("{inventory.donate(id).ported_out.size}")
  inventory.take_back(id)
  inventory.clear_forecast(center)
}

fn main() {
  var inventory = Inventory.new()
  for arg in Env.args() {
    n = arg.to_int() else continue
    id = BlockId.of(n) else continue
    number = Number.of(n) else continue
    for status in Status.all {
      call_everything(edit inventory, id, number, status) catch e { Log.line("{e}") }
    }

    center = Env.get("CENTER") else continue
    call_for_center(edit inventory, id, center, n) catch e { Log.line("{e}") }
  }
}
STET

# A public function that's added later has to be called above too.
names=$(
  cd "$package"
  sed -nE 's/^pub fn ([[:alnum:]_]+\.)?([[:alnum:]_]+).*/\2/p' \
    blockdonation.stet $(grep -l '^part of blockdonation$' ./*.stet)
)
for name in $names; do
  if ! grep -q "[.( ]$name(" src/main.stet; then
    echo "the program in $0 doesn't call $name" >&2
    exit 1
  fi
done

stet add "$package" telecom/blockdonation
stet release
