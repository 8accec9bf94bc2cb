#!/bin/sh
# Releases a program that says `must not panic` and calls the package. Such a program has to show
# for itself that no call panics, so the package's own proof of that isn't enough.
set -eu

package=$PWD
work=$(mktemp -d)
trap 'rm -rf "$work"' EXIT

mkdir "$work/src"
cd "$work"
grep '^stet ' "$package/package.stet" > package.stet
cat > src/main.stet <<'STET'
must not panic

import telecom/blockdonation { Inventory }

fn main() {
  var inventory = Inventory.new()
  inventory.add_block(212_555_4)
  Console.print("{inventory.assess(212_555_4).excess} {inventory.plan().offered.size}")
}
STET

stet add "$package" telecom/blockdonation
stet release
