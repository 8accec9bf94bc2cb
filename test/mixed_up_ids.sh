#!/bin/sh
# Checks that a caller can't pass a Number for a BlockId, or the other way round. A number that
# was added as a block would look unused, and be offered to the pool.
set -eu

mkdir -p tmp
work=$(mktemp -d tmp/mixed_up_ids.XXXXXX)
trap 'rm -rf "$work"' EXIT

check_call() {
  cat > "$work/caller.stet" <<STET
import blockdonation { BlockId, Inventory, Number }

pub fn record(edit inventory: Inventory, id: BlockId, number: Number) {
  inventory.add_block(id)
  inventory.mark(number, :assigned)
  inventory.$1
}
STET
  stet check "$work/caller.stet" > "$work/printed" 2>&1
}

expect_refused() {
  if check_call "$1" || ! grep -q 'caller.stet:6:.*type-mismatch' "$work/printed"; then
    echo "\`$1\` should have been refused for its type:" >&2
    cat "$work/printed" >&2
    exit 1
  fi
}

check_call 'add_block(id)' || { cat "$work/printed" >&2; exit 1; }
expect_refused 'add_block(number)'
expect_refused 'add_block(Int(number))'
expect_refused 'mark(id, :assigned)'
expect_refused 'mark(Int(id), :assigned)'
