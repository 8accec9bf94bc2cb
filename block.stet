// One thousand-block: what's recorded about each of its numbers, and how many of them are in use.

part proofs/block

import ./bitmap { Bitmap, slice_size }

pub const block_size = 1000
const slices_per_block = block_size / slice_size

// A number's place in its block, which is its last three digits.
pub type Offset = Int where 0 <= it < block_size

// Each status is recorded separately, so a number can have several at once, or none.
pub type Status = assigned | ported_out | aging

type Hundred { assigned: Bitmap, ported_out: Bitmap, aging: Bitmap }

pub type Block { slices: [Hundred; slices_per_block] }

pub fn Block.new() -> Block {
  claim every offset in 0..block_size {
    every status: Status { not result.has(offset, status) }
  }

  unused = Hundred { assigned: Bitmap.new(), ported_out: Bitmap.new(), aging: Bitmap.new() }
  Block { slices: [unused; slices_per_block] }
}

pub fn Block.has(self, offset: Offset, status: Status) -> Bool {
  @slices[offset / slice_size].bitmap(status).has(offset % slice_size)
}

pub fn Block.has_other_status(self, offset: Offset, status: Status) -> Bool {
  Status.all.any(other => other != status and @has(offset, other))
}

pub fn Block.set(edit self, offset: Offset, status: Status, is_set: Bool) {
  claim @has(offset, status) == is_set
  claim every other in 0..block_size {
    every other_status: Status {
      other == offset and other_status == status
        or @has(other, other_status) == (old self).has(other, other_status)
    }
  }

  @slices[offset / slice_size].bitmap(status).set(offset % slice_size, is_set)
}

// Counts the numbers that are assigned or ported out. A number that's both counts once.
pub fn Block.contamination(self) -> Int {
  claim result == @contaminating_below(block_size)

  proof contamination_adds_up(self, slices_per_block)
  @slices.sum(slice => slice.contaminating().count())
}

pub fn Block.aging_count(self) -> Int {
  claim result == @aging_below(block_size)

  proof aging_adds_up(self, slices_per_block)
  @slices.sum(slice => slice.aging.count())
}

// A spare number has no status, so it could go to a new customer.
pub fn Block.is_spare(self, offset: Offset) -> Bool {
  not (@has(offset, :assigned) or @has(offset, :ported_out) or @has(offset, :aging))
}

pub fn Block.spare_count(self) -> Size {
  claim result == @spare_below(block_size)

  proof spare_adds_up(self, slices_per_block)
  @slices.sum(slice => slice.spare().count())
}

// Lists the numbers that are assigned or ported out, in ascending order.
pub fn Block.contaminating_offsets(self) -> List<Offset> {
  claim @lists_contaminating(result, block_size)

  var offsets = List<Offset>()
  for index, slice in @slices {
    invariant @lists_contaminating(offsets, index * slice_size)

    bitmap = slice.contaminating()
    if bitmap.is_empty() { continue }  // In a block that's donated, most slices are.
    for position in 0..slice_size {
      invariant @lists_contaminating(offsets, index * slice_size + position)

      if bitmap.has(position) { offsets.push(index * slice_size + position) }
    }
  }

  offsets
}

fn Hundred.contaminating(self) -> Bitmap { @assigned.union(@ported_out) }

fn Hundred.spare(self) -> Bitmap { @contaminating().union(@aging).complement() }

fn Hundred.bitmap(self, status: Status) -> edit Bitmap {
  match status {
    :assigned => @assigned
    :ported_out => @ported_out
    :aging => @aging
  }
}

// The claims compare the bit counts with these, which ask about one number at a time.

pub spec fn Block.contaminating_below(self, end: Int) -> Int {
  range_list(0, end).count(offset => @has_at(offset, :assigned) or @has_at(offset, :ported_out))
}

pub spec fn Block.lists_contaminating(self, offsets: [Offset], end: Int) -> Bool {
  offsets.strictly_sorted((a, b) => a < b) and every offset: Offset {
    offsets.has(offset) == (offset < end and (@has(offset, :assigned) or @has(offset, :ported_out)))
  }
}

pub spec fn Block.aging_below(self, end: Int) -> Int {
  range_list(0, end).count(offset => @has_at(offset, :aging))
}

pub spec fn Block.spare_below(self, end: Int) -> Int {
  range_list(0, end).count(offset => 0 <= offset < block_size and @is_spare(offset))
}

// This is `has` for any Int, and is false outside the block.
pub spec fn Block.has_at(self, offset: Int, status: Status) -> Bool {
  0 <= offset < block_size and @has(offset, status)
}
