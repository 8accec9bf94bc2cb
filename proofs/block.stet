// Shows that adding up the slices' bit counts is the same as counting a block's numbers one by one.

part of block

proof fn contamination_adds_up(block: Block, slices: Int) {
  require 0 <= slices <= slices_per_block
  claim block.slices[..slices].sum(slice => slice.contaminating().count())
    == block.contaminating_below(slices * slice_size)

  if slices == 0 { return }
  last = slices - 1
  start = last * slice_size
  bitmap = block.slices[last].contaminating()
  contamination_adds_up(block, last)
  prove every n in 0..=slice_size {
    block.contaminating_below(start + n)
      == block.contaminating_below(start) + range_list(0, n).count(position => bitmap.has(position))
  }
}

proof fn aging_adds_up(block: Block, slices: Int) {
  require 0 <= slices <= slices_per_block
  claim block.slices[..slices].sum(slice => slice.aging.count())
    == block.aging_below(slices * slice_size)

  if slices == 0 { return }
  aging_adds_up(block, slices - 1)
}

proof fn spare_adds_up(block: Block, slices: Int) {
  require 0 <= slices <= slices_per_block
  claim block.slices[..slices].sum(slice => slice.spare().count())
    == block.spare_below(slices * slice_size)

  if slices == 0 { return }
  last = slices - 1
  start = last * slice_size
  bitmap = block.slices[last].spare()
  spare_adds_up(block, last)
  prove every position in 0..slice_size { block.is_spare(start + position) == bitmap.has(position) }
  prove every n in 0..=slice_size {
    block.spare_below(start + n)
      == block.spare_below(start) + range_list(0, n).count(position => bitmap.has(position))
  }
}
