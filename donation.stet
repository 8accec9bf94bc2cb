// Returning one block to the pool.

part of blockdonation

// A block's numbers that are in use. Both lists are in ascending order.
pub data Handover {
  ported_out: List<Number>,
  port_back: List<Number>,  // Assigned but not ported out, so they must come back to the carrier.
}

// Lists the numbers to hand over with a block, whether or not it could be donated.
pub fn Inventory.handover(self, id: BlockId) -> Handover fails NotHeld {
  holding = @blocks.get(id) else fail NotHeld { block: id }
  handover_of(id, holding.block)
}

fn handover_of(id: BlockId, block: Block) -> Handover {
  var ported_out = List<Number>(), port_back = List<Number>()
  for offset in block.contaminating_offsets() {
    number = Number(Int(id) * block_size + offset)
    if block.has(offset, :ported_out) { ported_out.push(number) } else { port_back.push(number) }
  }

  Handover { ported_out, port_back }
}
