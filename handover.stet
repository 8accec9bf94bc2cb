// The two lists of numbers that go with a block, before its donation and after it.

part of blockdonation

// A block's numbers that are in use. Both lists are in ascending order.
pub data Handover {
  ported_out: List<Number>,
  port_back: List<Number>,  // Assigned but not ported out, so they must come back to the carrier.
}

// Lists the numbers to hand over with a block, whether or not it could be donated. For a donated
// block, they're those that its donation gave.
pub fn Inventory.handover(self, id: BlockId) -> Handover fails NotHeld {
  claim succeeds == (@holds(id) or @is_donated(id))
  claim if fails NotHeld { block } { block == id }
  claim if succeeds {
    if @holds(id) { @is_handover_of(id, result) } else { @handover_given(id) == result }
  }

  if @donated.get(id) is some(given) { return given }
  holding = @blocks.get(id) else fail NotHeld { block: id }
  handover_of(id, holding.block)
}

fn handover_of(id: BlockId, block: Block) -> Handover {
  claim lists_offsets(id, block, result.ported_out, result.port_back, block_size)

  offsets = block.contaminating_offsets()
  var ported_out = List<Number>(), port_back = List<Number>()
  for at, offset in offsets {
    invariant lists_offsets(id, block, ported_out, port_back, offsets.get(at) else block_size)

    number = Number(Int(id) * block_size + offset)
    if block.has(offset, :ported_out) { ported_out.push(number) } else { port_back.push(number) }
  }

  Handover { ported_out, port_back }
}

// The claims about the lists are written in terms of these definitions.

// The two lists that the block's donation gave, or none if it isn't donated.
pub spec fn Inventory.handover_given(self, id: BlockId) -> Handover? { @donated.get(id) }

pub spec fn Inventory.is_handover_of(self, id: BlockId, handover: Handover) -> Bool {
  handover.ported_out.strictly_sorted((a, b) => a < b)
    and handover.port_back.strictly_sorted((a, b) => a < b)
    and every number: Number {
      is_ported_out = block_of(number) == id and @has(number, :ported_out)
      is_assigned = block_of(number) == id and @has(number, :assigned)
      handover.ported_out.has(number) == is_ported_out
        and handover.port_back.has(number) == (is_assigned and not is_ported_out)
    }
}

// The two lists are complete for the block's numbers before `end`.
spec fn lists_offsets(
  id: BlockId,
  block: Block,
  ported_out: [Number],
  port_back: [Number],
  end: Int,
) -> Bool {
  ported_out.strictly_sorted((a, b) => a < b)
    and port_back.strictly_sorted((a, b) => a < b)
    and every number: Number {
      offset = offset_of(number)
      is_done = block_of(number) == id and offset < end
      ported_out.has(number) == (is_done and block.has(offset, :ported_out))
        and port_back.has(number)
          == (is_done and block.has(offset, :assigned) and not block.has(offset, :ported_out))
    }
}
