// How a claim says that a call changes nothing else.

part of blockdonation

// One piece of what an inventory records. Anything that it comes to record needs a case here, and
// a line in `changes_only`.
pub spec type Piece =
  | held(BlockId)           // Whether the block is held.
  | status(Number, Status)  // Whether the number has this status.
  | center(BlockId)         // Which center the block is in.
  | reservation(BlockId)    // Whether the block is reserved.
  | whole_block(BlockId)    // All four of those, for the block and each of its numbers.
  | forecast(Text)          // The center's forecast.
  | donation(BlockId)       // Whether the block is donated, and the lists that its donation gave.

// The two inventories agree on every piece but these. A call lists what it may change, so whatever
// it doesn't mention is claimed to stay the same.
pub spec fn changes_only(before: Inventory, after: Inventory, pieces: [Piece]) -> Bool {
  (every id: BlockId {
    covers(pieces, id, :held(id)) or after.holds(id) == before.holds(id)
  })
    and (every number: Number {
      every status: Status {
        covers(pieces, block_of(number), :status(number, status))
          or after.has(number, status) == before.has(number, status)
      }
    })
    and (every id: BlockId {
      covers(pieces, id, :center(id)) or after.center(id) == before.center(id)
    })
    and (every id: BlockId {
      covers(pieces, id, :reservation(id)) or after.reserved(id) == before.reserved(id)
    })
    and (every name: Text {
      pieces.has(:forecast(name)) or after.forecast(name) == before.forecast(name)
    })
    and every id: BlockId {
      pieces.has(:donation(id)) or after.handover_given(id) == before.handover_given(id)
    }
}

// The list has this piece of the block, or the whole block.
pub spec fn covers(pieces: [Piece], id: BlockId, piece: Piece) -> Bool {
  pieces.has(piece) or pieces.has(:whole_block(id))
}
