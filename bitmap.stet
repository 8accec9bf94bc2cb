// A set of the numbers in one hundred-number slice, held as the low 100 bits of a U128.

import u128 { U128 }

pub const slice_size = 100

// A number's place in its slice, which is its last two digits.
pub type Position = Int where 0 <= it < slice_size

const every_position = u128.zero.bit_not().shr(128 - slice_size)

pub type Bitmap { bits: U128 = u128.zero }
  // The 28 spare bits stay clear, or `count` would include them.
  claim @bits.high >> (slice_size - 64) == 0

pub fn Bitmap.new() -> Bitmap {
  claim every position in 0..slice_size { not result.has(position) }

  Bitmap {}
}

pub fn Bitmap.has(self, position: Position) -> Bool {
  claim result
    == if position < 64 { has_bit(@bits.low, position) } else { has_bit(@bits.high, position - 64) }

  @bits.bit_and(only_bit(position)) != u128.zero
}

pub fn Bitmap.set(edit self, position: Position, is_set: Bool) {
  claim @has(position) == is_set
  claim every other in 0..slice_size { other == position or @has(other) == (old self).has(other) }

  bit = only_bit(position)
  @bits = if is_set { @bits.bit_or(bit) } else { @bits.bit_and(bit.bit_not()) }
}

pub fn Bitmap.union(self, other: Bitmap) -> Bitmap {
  claim every position in 0..slice_size {
    result.has(position) == (@has(position) or other.has(position))
  }

  Bitmap { bits: @bits.bit_or(other.bits) }
}

pub fn Bitmap.complement(self) -> Bitmap {
  claim every position in 0..slice_size { result.has(position) != @has(position) }

  Bitmap { bits: @bits.bit_xor(every_position) }
}

pub fn Bitmap.is_empty(self) -> Bool {
  claim if result {
    every position in 0..slice_size { not @has(position) }
  }

  @bits == u128.zero
}

pub fn Bitmap.count(self) -> Int {
  claim result == range_list(0, slice_size).count(position => @has(position))

  // The count is taken one 64-bit word at a time.
  prove @bits.low.count_ones() == range_list(0, 64).count(k => has_bit(@bits.low, k))
  prove @bits.high.count_ones() == range_list(0, 36).count(k => has_bit(@bits.high, k))
  prove every n in 0..=64 {
    range_list(0, n).count(position => @has(position))
      == range_list(0, n).count(k => has_bit(@bits.low, k))
  }

  prove every n in 0..=36 {
    range_list(0, 64 + n).count(position => @has(position))
      == @bits.low.count_ones() + range_list(0, n).count(k => has_bit(@bits.high, k))
  }

  @bits.count_ones()
}

fn only_bit(position: Position) -> U128 { U128 { low: 1 }.shl(position) }
