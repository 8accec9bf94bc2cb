// Rate centers. A number can only be used in its own center, so each one needs spares of its own.

part of blockdonation

// The call was given the empty text as a center's name.
pub data EmptyName {}

EmptyName is Shown {
  fn text(self) -> Text { "a rate center's name can't be empty" }
}

// Puts a block in a center, and takes it out of any other. Names are compared exactly.
pub fn Inventory.set_center(edit self, id: BlockId, center: Str) fails NotHeld | EmptyName {
  edit holding = @blocks.get(id) else fail NotHeld { block: id }
  if center.is_empty() { fail EmptyName {} }
  holding.center = center
}

// Returns none for a block that hasn't been put in a center.
pub fn Inventory.center_of(self, id: BlockId) -> Text? fails NotHeld {
  holding = @blocks.get(id) else fail NotHeld { block: id }
  holding.center
}
