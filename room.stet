// Decides when a collection should give back its spare room. Shrinking waits until it would free a
// lot, so that its time is paid for by the items that have gone.

// The most items that a collection has had since it was made or last shrunk.
pub type Room { most_items: Size }

// The room of a collection that has just been made or shrunk.
pub fn Room.new(size: Size) -> Room { Room { most_items: size } }

pub fn Room.grow_to(edit self, size: Size) { @most_items = max(@most_items, size) }

pub fn Room.is_too_large_for(self, size: Size) -> Bool { @most_items > 4 * size }

test "room is too large once less than a quarter of it is needed" {
  var room = Room.new(0)
  for size in [100, 30] { room.grow_to(size) }
  expect not room.is_too_large_for(25) and room.is_too_large_for(24)
}
