// How to tell that a list which has become shorter is worth shrinking. parts/memory.stet says when
// that's asked.

must not panic

// The most items that a list has had room for since it was last shrunk.
pub type HighWater { most: Int }

pub fn HighWater.new() -> HighWater { HighWater { most: 0 } }

// Call this just before items go, with how many there are.
pub fn HighWater.note(edit self, size: Int) { @most = max(@most, size) }

// Shrinking a list copies the items that are left. Waiting until more than that many have gone
// keeps the cost in proportion to those, even if items keep coming and going.
pub fn HighWater.is_far_above(self, size: Size) -> Bool { @most > 2 * size + small_room }

// This much is cheaper to keep than to allocate again.
const small_room = 16
