// When a list that has become shorter should give back its spare room.

must not panic

// Shrinking a list copies the items that are left. Waiting until more than that many have gone
// keeps the cost in proportion to those, even if items keep coming and going.
pub fn is_mostly_spare(used: Size, room: Int) -> Bool { room > 2 * used + small_room }

// This much is cheaper to keep than to allocate again.
const small_room = 16
