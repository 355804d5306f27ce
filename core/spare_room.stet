// When a collection should give back its spare room, which Stet's don't do by themselves.

// Room for this many items isn't worth giving back.
const small = 1024

// Giving room back means moving the items that are left. By waiting until there are few, that takes
// little memory, and the removals since the peak have paid for the time.
pub fn is_excessive(held: Size, room: Size) -> Bool { room > small + 8 * held }
