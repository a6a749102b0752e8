// What each kind of work takes from a repair's effort. A unit is about 2 ns. Effort is counted and
// not timed, so the same draft always gets the same repair.

// Blends are slower once there are too many for the processor's cache.
pub fn blend(slot_count: Int) -> Int {
  if slot_count <= 20_000 { 1 } else { 3 }
}

pub const simulate = 50  // one color, with one vision
pub const contrast = 25
pub const difference = 130
pub const list_shades = 120_000  // of one color
pub const glance = 4             // at a pair or a place, which may need no work
pub const visit = 20             // to a pair, a place or a shade

// For each slot, pair or place that's kept in a list. This is what bounds a search's memory.
pub const keep = 100
