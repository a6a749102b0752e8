// How much effort a repair's search gets, and what each kind of work takes from it. A unit is about
// 2 ns. Effort is counted and not timed, so the same draft always gets the same repair.

// A few seconds' work. Two places have some 230,000 pairs of shades, and in five themes with 15
// checks, up to 6,300 blends may follow each. That's 1.45 billion, and such a search has to finish.
pub const allowance = 2_000_000_000

// The part that's never spent on a smaller total, so that groups of places with no repair yet can
// still get one. It's only a sixth, because the rest has to cover those two places.
pub fn reserve(effort: Int) -> Int { effort / 6 }

// Blends are slower once there are too many for the processor's cache.
pub fn blend(slot_count: Int) -> Int {
  if slot_count <= 20_000 { 1 } else { 3 }
}

pub const simulate = 50  // one color, with one vision
pub const contrast = 25
pub const difference = 130
pub const list_shades = 120_000  // of one color
pub const glance = 4             // at a pair or a place, which may need no work
pub const visit = 20             // to a pair, a place or a shade

// For each slot, pair or place that's kept in a list. This is what bounds a search's memory.
pub const keep = 100
