// What each kind of work takes from a repair's effort. A unit is about 3 ns. Effort is counted and
// not timed, so the same draft always gets the same repair.
pub const blend = 1
pub const glance = 4     // at a pair, to see whether it has to be measured
pub const contrast = 80  // with one vision
pub const difference = 200
pub const list_shades = 100_000  // of one color

// For each slot, pair or place that's kept in a list. This is what bounds a search's memory.
pub const keep = 100
pub const visit = 20  // to a pair or a place, while grouping them
