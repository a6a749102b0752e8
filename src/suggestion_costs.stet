// How much effort a report's suggestions get, and what each kind of work takes from it. A unit is
// one color resolved, or one pair measured with one vision. Effort is counted and not timed, so the
// same draft always gets the same report.
import ./review { Review }

// A few seconds' work, for trying shades.
pub const shades_allowance = 2_000_000

// Following blends back has an allowance of its own. So a failure with no place left to try is
// still known to be finished when others have used up the allowance for shades.
pub const tracing_allowance = 200_000

pub const resolve_color = 1

// One check of one theme, with typical vision and each simulation.
pub fn measure_trial(review: Review) -> Int { review.design.visions.size + 1 }

pub fn copy_family(review: Review) -> Int { color_count(review) }

pub fn review_family(review: Review) -> Int {
  trial_count = review.tables.size * review.design.checks.size
  resolve_color * color_count(review) + measure_trial(review) * trial_count
}

fn color_count(review: Review) -> Int { review.tables.map((_, table) => table.size).sum() }
