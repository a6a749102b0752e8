// One set of adjustments with which a draft passes every check.
//
// A quick search proposes the shades. They're only offered after they've been merged into the draft
// and the whole family has been reviewed with it, just as it would be for a release.
import json { Json }
import ./adjustable { plain_value }
import ./color { Color }
import ./design { Change, Design }
import ./family { Place, Themes }
import ./review { Review }
import ./search
import ./suggestion
import ./vision { Score }

pub data Adjustment is Json {
  theme: Text,
  color: Text,
  from: Color,
  to: Color,
  lightness: Score,
  message: Text,
}

fn Adjustment.place(self) -> Place { Place { theme: @theme, color: @color } }

// `change` is the draft's, with the adjustments merged into it.
pub data Repair {
  found: Bool,
  adjustments: List<Adjustment> = [],
  search_finished: Bool,
  change: Change,
}

// A few seconds' work, in the units of costs.stet. Two places have some 230,000 pairs of shades,
// and in five themes with 15 checks, up to 6,300 blends may follow each. This has to cover all of
// those.
const search_effort = 2_000_000_000

// `named` lists the places that may move, in place of those that the draft sets.
pub fn Repair.of(released: Design, draft: Change, named: List<Text>?) -> Repair {
  review = Review.of(released.changed_by(draft))
  places = adjustable.places(review, draft, named)
  outcome = search.least_moves(review, places, search_effort)
  search_finished = outcome.is_finished
  colors = outcome.colors else return Repair { found: false, search_finished, change: draft }

  adjustments = adjustments_to(review.design.themes, places, colors)
  change = merged(draft, adjustments)
  after = Review.of(released.changed_by(change)) catch _ { panic("a plain color can't add a flaw") }
  if not after.failed.is_empty() { panic("the search measures as a review does") }
  Repair { found: true, adjustments, search_finished, change }
}

fn adjustments_to(themes: Themes, places: [Place], colors: [Color]) -> List<Adjustment> {
  var adjustments = List<Adjustment>()
  for at, place in places {
    from = plain_value(themes, place) else panic("the place is adjustable")
    to = colors[at]
    if to == from { continue }

    worded = suggestion.suggestion(place, from, to, Change.setting(place, to))
    adjustments.push(Adjustment {
      theme: place.theme,
      color: place.color,
      from,
      to,
      lightness: worded.lightness,
      message: worded.message,
    })
  }

  adjustments
}

fn merged(draft: Change, adjustments: [Adjustment]) -> Change {
  var change = copy draft
  for it in adjustments { change.set_color(it.place(), it.to) }
  change
}
