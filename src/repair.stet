// One set of adjustments with which a draft passes every check.
//
// A quick search proposes the shades. They're only offered after they've been merged into the draft
// and the whole family has been reviewed with it, just as it would be for a release.
import json { Json }
import ./adjustable { is_asked_for, plain_value }
import ./adjustment { Adjustment }
import ./color { Color }
import ./design { Change, Design, written }
import ./family { Place, Themes }
import ./formula { Formula }
import ./name { Name }
import ./review { Review }
import ./repair_costs
import ./repair_search

pub data Repair { found: Bool, adjustments: List<Adjustment> = [], search_finished: Bool }

// `named` lists the places that may move, in place of those that the draft sets.
pub fn Repair.of(released: Design, draft: Change, named: List<Text>?) -> Repair {
  claim if succeeds and result.found {
    Review.of(released.changed_by(merged(draft, result.adjustments))) returns after
      and after.failed.is_empty()
  }

  claim if succeeds and not result.found { result.adjustments.is_empty() }

  // Only a plain value moves, and only one that was asked for.
  claim if succeeds {
    every it in result.adjustments {
      is_asked_for(draft, named, it.place())
        and is_plain(written(released.changed_by(draft).themes, it.theme, it.color), it.from)
    }
  }

  review = Review.of(released.changed_by(draft))
  places = adjustable.places(review, draft, named)
  outcome = repair_search.least_moves(review, places, repair_costs.allowance)
  search_finished = outcome.is_finished
  colors = outcome.colors else return Repair { found: false, search_finished }

  adjustments = adjustments_to(review.design.themes, places, colors)
  change = merged(draft, adjustments)
  after = Review.of(released.changed_by(change)) catch _ { panic("a plain color can't add a flaw") }
  if not after.failed.is_empty() { panic("the search measures as a review does") }
  Repair { found: true, adjustments, search_finished }
}

pub proof fn saving_moves_only_what_is_shown(released: Design, draft: Change, named: List<Text>?) {
  claim if Repair.of(released, draft, named) returns repair
      and merged(draft, repair.adjustments) returns change
      and released.changed_by(draft) returns before
      and released.changed_by(change) returns after {
    differs_by(before, repair.adjustments, after)
  }
}

// Each adjusted place has the color that's shown. Every other definition, parent, check and vision
// is as it was, and no theme comes or goes.
spec fn differs_by(before: Design, adjustments: [Adjustment], after: Design) -> Bool {
  (every name: Name {
    identical(after.checks.get(name), before.checks.get(name))
      and identical(after.visions.get(name), before.visions.get(name))
      and after.themes.has(name) == before.themes.has(name)
      and after.themes.get(name)?.parent == before.themes.get(name)?.parent
  })
    and every theme: Name {
      every color: Name {
        now = written(after.themes, theme, color)
        if adjusts(adjustments, theme, color) {
          shows(adjustments, theme, color, now)
        } else {
          now == written(before.themes, theme, color)
        }
      }
    }
}

spec fn is_plain(formula: Formula?, color: Color) -> Bool {
  formula is some(:plain(:literal(it))) and it == color
}

spec fn adjusts(adjustments: [Adjustment], theme: Text, color: Text) -> Bool {
  any it in adjustments { it.theme == theme and it.color == color }
}

spec fn shows(adjustments: [Adjustment], theme: Text, color: Text, formula: Formula?) -> Bool {
  any it in adjustments {
    it.theme == theme and it.color == color and is_plain(formula, it.to)
  }
}

fn adjustments_to(themes: Themes, places: [Place], colors: [Color]) -> List<Adjustment> {
  claim every it in result {
    places.has(it.place()) and is_plain(written(themes, it.theme, it.color), it.from)
  }

  var adjustments = List<Adjustment>()
  for at, place in places {
    from = plain_value(themes, place) else panic("the place is adjustable")
    if colors[at] != from { adjustments.push(Adjustment.of(place, from, colors[at])) }
  }

  adjustments
}

pub fn merged(draft: Change, adjustments: [Adjustment]) -> Change {
  claim is_merged(draft, adjustments, result)
  claim result.has_standards_of(draft)

  var change = copy draft
  for done, it in adjustments {
    invariant is_merged(draft, adjustments[..done], change)

    change.set_color(it.place(), it.to)
  }

  change
}

// Like `differs_by`, but for the changes themselves.
spec fn is_merged(draft: Change, adjustments: [Adjustment], change: Change) -> Bool {
  identical(change.checks, draft.checks)
    and identical(change.visions, draft.visions)
    and (every theme: Text {
      change.parent_for(theme) == draft.parent_for(theme)
        and change.removes(theme) == draft.removes(theme)
        and change.themes.has(theme)
          == (draft.themes.has(theme) or any it in adjustments { it.theme == theme })
    })
    and every theme: Text {
      every color: Text {
        now = change.formula_for(theme, color)
        if adjusts(adjustments, theme, color) {
          now is some(formula) and shows(adjustments, theme, color, formula)
        } else {
          now == draft.formula_for(theme, color)
        }
      }
    }
}
