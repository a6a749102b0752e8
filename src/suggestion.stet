// Looks for the smallest change of lightness at one place that mends a failed check.
//
// A quick search proposes a color that's already in whole values. It's only suggested after the
// whole family has been reviewed with it, just as a draft that made the change would be.
import json { Json }
import ./adjustment { Adjustment, says }
import ./color { Color, ColorTable }
import ./design { Change }
import ./family { Family, Place, Resolver }
import ./review { Review, Trial }
import ./shades
import ./suggestion_costs
import ./suggestion_places { may_set }
import ./vision { Score }

// `change` is to be merged into the draft. The other fields are those of its Adjustment.
pub data Suggestion is Json {
  message: Text,
  from: Color,
  to: Color,
  lightness: Score,
  change: Change,
}

pub type Outcome = found(Suggestion) | no_shade_works | out_of_effort

// Tries the place's shades, with the nearest in lightness first. It's for the caller to ask whether
// the place may be set at all.
pub fn nearest_at(review: Review, trial: Trial, place: Place, edit effort: Int) -> Outcome {
  claim if result is :found(it) and may_set(review, place) {
    mends(review, trial, it.change) and is_about(review, place, it)
  }

  if effort <= 0 { return :out_of_effort }
  effort -= suggestion_costs.copy_family(review)
  var family = copy review.family

  // A trial that one shade broke is likely to stop the next ones too, so it's watched from then on.
  var watched: List<Trial> = [trial]
  from = review.tables[place.theme][place.color]
  for to in shades.of(from) {
    if effort <= 0 { return :out_of_effort }
    family.set_color(place, to)
    if not all_pass(review, family, watched, edit effort) { continue }

    change = Change.setting(place, to)
    effort -= suggestion_costs.review_family(review)
    if spoiler(review, trial, change) is some(other) {
      watched.push(other)
      continue
    }

    Adjustment { message, lightness, .. } = Adjustment.of(place, from, to)
    return :found(Suggestion { message, from, to, lightness, change })
  }

  :no_shade_works
}

// Resolves only the colors that these trials look at.
fn all_pass(review: Review, family: Family, trials: [Trial], edit effort: Int) -> Bool {
  var resolver = Resolver.new()
  passed = trials.all(trial => {
    wanted = review.design.checks[trial.check]
    var table = ColorTable()
    for color in wanted.subjects() + wanted.layers() {
      found = resolver.color(family, Place { theme: trial.theme, color }) catch _ {
        panic("a plain color can't add a flaw")
      }

      table[color] = found else panic("the check could be measured")
    }

    effort -= suggestion_costs.measure_trial(review)
    wanted.passes(table, review.design.visions)
  })

  effort -= suggestion_costs.resolve_color * resolver.known_count()
  passed
}

// Returns a trial that shows that the change won't do, if there's one.
fn spoiler(review: Review, trial: Trial, change: Change) -> Trial? {
  claim if result is none { mends(review, trial, change) }

  after = Review.of(review.design.changed_by(change)) catch _ {
    panic("a plain color can't add a flaw")
  }

  failed_before = Set.of(review.failed)
  after.failed.first_where(other => other == trial or not failed_before.has(other))
}

// It mends the trial whether a person copies its `change`, its `to` or its `message`, and in no
// theme does it take the place of any color but its `from`.
pub spec fn is_sound(review: Review, trial: Trial, it: Suggestion) -> Bool {
  mends(review, trial, it.change) and any place: Place { is_about(review, place, it) }
}

spec fn is_about(review: Review, place: Place, it: Suggestion) -> Bool {
  review.tables.get(place.theme) is some(table)
    and table.get(place.color) == it.from
    and review.family.replaces_only(review.tables, place, it.from)
    and sets_only(it.change, place, it.to)
    and says(it.message, place, it.lightness, it.from, it.to)
}

spec fn sets_only(change: Change, place: Place, color: Color) -> Bool {
  change.visions.is_empty()
    and change.checks.is_empty()
    and change.themes.size == 1
    and change.themes.get(place.theme) is some(some(theme))
    and theme.parent is none
    and theme.colors.size == 1
    and theme.colors.get(place.color) is some(some(:plain(:literal(written))))
    and written == color
}

// With this change, the trial passes, and so does every other that passed before.
spec fn mends(review: Review, trial: Trial, change: Change) -> Bool {
  Review.of(review.design.changed_by(change)) returns after
    and not after.failed.has(trial)
    and every other in after.failed { review.failed.has(other) }
}
