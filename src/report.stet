// What releasing a draft, or restoring a release, would do, and what stands in its way.
import format
import json { Json }
import server/http
import ./advice { Advice, advise }
import ./color { ColorTable }
import ./explanation { Explanation }
import ./family { Tables }
import ./review { Review, Trial }
import ./state { Reviewed, State }
import ./suggestion { is_sound }

pub data Failure is Json {
  theme: Text,
  check: Text,
  explanation: format.Flat<Explanation>,
  advice: format.Flat<Advice>,
}

// The names of some colors, by theme.
pub type ColorNames = Map<Text, List<Text>>

// `reviewed` is what the designer sends back to release the draft. A restore has no draft.
pub data Report is Json {
  reviewed: Reviewed?,
  passes: Bool,
  changed_themes: List<Text>,
  added_themes: List<Text>,
  removed_themes: List<Text>,
  added_colors: ColorNames,
  removed_colors: ColorNames,
  lifted_checks: List<Trial>,
  failure_count: Int,
  failures: List<Failure>,
}

// Narrows the failures that are described, and nothing else.
pub data Focus is http.Query { theme: Text? = none, check: Text? = none }

const max_described = 100

pub fn Report.of(
  state: State,
  reviewed: Reviewed?,
  review: Review,
  focus: Focus = Focus {},
) -> Report {
  claim result.passes == review.failed.is_empty() and result.failure_count == review.failed.size

  // Each suggestion is listed under a real failure, and is for that one.
  claim every failure in result.failures {
    trial = Trial { theme: failure.theme, check: failure.check }
    review.failed.has(trial)
      and every it in failure.advice.value.suggestions { is_sound(review, trial, it) }
  }

  // The names are those by which the reviewed tables differ from the ones that apps get now.
  claim every theme: Text {
    (now, next) = (state.last_table(theme), review.tables.get(theme))
    result.added_themes.has(theme) == (now is none and next is not none)
      and result.removed_themes.has(theme) == (now is not none and next is none)
      and lists_gains(result.added_colors.get(theme), now, next)
      and lists_gains(result.removed_colors.get(theme), next, now)
  }

  focused = review.failed.filter(trial => {
    trial.theme == (focus.theme else trial.theme) and trial.check == (focus.check else trial.check)
  })

  described = focused.first_items(max_described)
  advice = advise(review, described)
  released = state.latest_tables()
  Report {
    reviewed,
    passes: review.failed.is_empty(),
    changed_themes: review.tables.keys()
      .filter(theme => released.get(theme) != review.tables[theme]),
    added_themes: names_only_in(review.tables, released),
    removed_themes: names_only_in(released, review.tables),
    added_colors: colors_only_in(review.tables, released),
    removed_colors: colors_only_in(released, review.tables),
    lifted_checks: review.lifted_since(state.design()),
    failure_count: review.failed.size,
    failures: List.filled_by(described.size, at => Failure {
      theme: described[at].theme,
      check: described[at].check,
      explanation: format.Flat(explanation.explain(review, described[at])),
      advice: format.Flat(advice[at]),
    }),
  }
}

// A theme is listed only if it has both tables and gains a name, and then with just those it gains.
spec fn lists_gains(listed: List<Text>?, from: ColorTable?, to: ColorTable?) -> Bool {
  match listed {
    some(names) => {
      not names.is_empty() and every name: Text { names.has(name) == is_gained(name, from, to) }
    }
    none => every name: Text { not is_gained(name, from, to) }
  }
}

spec fn is_gained(name: Text, from: ColorTable?, to: ColorTable?) -> Bool {
  from is some(before) and to is some(after) and after.has(name) and not before.has(name)
}

fn names_only_in<T>(these: Map<Text, T>, others: Map<Text, T>) -> List<Text> {
  claim every name: Text {
    result.has(name) == (these.has(name) and not others.has(name))
  }

  these.keys().filter(name => not others.has(name)).sorted()
}

// Covers the themes that both have, and leaves out any that has no such color.
fn colors_only_in(these: Tables, others: Tables) -> ColorNames {
  claim every theme: Text {
    lists_gains(result.get(theme), others.get(theme), these.get(theme))
  }

  var found = ColorNames()
  themes = these.keys().sorted()
  for done, theme in themes {
    invariant every other: Text {
      if found.has(other) or themes[..done].has(other) {
        lists_gains(found.get(other), others.get(other), these.get(other))
      }
    }

    names = names_only_in(these[theme], others.get(theme) else continue)
    if not names.is_empty() { found[theme] = names }
  }

  found
}
