// What releasing a draft would do, and what stands in its way.
import format
import json { Json }
import server/http
import ./explanation { Explanation }
import ./review { Review, Trial }
import ./state { Reviewed, State }
import ./suggestion { Advice, is_sound }

pub data Failure is Json {
  theme: Text,
  check: Text,
  explanation: format.Flat<Explanation>,
  advice: format.Flat<Advice>,
}

// `reviewed` is what the designer sends back to release the draft.
pub data Report is Json {
  reviewed: Reviewed,
  passes: Bool,
  changed_themes: List<Text>,
  removed_themes: List<Text>,
  lifted_checks: List<Trial>,
  failure_count: Int,
  failures: List<Failure>,
}

// Narrows the failures that are described, and not the verdict or the count.
pub data Focus is http.Query { theme: Text? = none, check: Text? = none }

const max_described = 100

// A few seconds' work. It's counted and not timed, so the same draft always gets the same report.
const search_effort = 2_000_000

pub fn Report.of(
  state: State,
  reviewed: Reviewed,
  review: Review,
  focus: Focus = Focus {},
) -> Report {
  claim result.passes == review.failed.is_empty() and result.failure_count == review.failed.size

  // Each suggestion is listed under a real failure, and is for that one.
  claim every failure in result.failures {
    trial = Trial { theme: failure.theme, check: failure.check }
    review.failed.has(trial)
      and every it in failure.advice.value.suggestions { is_sound(review, trial, it) }
  }

  described = review.failed.filter(trial => {
    trial.theme == (focus.theme else trial.theme) and trial.check == (focus.check else trial.check)
  })

  var effort = search_effort
  Report {
    reviewed,
    passes: review.failed.is_empty(),
    changed_themes: review.tables.keys().filter(theme => {
      state.tables.get((state.latest(), theme)) != review.tables[theme]
    }),
    removed_themes: state.theme_names().filter(theme => not review.tables.has(theme)),
    lifted_checks: review.lifted_since(state.design()),
    failure_count: review.failed.size,
    failures: described.first_items(max_described).map(trial => Failure {
      theme: trial.theme,
      check: trial.check,
      explanation: format.Flat(explanation.explain(review, trial)),
      advice: format.Flat(suggestion.advise(review, trial, edit effort)),
    }),
  }
}
