// Finds the suggestions for a report's failures, and shares a fixed effort out among them.
import json { Json }
import ./family { Place }
import ./review { Review, Trial }
import ./suggestion { Suggestion, is_sound }
import ./suggestion_costs { shades_allowance, tracing_allowance }
import ./suggestion_places

// A search isn't finished if it ran out of effort, and may then have missed some suggestions.
pub data Advice is Json { suggestions: List<Suggestion> = [], search_finished: Bool = true }

// Gives each trial its advice. They share the `effort`, which is for trying shades.
pub fn advise(review: Review, trials: [Trial], effort: Int = shades_allowance) -> List<Advice> {
  claim are_sound(review, trials, result)

  var advice = List.filled(trials.size, Advice {})
  var left = effort, tracing_left = tracing_allowance
  for at, trial in trials {
    advice[at].try_places(review, trial, suggestion_places.direct(review, trial), edit left)
  }

  // These come last, so that they never take the effort that a direct place needs.
  for at, trial in trials {
    if not advice[at].search_finished { continue }
    match suggestion_places.blended(review, trial, edit tracing_left) {
      some(places) => advice[at].try_places(review, trial, places, edit left)
      none => advice[at].search_finished = false
    }
  }

  advice
}

fn Advice.try_places(edit self, review: Review, trial: Trial, places: [Place], edit effort: Int) {
  proved require every it in @suggestions { is_sound(review, trial, it) }
  claim every it in @suggestions { is_sound(review, trial, it) }

  for place in places {
    if not suggestion_places.may_set(review, place) { continue }
    match suggestion.nearest_at(review, trial, place, edit effort) {
      :found(it) => @suggestions.push(it)
      :no_shade_works => {}
      :out_of_effort => {
        @search_finished = false
        return
      }
    }
  }
}

spec fn are_sound(review: Review, trials: [Trial], advice: [Advice]) -> Bool {
  advice.size == trials.size and every at, trial in trials {
    every it in advice[at].suggestions { is_sound(review, trial, it) }
  }
}
