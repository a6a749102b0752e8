// Tells a caller why a design or a repair was refused.
import json { Json }
import server/http { Response }
import ./adjustable { NotAdjustable }
import ./family { Flaw }
import ./report { Report }

// The server's usual error, with the steps of a loop or a report beside it.
data Refusal { error: Text, message: Text, steps: List<Text>? = none, report: Report? = none }
Refusal is Json { steps as "loop" }

pub fn respond(flaw: Flaw) -> Response { http.json(422, json.encode(refusal(flaw))) }

pub fn checks_failed(take report: Report) -> Response {
  message =
    "Nothing was released, because of {report.failure_count.with_noun("failure", "failures")}."
  http.json(422, json.encode(Refusal { error: "checks_failed", message, report }))
}

pub fn not_adjustable(why: NotAdjustable) -> Response {
  http.json(422, json.encode(Refusal { error: "not_adjustable", message: why.message }))
}

pub fn no_repair(search_finished: Bool) -> Response {
  message: Text = if search_finished {
    "No repair exists: no shades of the places that may move pass every check."
  } else {
    "The search's effort ran out before it found a repair. Try naming fewer places in adjust."
  }

  http.json(422, json.encode(Refusal { error: "no_repair", message }))
}

fn refusal(flaw: Flaw) -> Refusal {
  // No step of a loop is left out, however long it is.
  claim match flaw {
    :parent_loop(themes) => result.error == "circular_reference" and result.steps == themes
    :color_loop(places) => {
      result.error == "circular_reference"
        and result.steps is some(steps)
        and steps.size == places.size
        and every i, place in places { steps[i] == place.text() }
    }
    else => result.steps is none
  }

  match flaw {
    :parent_loop(themes) => circular("These themes inherit from one another", themes)
    :color_loop(places) =>
      circular("These colors refer to one another", places.map(it => it.text()))
    :unknown_parent(theme, parent) => unknown("{theme} inherits from {parent}")
    :unknown_color(wanted, by) => unknown("{by} refers to {wanted}")
    :unknown_checked_theme(check, theme) => unknown("The check {check} is for the theme {theme}")
    :too_many(what, limit) => Refusal {
      error: "too_large",
      message: "A family may have at most {limit.with_commas()} {what}.",
    }
  }
}

fn circular(opening: Str, steps: List<Text>) -> Refusal {
  Refusal {
    error: "circular_reference",
    message: "{opening} in a loop: {steps.join(" -> ")}.",
    steps,
  }
}

fn unknown(opening: Str) -> Refusal {
  Refusal { error: "unknown_reference", message: "{opening}, which doesn't exist." }
}
