// Tells a caller why a design can't be checked at all.
import json { Json }
import server/http { Response }
import ./family { Flaw }

// The server's usual error, with the steps of a loop beside it.
data Refusal { error: Text, message: Text, steps: List<Text>? = none }
Refusal is Json { steps as "loop" }

pub fn respond(flaw: Flaw) -> Response { http.json(422, json.encode(refusal(flaw))) }

fn refusal(flaw: Flaw) -> Refusal {
  match flaw {
    :parent_loop(themes) => circular("These themes inherit from one another", themes)
    :color_loop(places) =>
      circular("These colors refer to one another", places.map(it => it.text()))
    :unknown_parent(theme, parent) => unknown("{theme} inherits from {parent}")
    :unknown_color(wanted, by) => unknown("{by} refers to {wanted}")
    :unknown_checked_theme(check, theme) => unknown("The check {check} is for the theme {theme}")
    :too_many(what, limit) => Refusal {
      error: "too_large",
      message: "A family may have at most {limit.with_commas()} {what}.",
    }
  }
}

fn circular(opening: Str, steps: List<Text>) -> Refusal {
  Refusal {
    error: "circular_reference",
    message: "{opening} in a loop: {steps.join(" -> ")}.",
    steps,
  }
}

fn unknown(opening: Str) -> Refusal {
  Refusal { error: "unknown_reference", message: "{opening}, which doesn't exist." }
}
