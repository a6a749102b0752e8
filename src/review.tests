import json
import random
import ./design { Change }
import ./drawn
import ./explanation
import ./model { Model }
import ./samples { design_of, sound_but, sound_json }

fn failed_in(design: Design) -> List<Text> {
  review = Review.of(design)
  expect (review.approval() is none) == not review.failed.is_empty()
  review.failed.map(trial => "{trial.theme} {trial.check}")
}

test "a sound family is approved" { expect failed_in(design_of(sound_json)) == [] }

test "a base color that suits the base is refused for a theme that inherits it" {
  expect failed_in(sound_but("base", "accent", "#2a6fd6")) == ["sepia links"]
}

test "a change that only a simulation shows is refused" {
  var design = sound_but("sepia", "good", "#2e7d32")
  expect failed_in(design) == ["sepia signals"]
  design.visions.clear()
  expect failed_in(design) == []
}

test "a check for one theme covers its descendants, and no others" {
  expect failed_in(sound_but("base", "ink", "#555")) == ["print strong", "poster strong"]
}

test "removing a color or a theme doesn't drop its checks" {
  var design = design_of(sound_json)
  _ = design.themes["base"].colors.swap_remove("link")
  expect failed_in(design) == ["base links", "sepia links", "print links", "poster links"]

  design.themes.retain((name, _) => name == "base")
  expect Review.of(design) fails Flaw.unknown_checked_theme("strong", "print")
}

// Returns whether the design resolves.
fn expect_model_review(design: Design, model: Model) -> Bool {
  review = Review.of(design) catch flaw {
    match flaw {
      :parent_loop(steps) => expect model.is_loop(steps)
      :color_loop(steps) => expect model.is_loop(steps.map(it => it.text()))
      :unknown_parent(_, _) => expect model.has_unknown_reference()
      :unknown_color(_, _) => expect model.has_unknown_reference()
      :unknown_checked_theme(_, _) => expect model.has_unknown_reference()
      :too_many(_, _) => panic("a drawn family is small")
    }

    return false
  }

  expect not model.has_loop() and not model.has_unknown_reference()
  expect json.decode<Map<Text, Map<Text, Text>>>(json.encode(review.tables)) == model.tables()
  expect review.failed.map(it => "{it.theme} {it.check}").sorted() == model.failures()
  expect (review.approval() is not none) == model.failures().is_empty()

  // A slip may move a number without moving it past its limit.
  for theme, _ in review.tables {
    for name, _ in design.checks {
      measured = explanation.explain(review, Trial { theme, check: name }).measurements
      expect Map.of(measured, it => (it.vision, F64(it.measured.units)))
        == (model.scores(theme, name) else Map())
    }
  }

  true
}

test "a family that's changed again and again agrees with the model" (seed: u64) {
  var rng = random.new(seed)
  var design = design_of(drawn.first_change), model = Model {}.changed_by(drawn.first_change)
  for _ in 0..12 {
    change = drawn.change(edit rng)
    (next, next_model) = (design.changed_by(json.decode<Change>(change)), model.changed_by(change))
    if expect_model_review(next, next_model) { (design, model) = (next, next_model) }
  }
}
