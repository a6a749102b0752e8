import ./samples { design_of, sound_but, sound_json }

fn failed_in(design: Design) -> List<Text> {
  review = Review.of(design)
  expect (review.approval() is none) == not review.failed.is_empty()
  review.failed.map(trial => "{trial.theme} {trial.check}")
}

test "a sound family is approved" { expect failed_in(design_of(sound_json)) == [] }

test "a base color that suits the base is refused for a theme that inherits it" {
  expect failed_in(sound_but("base", "accent", "#2a6fd6")) == ["sepia links"]
}

test "a change that only a simulation shows is refused" {
  var design = sound_but("sepia", "good", "#2e7d32")
  expect failed_in(design) == ["sepia signals"]
  design.visions.clear()
  expect failed_in(design) == []
}

test "a check for one theme covers its descendants, and no others" {
  expect failed_in(sound_but("base", "ink", "#555")) == ["print strong", "poster strong"]
}

test "removing a color or a theme doesn't drop its checks" {
  var design = design_of(sound_json)
  _ = design.themes["base"].colors.swap_remove("link")
  expect failed_in(design) == ["base links", "sepia links", "print links", "poster links"]

  design.themes.retain((name, _) => name == "base")
  expect Review.of(design) fails Flaw.unknown_checked_theme("strong", "print")
}
