import ./design { Design }
import ./samples { sound_but }

fn first_explained(design: Design) -> Explanation {
  review = Review.of(design)
  explain(review, review.failed[0])
}

test "low contrast is described for each vision that it fails" {
  expect first_explained(sound_but("sepia", "link", "#2a6fd6")).message
    == "In sepia, link (#2a6fd6, blue) is too hard to read on page (#e8d9b5, light yellow). The "
      + "contrast is 3.45 with typical vision and 3.80 with deuteranopia, and needs to be at least "
      + "4.50."
}

test "a failure that only a simulation shows still has every measurement" {
  explained = first_explained(sound_but("sepia", "good", "#2e7d32"))
  expect explained.message
    == "In sepia, good (#2e7d32, green) looks too much like bad (#c62828, red). The difference is "
      + "4.29 with deuteranopia, and needs to be at least 15.00."
  expect explained.measurements.map(it => (it.vision, it.passes))
    == [("typical", true), ("deuteranopia", false)]
}

test "a check that can't be measured says why" {
  expect first_explained(sound_but("sepia", "page", "#fff8")).message
    == "In sepia, the check links can't be measured, because page is translucent and has nothing "
      + "opaque behind it."

  var design = sound_but("sepia", "link", "#000")
  _ = design.themes["base"].colors.swap_remove("link")
  expect first_explained(design).message
    == "In base, the check links can't be measured, because the theme has no color named link."
}

test "two pale backgrounds are told apart in words" {
  design = samples.design_of(`
    {
      "themes": {"t": {"colors": {"error": "#ffebee", "ok": "#e8f5e9"}}},
      "checks": {"alerts": {"kind": "difference", "colors": ["error", "ok"], "min": 15}}
    }
    `)

  expect first_explained(design).message
    .starts_with("In t, error (#ffebee, light pink) looks too much like ok (#e8f5e9, light green).")
}
