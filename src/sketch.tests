import json
import random
import ./adjustable
import ./design { Change }
import ./drawn
import ./samples { design_of, sound_but, sound_json }

const accent = Place { theme: "base", color: "accent" }

test "themes in which a check compares the same colors share one pair" {
  sketch = Sketch.of(Review.of(design_of(sound_json)), [accent]) else panic("nothing fails")
  expect sketch.pair_count() == 2  // Only sepia has a page of its own.
}

test "there's no sketch if a failure is out of the places' reach, or can't be measured" {
  (color, value) = each(("ink", "#999"), ("page", "#fff8"))
  expect Sketch.of(Review.of(sound_but("base", color, value)), [accent]) is none
}

test "whatever is moved, a sketch fails the checks that a review does" (seed: u64) {
  var rng = random.new(seed), design = design_of(drawn.first_change)
  for _ in 0..12 {
    change = json.decode<Change>(drawn.change(edit rng))
    review = Review.of(design.changed_by(change)) catch _ { continue }
    places = review.tables.keys()
      .flat_map(theme => review.tables[theme].map((color, _) => Place { theme, color }))
      .filter(place => adjustable.plain_value(review.design.themes, place) is not none)
      .filter(_ => rng.chance(0.7))

    var sketch = Sketch.of(review, places), moved = copy review.design
    var unmended = copy review.failed
    for at, place in places {
      [red, green, blue] = [u8(rng.below(256)), u8(rng.below(256)), u8(rng.below(256))]
      shade = Color { ..review.tables[place.theme][place.color], red, green, blue }
      moved = moved.changed_by(Change.setting(place, shade))
      failed = Review.of(moved).failed
      unmended.retain(trial => failed.has(trial))
      if edit sketch is some(it) {
        var effort = 0
        it.move(it.reach(u32(at)), shade, edit effort)
        for pair in 0..it.pair_count() { _ = it.passes(u32(pair), edit effort) }
        names =
          it.pairs.filter(pair => not pair.passed).map(pair => moved.checks.keys()[pair.check])
        expect Set<Text>.of(names) == Set.of(failed.map(trial => trial.check))
      }
    }

    if sketch is none { expect not unmended.is_empty() } else { design = review.design }
  }
}
