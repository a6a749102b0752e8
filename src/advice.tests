import ./design { Change }
import ./formula { Formula }
import ./samples { design_of, one_theme, sound_but, suggested_places }

test "a search that runs out of effort says so" {
  review = Review.of(sound_but("base", "accent", "#2a6fd6"))
  expect advise(review, review.failed, effort: each(0, 50)) == [Advice { search_finished: false }]
}

test "what blends are made from gets only the effort that every failure's other places leave" {
  review = Review.of(design_of(`
    {
      "themes": {"t": {"colors": {
        "page": "#fff", "ink": "#777", "muted": "mix(ink, #fff, 10%)", "note": "#888"
      }}},
      "checks": {
        "blend": {"kind": "contrast", "text": "muted", "on": ["page"], "min": 4.5},
        "own-blend": {"kind": "contrast", "text": "muted", "on": ["ink"], "min": 2},
        "plain": {"kind": "contrast", "text": "note", "on": ["page"], "min": 4.5}
      }
    }
    `))

  // What's suggested as the effort grows. A search that isn't finished ends with "...".
  var stages = List<Text>()
  for effort in 0..20_000 by 250 {
    told = advise(review, review.failed, effort).map(advice => {
      places = suggested_places(advice).join(" ")
      if advice.search_finished { places } else { "{places}..." }
    })

    stages.push_unique(told.join(" | "))
  }

  expect stages == [
    "... | ... | ...",
    "t/muted... | ... | ...",
    "t/muted t/page... | ... | ...",
    "t/muted t/page... | t/muted... | ...",
    "t/muted t/page... | t/muted | t/note...",
    "t/muted t/page t/ink | t/muted | t/note t/page",
  ]
}

test "with no place to try, a search finishes without effort, but blends aren't traced endlessly" {
  // The other theme makes its own color of every blend, and a value inside one isn't a place.
  var design =
    design_of(one_theme(`{"c0": "fade(#888, 100%)", "ink": "c900", "page": "c900"}`, "4.5"))
  for at in 1..=900 {
    design.themes["base"].colors["c{at}"] = Formula.read("c{at - 1}") else panic("it's a formula")
  }

  heir = `{"themes": {"u": {"parent": "base", "colors": {"c0": "#f00"}}}}`
  review = Review.of(design.changed_by(json.decode<Change>(heir)))
  advice = advise(review, List.filled(300, Trial { theme: "base", check: "body" }), effort: 0)
  expect advice.first() == Advice {} and advice.last() == Advice { search_finished: false }
}
