import random
import ./advice { Advice, advise }
import ./design { Design }
import ./drawn
import ./formula { Formula }
import ./model { Model }
import ./samples {
  design_of, hex, merged_json, one_theme, place_at, setting, sound_but, suggested_places, told_by,
}

const plenty = 1_000_000

fn advice_for(design: Design) -> Advice {
  review = Review.of(design)
  advice_on(review, review.failed[0])
}

fn advice_on(review: Review, trial: Trial) -> Advice { advise(review, [trial], plenty)[0] }

fn directions(advice: Advice) -> List<Text> {
  advice.suggestions.map(it => told_by(it.message).direction)
}

test "the nearest whole color that passes is suggested" {
  // The gray that meets 4.5 exactly is 118.66, which rounds back to the one that fails.
  advice = advice_for(design_of(one_theme(`{"ink": "#777", "page": "#fff"}`, "4.5")))
  expect advice.suggestions.map(it => it.message) == [
    "Darken ink in base by 0.34 points, from #777777 to #767676.",
    "Darken page in base by 87.79 points, from #ffffff to #060606.",
  ]
  expect json.encode(advice.suggestions[0].change)
    == `{"themes":{"base":{"colors":{"ink":"#767676"}}},"visions":{},"checks":{}}`
}

test "a suggestion's lightness is positive when it lightens, and negative when it darkens" {
  advice = advice_for(design_of(one_theme(`{"ink": "#888", "page": "#333"}`, "4.5")))
  [ink, page] = advice.suggestions[..] else panic("each color has a suggestion")
  expect ink.to.red > ink.from.red and ink.lightness > 0
  expect page.to.red < page.from.red and page.lightness < 0
}

test "an inherited color is adjusted where it's written, or in the theme that fails" {
  advice = advice_for(sound_but("base", "accent", "#2a6fd6"))
  expect suggested_places(advice) == ["base/accent", "sepia/link", "sepia/page"]
  expect directions(advice) == ["Darken", "Darken", "Lighten"]
}

test "a background that follows the text is worked out again for each shade" {
  design = design_of(one_theme(`{"ink": "#888", "page": "mix(ink, #fff, 80%)"}`, "4.5"))
  to = advice_for(design).suggestions[0].to
  expect vision.contrast(to, to.mixed_with(hex("#fff"), 80)) >= 4.5
}

test "a layer that shows through another is adjusted too" {
  design = design_of(`
    {
      "themes": {"t": {"colors": {"ink": "#000", "glass": "#0001", "page": "#888"}}},
      "checks": {"body": {"kind": "contrast", "text": "ink", "on": ["glass", "page"], "min": 7}}
    }
    `)

  advice = advice_for(design)
  expect suggested_places(advice) == ["t/page"] and directions(advice) == ["Lighten"]
}

test "a shade that would break another theme isn't suggested" {
  design = design_of(`
    {
      "themes": {
        "day": {"colors": {"ink": "#999", "page": "#fff"}},
        "night": {"parent": "day", "colors": {"page": "#222"}}
      },
      "checks": {"body": {"kind": "contrast", "text": "ink", "on": ["page"], "min": 4.5}}
    }
    `)

  advice = advice_for(design)
  expect advice.search_finished and advice.suggestions.map(it => it.from) == [hex("#fff")]
}

test "nothing is suggested when no lightness helps, or the check can't be measured" {
  colors_json = each(`{"ink": "#0001", "page": "#888"}`, `{"ink": "#000"}`)
  expect advice_for(design_of(one_theme(colors_json, "4.5"))) == Advice {}
}

test "the first shade that mends the family is the one suggested" (accent: Color, page: Color) {
  var design = sound_but("base", "accent", accent.text())
  design.themes["sepia"].colors["page"] = Formula.plain(:literal(Color { ..page, alpha: 255 }))
  review = Review.of(design)
  trial = review.failed.first() else return
  place = Place { theme: "base", color: "accent" }
  expected = shades.of(accent).first_where(shade => {
    var tried = copy design
    tried.themes["base"].colors["accent"] = Formula.plain(:literal(shade))
    Review.of(tried).failed.all(it => it != trial and review.failed.has(it))
  })

  var effort = plenty
  match nearest_at(review, trial, place, edit effort) {
    :found(it) => expect it.to == expected and it.change == Change.setting(place, it.to)
    :no_shade_works => expect expected is none
    :out_of_effort => panic("that's enough for a small family")
  }
}

// The change that a person would write, from a message's words alone.
fn change_told_by(message: Str) -> Text {
  told = told_by(message)
  setting(told.place.theme, told.place.color, told.to)
}

test "in the model, a suggestion that's merged into its draft mends its check and breaks no other" (
  seed: u64,
) {
  var rng = random.new(seed)
  var design = design_of(drawn.first_change), model = Model {}.changed_by(drawn.first_change)
  for _ in 0..6 {
    draft = drawn.change(edit rng)
    review = Review.of(design.changed_by(json.decode<Change>(draft))) catch _ { continue }
    if rng.choice(review.failed) is some(trial) {
      others = model.changed_by(draft).failures().filter(it => it != "{trial.theme} {trial.check}")
      for it in advice_on(review, trial).suggestions {
        mended = model.changed_by(merged_json(draft, json.encode(it.change)))
        expect mended.failures().all(failure => others.has(failure))
        expect model.changed_by(merged_json(draft, change_told_by(it.message))) == mended
        expect it.message.ends_with(" from {it.from} to {it.to}.") and it.to.alpha == it.from.alpha
        expect it.message.starts_with("Lighten")
          == (vision.oklab(it.to).0 > vision.oklab(it.from).0)
      }
    }

    (design, model) = (review.design, model.changed_by(draft))
  }
}

test "each plain color that has a shade that mends the check in the model gets a suggestion" (
  seed: u64,
) {
  var rng = random.new(seed)
  for _ in 0..10 {
    draft = drawn.plain_theme(edit rng)
    model = Model {}.changed_by(draft)
    if model.failures().is_empty() { continue }

    table = model.tables()["base"]
    menders = table.keys().filter(color => shades.of(hex(table[color])).any(shade => {
      model.changed_by(setting("base", color, shade.text())).failures().is_empty()
    }))

    advice = advice_for(design_of(draft))
    expect advice.search_finished
    expect suggested_places(advice).sorted() == menders.map(color => "base/{color}").sorted()
  }
}

test "in the model, every theme that gets a suggested color had the one that it replaces" (
  seed: u64,
) {
  var rng = random.new(seed)
  draft = merged_json(drawn.first_change, drawn.tied_colors(edit rng))
  review = Review.of(design_of(draft)) catch _ { return }
  trial = rng.choice(review.failed) else return
  model = Model {}.changed_by(draft)
  for it in advice_on(review, trial).suggestions {
    mended = model.changed_by(json.encode(it.change))
    for theme, table in model.tables() {
      for color, before in table {
        if mended.defined_at("{theme}/{color}") == told_by(it.message).place.text() {
          expect before == it.from.text()
        }
      }
    }
  }
}

// Reviews the whole family with each shade of this place.
fn can_mend(review: Review, trial: Trial, name: Str) -> Bool {
  place = place_at(name)
  shades.of(review.tables[place.theme][place.color]).any(shade => {
    tried = review.design.changed_by(Change.setting(place, shade))
    Review.of(tried).failed.all(it => it != trial and review.failed.has(it))
  })
}

test "each place that the model lists gets a suggestion in its turn, if it can mend the check" (
  seed: u64,
) {
  set_time_limit(120s)
  var rng = random.new(seed)
  var design = Design {}, model = Model {}
  for draft in [drawn.first_change, drawn.tied_colors(edit rng), drawn.change(edit rng)] {
    review = Review.of(design.changed_by(json.decode<Change>(draft))) catch _ { continue }
    (design, model) = (review.design, model.changed_by(draft))
    trial = rng.choice(review.failed) else continue
    if model.scores(trial.theme, trial.check) is none { continue }

    advice = advice_on(review, trial)
    expect advice.search_finished
    expect suggested_places(advice)
      == model.places_to_suggest(trial.theme, trial.check).filter(it => can_mend(review, trial, it))
  }
}

test "what a blend is made from comes last, by theme and then color, and each place just once" {
  design = design_of(`
    {
      "themes": {
        "a": {"colors": {"z": "#777", "Z": "#777", "page": "#fff"}},
        "a-b": {"parent": "a", "colors": {
          "ink": "mix(left, right, 50%)", "left": "mix(b, z, 50%)", "right": "mix(Z, more, 50%)",
          "more": "mix(a/z, edge, 10%)", "edge": "mix(#777, page, 1%)", "b": "#777"
        }}
      },
      "checks": {
        "body": {"kind": "contrast", "text": "ink", "on": ["page"], "min": 4.5, "theme": "a-b"}
      }
    }
    `)

  expect suggested_places(advice_for(design))
    == ["a-b/ink", "a/page", "a-b/page", "a/Z", "a/z", "a-b/b"]
}
