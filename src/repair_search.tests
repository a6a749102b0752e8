import json
import random
import ./design { Change, Design }
import ./drawn
import ./samples { brand_json, changed, design_of, hex, setting_all }

const plenty = 1_000_000_000

fn base_places(colors: [Str]) -> List<Place> { colors.map(color => Place { theme: "base", color }) }

// Also expects the colors to be shades, and to pass.
fn total_of(review: Review, places: [Place], outcome: Outcome) -> Int? {
  var design = copy review.design, total = 0
  for at, to in try outcome.colors {
    from = review.tables[places[at].theme][places[at].color]
    expect to == from or shades.of(from).has(to)
    total += shades.points_between(from, to).abs().units
    design = design.changed_by(Change.setting(places[at], to))
  }

  expect Review.of(design).failed == []
  total
}

const signals = `{"themes": {"base": {"colors": {"good": "#2da44e", "bad": "#e5534b"}}}}`

test "two colors that pull against each other both move" {
  review = Review.of(changed(brand_json, signals))
  expect least_moves(review, base_places(["bad", "brand", "good"]), plenty)
    == Outcome { colors: [hex("#dc4a43"), hex("#1a4fa0"), hex("#00712c")] }
  expect least_moves(review, base_places(["good"]), plenty) == Outcome { colors: none }
}

test "a search that's cut short says so, and gives the best that it has" {
  review = Review.of(changed(brand_json, signals))
  places = base_places(["bad", "good", "page"])
  var stages = List<(Bool, Bool)>(), best = Int.max_value(), effort = 100
  while effort < plenty and stages.last() != (true, true) {
    outcome = least_moves(review, places, effort)
    total = total_of(review, places, outcome) else Int.max_value()
    expect total <= best
    best = total
    stages.push((outcome.colors is not none, outcome.is_finished))
    effort *= 2
  }

  stages.dedup()
  expect stages == [(false, false), (true, false), (true, true)] and best == 1_814
}

// Reviews every way to give each place one of its choices.
fn least_of_all(design: Design, places: [Place], choices: [List<Shade>]) -> Int? {
  place = places.first() else return if Review.of(design).failed.is_empty() { 0 } else { none }
  totals = choices[0].filter_map(shade => {
    moved = design.changed_by(Change.setting(place, shade.color))
    shade.distance() + (try least_of_all(moved, places[1..], choices[1..]))
  })

  totals.min()
}

// Each place is left a few of its shades, so that every combination can be reviewed.
test "the total is the least of any combination of shades that passes a review" (seed: u64) {
  set_time_limit(120s)
  var rng = random.new(seed)
  review = Review.of(changed(drawn.first_change, drawn.tied_colors(edit rng))) catch _ { return }
  var places = base_places(["ink", "page", "spare"])
    + ["ink", "page"].map(color => Place { theme: "dark", color })
  rng.shuffle(edit places)
  places.truncate(rng.between(1, 5))

  colors = places.map(place => review.tables[place.theme][place.color])
  chance = [1.0, 0.08, 0.025, 0.012, 0.008][places.size - 1]
  few = Map.of(colors, from => (from, shades_of(from).filter(_ => rng.chance(chance))))
  expected = least_of_all(review.design, places, colors.map(it => [Shade { color: it }] + few[it]))
  sketch = Sketch.of(review, places) else {
    expect expected is none
    return
  }

  var search = Search.of(sketch, colors, plenty) else panic("that's enough")
  search.known_shades = few
  found = search.mend_all()
  expect found?.total == expected and not search.is_cut_short
  moved = found.map(it => it.shades.sorted_by(move => move.0).map(move => move.1))
  expect total_of(review, places, Outcome { colors: moved }) == expected
}

// Each pair of signals is tied to the others by the page alone.
fn many_signals(count: Int) -> (Review, List<Place>) {
  var design = changed(brand_json, signals), places = List<Place>()
  originals = copy design
  design.checks.clear()
  for number in 0..count {
    for color in ["good", "bad"] {
      design.themes["base"].colors["{color}{number}"] = originals.themes["base"].colors[color]
      places.push(Place { theme: "base", color: "{color}{number}" })
    }

    for name in ["good", "bad", "signals"] {
      written = json.encode(originals.checks[name])
      design.checks["{name}{number}"] =
        json.decode(written.replace("good", "good{number}").replace("bad", "bad{number}"))
    }
  }

  (Review.of(design), places)
}

test "places that no check ties together only add to one another's effort" {
  (alone, pair) = many_signals(1)
  var effort = 1_000
  while not least_moves(alone, pair, effort).is_finished { effort *= 2 }

  (review, places) = many_signals(20)
  outcome = least_moves(review, places, 20 * effort)
  expect outcome.is_finished and total_of(review, places, outcome) == 20 * 1_814
}

test "a group that can't be finished leaves enough effort to mend the others" {
  (review, places) = many_signals(20)
  outcome = least_moves(review, places, 8_000_000)
  expect not outcome.is_finished and total_of(review, places, outcome) is not none
}

test "one move that mends a check is found, however many other places have a part in it" {
  layers = List.filled_by(15, number => "glass{number}")
  var colors = json.object().put("page", "#fff").put("text", "#999")
  for layer in layers { colors = colors.put(layer, "#eeeeee08") }
  body = json.object().put("kind", "contrast").put("text", "text").put("on", layers + ["page"])
  checks = json.object().object("checks", json.object().object("body", body.put("min", 12)))
  review = Review.of(changed(setting_all("base", colors.finish()), checks.finish()))

  places = base_places((["text", "page"] + layers).map(it => it[..]))
  expect total_of(review, places, least_moves(review, places, 10_000_000)) is not none
}

test "a repair is found where every color has to move a long way before any of them fits" {
  var design = design_of(`{"themes": {"base": {}}}`)
  names = ["a", "b", "c", "d", "e"]
  for at, name in names {
    design = design.changed_by(Change.setting(Place { theme: "base", color: name }, hex("#888")))
    for other in names[..at] {
      apart = json.object().put("kind", "difference").put("colors", [name, other]).put("min", 22)
      design.checks["{name}{other}"] = json.decode(apart.finish())
    }
  }

  (review, places) = (Review.of(design), base_places(names))
  expect total_of(review, places, least_moves(review, places, 30_000_000)) is not none
}

test "one group with no repair means none at all, which is only certain once it's been searched" {
  (signal_review, signal_places) = many_signals(20)
  review = Review.of(signal_review.design.changed_by(json.decode<Change>(`
    {
      "themes": {"base": {"colors": {"mist": "#0001", "haze": "#0001"}}},
      "checks": {"faint": {"kind": "difference", "colors": ["mist", "haze"], "on": ["page"], "min": 50}}
    }
    `)))

  places = signal_places + base_places(["mist", "haze"])
  expect least_moves(review, places, plenty) == Outcome { colors: none }
  expect least_moves(review, places, 20_000_000) == Outcome { colors: none, is_finished: false }
}

test "with a page that ties the others together, the total is the least over all of its shades" {
  page = Place { theme: "sepia", color: "page" }
  others = base_places(["bad", "brand", "good"])
  design = changed(brand_json, signals).changed_by(Change.setting(others[1], hex("#2f81f7")))
  totals = ([Shade { color: hex("#f4ecd8") }] + shades_of(hex("#f4ecd8"))).filter_map(shade => {
    moved = Review.of(design.changed_by(Change.setting(page, shade.color)))
    shade.distance() + (try total_of(moved, others, least_moves(moved, others, plenty)))
  })

  (review, places) = (Review.of(design), others + [page])
  outcome = least_moves(review, places, plenty)
  expect outcome.is_finished and total_of(review, places, outcome) == totals.min()
}
