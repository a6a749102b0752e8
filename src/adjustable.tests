import json
import ./samples { brand_json, design_of }

fn places_in(draft_json: Str, named: List<Text>?) -> List<Text> {
  draft = json.decode<Change>(draft_json)
  places(Review.of(design_of(brand_json).changed_by(draft)), draft, named).map(it => it.text())
}

test "by default, just the plain values that the draft sets may move" {
  draft = `
    {"themes": {
      "base": {"colors": {"tint": "#1234", "brand": "#123", "link": "fade(#123, 9%)", "good": null}},
      "sepia": null
    }}
    `

  expect places_in(draft, none) == ["base/brand", "base/tint"]
  expect places_in(draft, some([])) == []
  expect places_in(draft, ["base/page", "base/bad", "base/page"]) == ["base/bad", "base/page"]
}

test "places are in order of theme and then color, though a slash sorts after a hyphen" {
  draft = `
    {"themes": {
      "base-2": {"parent": "base", "colors": {"bad": "#000"}},
      "base": {"colors": {"page": "#eee", "Zinc": "#999"}}
    }}
    `

  expect places_in(draft, none) == ["base/Zinc", "base/page", "base-2/bad"]
}

test "a name that can't be adjusted is refused with the reason" {
  (name, why) = each(
    ("base/link", "it's defined as brand, and not as a plain # value"),
    ("sepia/brand", "sepia inherits it, and doesn't define it"),
    ("base/nope", "base has no such color"),
    ("base/brand/", "base has no such color"),
    ("night/brand", "there's no such theme"),
    ("brand", "a place is written theme/color"),
    ("", "a place is written theme/color"),
  )

  _ = places_in("\{}", ["zinc", "base/brand", name]) catch NotAdjustable(e) {
    expect e.message == "\"{name}\" can't be adjusted, because {why}."
    return
  }

  panic("it wasn't refused")
}
