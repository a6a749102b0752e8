// Draws changes, in the JSON that a caller sends. There are few names, so that they often meet.
import json
import random { Rng }

// Each theme has all that a drawn check needs, until a change takes it away.
pub const first_change = `
  {
    "themes": {
      "base": {"colors": {"ink": "#222", "page": "#fff", "link": "ink", "glass": "#0af4"}},
      "dark": {"parent": "base", "colors": {"ink": "#eee", "page": "#111"}},
      "dim": {"parent": "dark", "colors": {"page": "mix(dark/page, #88a, 20%)"}},
      "print": {"parent": "base"}
    }
  }
  `

pub const theme_names: List<Text> = ["base", "dark", "dim", "print", "extra"]
const color_names: List<Text> = ["ink", "page", "link", "glass", "spare"]

// The last name is drawn less often, since it starts out unknown.
fn name(edit rng: Rng, names: [Text]) -> Text {
  if rng.chance(0.04) { names[names.size - 1] } else { names[rng.below(names.size - 1)] }
}

fn literal(edit rng: Rng) -> Text {
  digits = "#{rng.below(1 << 24).hex(6)}"
  match rng.below(10) {
    0 => digits[..4]
    1 => digits[..5]
    2 => digits + ["00", "01", "fe", "ff"][rng.below(4)]
    3 => digits + rng.below(256).hex(2)
    else => digits
  }
}

fn operand(edit rng: Rng) -> Text {
  match rng.below(4) {
    0 => name(edit rng, color_names)
    1 => "{name(edit rng, theme_names)}/{name(edit rng, color_names)}"
    else => literal(edit rng)
  }
}

fn formula(edit rng: Rng) -> Text {
  (a, b) = (operand(edit rng), operand(edit rng))
  amount = [0, 50, 100, rng.below(101), rng.below(101)][rng.below(5)]
  match rng.below(5) {
    0 => "mix({a}, {b}, {amount}%)"
    1 => "fade({a}, {amount}%)"
    2 => "over({a}, {b})"
    else => a
  }
}

// An object with up to `most` of these names, a few of which are null.
fn entries(edit rng: Rng, names: [Text], most: Int, value: fn(edit Rng) -> Text) -> Text {
  var members = Map<Text, Text>()
  for _ in 0..rng.between(0, most) {
    key = name(edit rng, names)
    members[key] = if rng.chance(0.07) { "null" } else { value(edit rng) }
  }

  "\{" + members.map((key, it) => "{json.quote(key)}: {it}").join(", ") + "}"
}

fn theme(edit rng: Rng) -> Text {
  colors = entries(edit rng, color_names, 2, it => json.quote(formula(edit it)))
  parent = match rng.below(24) {
    0 => `"parent": null, `
    1..=6 => `"parent": ` + json.quote(name(edit rng, theme_names)) + ", "
    else => ""
  }

  "\{{parent}\"colors\": {colors}}"
}

// Most are near typical vision, and leave a screen's range for some colors.
fn matrix(edit rng: Rng) -> Text {
  spread = [100, 400, 2_000][rng.below(3)]
  json.encode(List.filled_by(3, row => List.filled_by(3, column => {
    F64(rng.between(-spread, spread) + if row == column { 1_000 } else { 0 }) / 1_000.0
  })))
}

fn any_check(edit rng: Rng, chance_of_theme: F64 = 0.5) -> Text {
  (first, second) = (name(edit rng, color_names), name(edit rng, color_names))
  var layers = List.filled_by(rng.below(3), _ => name(edit rng, color_names))
  var written = json.object()
  if rng.chance(0.5) {
    layers.push(second)
    written = written.put("kind", "contrast").put("text", first)
    written = written.put("min", F64(max(100, rng.between(0, 500))) / 100.0)
  } else {
    written = written.put("kind", "difference").put("colors", [first, second])
    written = written.put("min", F64(rng.between(1, 2_000)) / 100.0)
  }

  if rng.chance(chance_of_theme) { written = written.put("theme", name(edit rng, theme_names)) }
  written.put("on", layers).finish()
}

pub fn change(edit rng: Rng) -> Text {
  themes = entries(edit rng, theme_names, 3, it => theme(edit it))
  if rng.chance(0.4) { return "\{\"themes\": {themes}}" }

  visions = entries(edit rng, ["protan", "deutan", "tritan"], 1, it => matrix(edit it))
  checks = entries(edit rng, ["body", "links", "signals", "focus"], 2, it => any_check(edit it))
  "\{\"themes\": {themes}, \"visions\": {visions}, \"checks\": {checks}}"
}

// One theme, "base", and one check. No color refers to another, and many are translucent.
pub fn plain_theme(edit rng: Rng) -> Text {
  var colors = json.object()
  for color in color_names {
    faint = "#{rng.below(1 << 32).hex(8)}"
    colors = colors.put(color, if rng.chance(0.3) { faint } else { literal(edit rng) })
  }

  themes = "\{\"base\": \{\"colors\": {colors.finish()}}}"
  "\{\"themes\": {themes}, \"checks\": \{\"body\": {any_check(edit rng, 0.0)}}}"
}

// A change to the first one, with blends of plain colors, and checks that can all be measured.
pub fn tied_colors(edit rng: Rng) -> Text {
  var colors = json.object(), checks = List<Text>()
  for color in ["ink", "page", "spare"] {
    colors = colors.put(color, "#{rng.below(1 << 24).hex(6)}")
  }

  colors = colors.put("link", "mix(ink, spare, {rng.below(101)}%)")
  colors = colors.put("glass", "fade({operand(edit rng)}, {rng.below(60)}%)")
  for number in 0..rng.between(1, 4) {
    var names = ["ink", "link", "spare"]
    rng.shuffle(edit names)
    var written = json.object().put("theme", theme_names[rng.below(4)])
    written = if rng.chance(0.5) {
      written.put("kind", "contrast").put("text", names[0]).put("min", rng.between(2, 6))
    } else {
      written.put("kind", "difference").put("colors", names[..2]).put("min", rng.between(5, 40))
    }

    checks.push("\"c{number}\": {written.put("on", ["glass", "page"][rng.below(2)..]).finish()}")
  }

  themes = "\{\"base\": \{\"colors\": {colors.finish()}}}"
  visions = "\{\"deutan\": {matrix(edit rng)}}"
  "\{\"themes\": {themes}, \"visions\": {visions}, \"checks\": \{{checks.join(", ")}}}"
}
