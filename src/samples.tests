// Short ways for tests to write their values, and to read what the program tells a person.
import json
import ./advice { Advice }
import ./color { Color }
import ./design { Change, Design }
import ./family { Place }
import ./formula { Formula }
import ./vision { Matrix }

pub fn hex(text: Str) -> Color { Color.read(text) else panic("that isn't a color") }

// Reads a place such as "base/ink".
pub fn place_at(name: Str) -> Place {
  (theme, some(color)) = name.cut('/') else panic("that isn't a place")
  Place { theme, color }
}

// From Machado, Oliveira and Fernandes (2009), at full severity.
pub const deuteranopia: Matrix = [
  [0.367322, 0.860646, -0.227968],
  [0.280085, 0.672501, 0.047413],
  [-0.011820, 0.042940, 0.968881],
]

pub fn design_of(text: Str) -> Design {
  json.decode<Design>(text) catch _ { panic("that isn't a design") }
}

pub fn changed(design_json: Str, change_json: Str) -> Design {
  design_of(design_json).changed_by(json.decode<Change>(change_json))
}

// A change that defines these colors of one theme.
pub fn setting_all(theme: Str, colors_json: Str) -> Text {
  `{"themes": {` + json.quote(theme) + `: {"colors": ` + colors_json + "}}}"
}

// A change that defines one color.
pub fn setting(theme: Str, color: Str, formula: Str) -> Text {
  setting_all(theme, json.object().put(color, formula).finish())
}

// A change with another merged into it, member by member.
pub fn merged_json(change_json: Str, added_json: Str) -> Text {
  merged_trees(json.decode<json.Tree>(change_json), json.decode<json.Tree>(added_json)).json()
}

fn merged_trees(take own: json.Tree, added: json.Tree) -> json.Tree {
  if own is not :object(_) or added is not :object(_) { return added }
  for name, value in json.decode<Map<Text, json.Tree>>(added.json()) {
    _ = own.put(name, merged_trees(own.get(name) else :null, value))
  }

  own
}

// A change with one check, "body", which holds ink on page to `min`.
pub fn body_check(min: Str) -> Text {
  `{"checks": {"body": {"kind": "contrast", "text": "ink", "on": ["page"], "min": ` + min + "}}}"
}

// A whole family, with that check and one theme, "base".
pub fn one_theme(colors_json: Str, min: Str) -> Text {
  merged_json(setting_all("base", colors_json), body_check(min))
}

// A family that passes its checks. Only "print" and its child are held to the stricter one.
pub const sound_json = `
  {
    "themes": {
      "base": {"colors": {
        "page": "#fff", "ink": "#222", "accent": "#1a4fa0", "link": "accent",
        "good": "#0b6bcb", "bad": "#c62828"
      }},
      "sepia": {"parent": "base", "colors": {"page": "#e8d9b5"}},
      "print": {"parent": "base"},
      "poster": {"parent": "print"}
    },
    "visions": {"deuteranopia": [
      [0.367322, 0.860646, -0.227968], [0.280085, 0.672501, 0.047413], [-0.01182, 0.04294, 0.968881]
    ]},
    "checks": {
      "links": {"kind": "contrast", "text": "link", "on": ["page"], "min": 4.5},
      "signals": {"kind": "difference", "colors": ["good", "bad"], "min": 15},
      "strong": {"kind": "contrast", "text": "ink", "on": ["page"], "min": 12, "theme": "print"}
    }
  }
  `

// That family, with one color of one theme defined in another way.
pub fn sound_but(theme: Str, color: Str, formula: Str) -> Design {
  var design = design_of(sound_json)
  design.themes[theme].colors[color] = Formula.read(formula) else panic("that isn't a formula")
  design
}

// Three themes in one line of inheritance, with one check and no visions.
pub const line_json = `
  {
    "themes": {
      "base": {"colors": {"page": "#fff", "ink": "#222", "brand": "#1a4fa0", "badge": "#c62828"}},
      "print": {"parent": "base", "colors": {"rule": "#888"}},
      "proof": {"parent": "print"}
    },
    "checks": {"body": {"kind": "contrast", "text": "ink", "on": ["page"], "min": 4.5}}
  }
  `

// A link and a tint follow the brand color, and two signals pull against each other.
pub const brand_json = `
  {
    "themes": {
      "base": {"colors": {
        "page": "#fff", "brand": "#1a4fa0", "link": "brand", "tint": "fade(brand, 15%)",
        "good": "#0b6bcb", "bad": "#c62828"
      }},
      "sepia": {"parent": "base", "colors": {"page": "#f4ecd8"}}
    },
    "visions": {
      "deuteranopia": [[0.367, 0.861, -0.228], [0.280, 0.673, 0.047], [-0.012, 0.043, 0.969]]
    },
    "checks": {
      "links": {"kind": "contrast", "text": "link", "on": ["page"], "min": 4.5},
      "selected": {"kind": "contrast", "text": "link", "on": ["tint", "page"], "min": 4.5},
      "good": {"kind": "contrast", "text": "good", "on": ["page"], "min": 3},
      "bad": {"kind": "contrast", "text": "bad", "on": ["page"], "min": 3},
      "signals": {"kind": "difference", "colors": ["good", "bad"], "min": 15}
    }
  }
  `

// Families whose pure blue ink fails, each with the adjustment that mends it. A darker blue stays
// pure, and a slightly lighter one stays vivid.
pub fn pure_blues() -> List<(Text, Text)> {
  [
    (
      one_theme(`{"ink": "#0000ee", "page": "#ddd"}`, "7"),
      "Darken ink in base by 0.55 points, from #0000ee to #0000ea.",
    ),
    (
      one_theme(`{"ink": "#0000ff", "page": "#f4ecd8"}`, "7.5"),
      "Darken ink in base by 0.81 points, from #0000ff to #0000f9.",
    ),
    (
      one_theme(`{"ink": "#000080", "page": "#888"}`, "4.6"),
      "Darken ink in base by 0.77 points, from #000080 to #00007b.",
    ),
    (
      one_theme(`{"ink": "#0000ff", "page": "#000"}`, "2.5"),
      "Lighten ink in base by 0.43 points, from #0000ff to #000dff.",
    ),
  ]
}

pub data Told { direction: Text, place: Place, to: Text }

// What a person learns from an adjustment's message alone.
pub fn told_by(message: Str) -> Told {
  [direction, color, "in", theme, "by", _, "points,", "from", _, "to", to] =
    message.words().list()[..] else panic("that isn't an adjustment")
  Told { direction, place: Place { theme, color }, to: to.trim_suffix(".") }
}

// The places of its suggestions, such as "base/ink".
pub fn suggested_places(advice: Advice) -> List<Text> {
  advice.suggestions.map(it => told_by(it.message).place.text())
}
