import ./samples { hex, place_at }

fn resolved(themes_json: Str) -> Tables { Family.of(json.decode<Themes>(themes_json)).resolve() }

fn places(names: [Str]) -> List<Place> { names.map(place_at) }

test "an override changes what its theme inherits, and leaves the parent alone" {
  tables = resolved(`
    {
      "dim": {"parent": "dark", "colors": {"page": "#222"}},
      "dark": {"parent": "base", "colors": {"ink": "#fff", "page": "#000"}},
      "base": {"colors": {"ink": "#000", "page": "#fff", "muted": "mix(ink, page, 20%)"}}
    }
    `)

  expect tables["base"]["muted"] == hex("#333")
  expect tables["dark"]["muted"] == hex("#ccc")
  expect json.encode(tables["dim"]) == `{"ink":"#ffffff","muted":"#d3d3d3","page":"#222222"}`
}

test "an override can start from its parent's color" {
  tables = resolved(`
    {
      "base": {"colors": {"accent": "#f00", "link": "accent"}},
      "soft": {"parent": "base", "colors": {"accent": "fade(base/accent, 50%)"}}
    }
    `)

  expect tables["soft"]["link"] == hex("#ff000080")
}

test "a loop is named without the path that led to it" {
  expect resolved(
    `{"t": {"colors": {"a": "b", "b": "mix(e, c, 0%)", "c": "d", "d": "b", "e": "#000"}}}`
  ) fails Flaw.color_loop(places(["t/b", "t/c", "t/d", "t/b"]))
  expect resolved(`{"t": {"colors": {"a": "a"}}}`) fails Flaw.color_loop(places(["t/a", "t/a"]))
  expect resolved(
    `{"a": {"parent": "b"}, "b": {"parent": "c"}, "c": {"parent": "b"}}`
  ) fails Flaw.parent_loop(["b", "c", "b"])
}

test "a loop may exist only in a child, or cross themes" {
  expect resolved(`
    {
      "base": {"colors": {"a": "#000", "b": "a"}}, "dark": {"parent": "base", "colors": {"a": "b"}}
    }
    `) fails Flaw.color_loop(places(["dark/a", "dark/b", "dark/a"]))

  expect resolved(
    `{"x": {"colors": {"a": "y/b"}}, "y": {"colors": {"b": "x/a"}}}`
  ) fails Flaw.color_loop(places(["x/a", "y/b", "x/a"]))
}

test "a reference to nothing is refused" {
  [wanted, by] = places(["u/b", "t/a"]) else panic("there are two")
  expect resolved(`{"t": {"colors": {"a": "u/b"}}}`) fails Flaw.unknown_color(wanted, by)
  expect resolved(`{"t": {"parent": "u"}}`) fails Flaw.unknown_parent("t", "u")
}

// Generated families have three themes of up to four colors, so that references often meet.
type ThemeNumber = Int where 0 <= it < 3
type ColorNumber = Int where 0 <= it < 4
type Source = paint(Color) | own(ColorNumber) | other(ThemeNumber, ColorNumber)
data Definition { theme: ThemeNumber, color: ColorNumber, top: Source, below: Source }

fn Source.written(self) -> Text {
  match self {
    :paint(color) => color.text()
    :own(color) => "c{color}"
    :other(theme, color) => "t{theme}/c{color}"
  }
}

fn generated(is_chain: Bool, definitions: [Definition]) -> Themes {
  var themes = json.decode<Themes>(`
    {
      "t0": {"colors": {"c0": "#123", "c1": "#4568", "c2": "#789"}},
      "t1": {"parent": "t0"}, "t2": {"parent": "t0"}
    }
    `) catch _ {
    panic("those are themes")
  }

  if is_chain { themes["t2"].parent = "t1" }
  for it in definitions {
    themes["t{it.theme}"].colors["c{it.color}"] =
      Formula.read("over({it.top.written()}, {it.below.written()})") else panic("it's a formula")
  }

  themes
}

fn plain_formula(themes: Themes, theme: Str, color: Str) -> Formula? {
  themes[theme].colors.get(color) else plain_formula(themes, try themes[theme].parent, color)
}

// There are 12 places, so a longer chain of references has gone round a loop.
fn plain_color(themes: Themes, theme: Str, color: Str, depth: Int = 0) -> Color? {
  if depth > 12 { return none }
  (try plain_formula(themes, theme, color)).value(
    it => plain_color(themes, it.theme else theme, it.color, depth + 1)
  )
}

test "resolving agrees with a plain model, and a loop that's named is real" (
  is_chain: Bool,
  definitions: List<Definition>,
) {
  themes = generated(is_chain, definitions)
  tables = Family.of(themes).resolve() catch flaw {
    match flaw {
      :color_loop(steps) => {
        expect steps.size >= 2 and steps.first() == steps.last()
        expect Set.of(steps).size == steps.size - 1
        for i in 1..steps.size {
          (from, to) = (steps[i - 1], steps[i])
          formula = plain_formula(themes, from.theme, from.color) else panic("it's defined")
          expect formula.references()
            .any(it => it.color == to.color and (it.theme else from.theme) == to.theme)
        }
      }
      :unknown_color(wanted, _) => expect plain_formula(themes, wanted.theme, wanted.color) is none
      else => panic("only the references can be wrong")
    }

    return
  }

  for theme, _ in themes {
    for color in ["c0", "c1", "c2", "c3"] {
      expect tables[theme].has(color) == (plain_formula(themes, theme, color) is not none)
      expect tables[theme].get(color) == plain_color(themes, theme, color)
    }
  }
}
