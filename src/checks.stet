// What the designer asks of a theme's colors, and whether one table of them meets it.
import json { Json }
import ./color { Color, ColorTable, flatten, painted }
import ./name { Name }
import ./vision { Matrix, Score, seen_with }

pub type Check = contrast(Contrast) | difference(Difference)
pub Check is Json { tag = :member("kind") }

// `on` lists the layers behind the colors, from the top down. With a `theme`, a check applies to
// that theme and those that inherit from it, and otherwise to all of them.
pub data Contrast { text: Name, on: Layers, min: Ratio, theme: Name? = none }
  where not on.is_empty(), "needs a color for the text to be on"

pub data Difference { colors: [Name; 2], on: Layers = [], min: Distance, theme: Name? = none }

type Layers = List<Name> where it.size <= 16
type Ratio = Score where 1 <= it <= 21
type Distance = Score where 0 < it <= 100

// The simulations, by name. Every check is made with typical vision too.
pub type Visions = Map<Name, Matrix>

pub fn Check.theme(self) -> Name? {
  match self {
    :contrast(it) => it.theme
    :difference(it) => it.theme
  }
}

pub fn Check.min(self) -> Score {
  match self {
    :contrast(it) => it.min
    :difference(it) => it.min
  }
}

pub fn Check.layers(self) -> [Name] {
  match self {
    :contrast(it) => it.on
    :difference(it) => it.on
  }
}

// The two colors that it compares.
pub fn Check.subjects(self) -> [Name; 2] {
  match self {
    :contrast(it) => [it.text, it.on[0]]
    :difference(it) => it.colors
  }
}

// Its subjects, and then the layers that show through them. The table has to have them all.
pub fn Check.visible_colors(self, table: ColorTable) -> List<Name> {
  var visible: List<Name> = @subjects()[..]
  if visible.all(name => table[name].is_opaque()) { return visible }

  for name in @layers() {
    visible.push_unique(name)
    if table[name].is_opaque() { break }
  }

  visible
}

// What a check finds on the screen: two opaque colors, or the color that keeps it from measuring.
pub type Sample = pair(Color, Color) | missing(Text) | translucent(Text)

pub fn Check.sample(self, table: ColorTable) -> Sample {
  claim if result is :pair(a, b) { a.is_opaque() and b.is_opaque() }
  claim match result {
    :pair(a, b) => compared(self, table) == (a, b)
    else => compared(self, table) is none
  }

  var layers = List<Color>()
  for name in @layers() { layers.push(table.get(name) else return :missing(name)) }
  prove colors_named(@layers(), table) == layers

  [first, second] = @subjects()
  top = table.get(first) else return :missing(first)
  other = table.get(second) else return :missing(second)
  behind_other = match self {
    :contrast(_) => layers[1..]
    :difference(_) => layers[..]
  }

  prove if self is :contrast(_) { [other] + behind_other == layers }
  :pair(
    flatten([top] + layers) else return :translucent(first),
    flatten([other] + behind_other) else return :translucent(second),
  )
}

pub fn Check.measure(self, matrix: Matrix, a: Color, b: Color) -> Score {
  match self {
    :contrast(_) => vision.contrast(seen_with(matrix, a), seen_with(matrix, b))
    :difference(_) => vision.difference(seen_with(matrix, a), seen_with(matrix, b))
  }
}

pub fn Check.passes(self, table: ColorTable, visions: Visions) -> Bool {
  claim result == is_met(self, table, visions)

  :pair(a, b) = @sample(table) else return false
  @measure(vision.typical, a, b) >= @min()
    and visions.all((_, matrix) => @measure(matrix, a, b) >= @min())
}

// What it means to meet a check, which the claims about releases and suggestions rest on.
pub spec fn is_met(wanted: Check, table: ColorTable, visions: Visions) -> Bool {
  compared(wanted, table) is some((a, b))
    and is_enough(wanted, vision.typical, a, b)
    and every _, matrix in visions { is_enough(wanted, matrix, a, b) }
}

// Text is compared with what it's on. Two colors are compared when each is on the same layers.
spec fn compared(wanted: Check, table: ColorTable) -> (Color, Color)? {
  match wanted {
    :contrast(it) => (try on_top(it.text, it.on, table), try stacked(it.on, table))
    :difference(it) => {
      (try on_top(it.colors[0], it.on, table), try on_top(it.colors[1], it.on, table))
    }
  }
}

spec fn on_top(name: Str, layers: [Name], table: ColorTable) -> Color? {
  painted([try table.get(name)] + try colors_named(layers, table))
}

spec fn stacked(layers: [Name], table: ColorTable) -> Color? {
  painted(try colors_named(layers, table))
}

spec fn colors_named(names: [Name], table: ColorTable) -> [Color]? {
  if names.all(name => table.has(name)) { names.map(name => table[name]) } else { none }
}

spec fn is_enough(wanted: Check, matrix: Matrix, a: Color, b: Color) -> Bool {
  match wanted {
    :contrast(it) => vision.contrast(seen_with(matrix, a), seen_with(matrix, b)) >= it.min
    :difference(it) => vision.difference(seen_with(matrix, a), seen_with(matrix, b)) >= it.min
  }
}
