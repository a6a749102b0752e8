// A color as a screen is given it: four whole values from 0 to 255, in sRGB.
import colors

pub data Color { red: u8, green: u8, blue: u8, alpha: u8 = 255 }

pub fn Color.is_opaque(self) -> Bool { @alpha == 255 }

pub Color is Shown {
  fn text(self) -> Text {
    digits = "#{@red.hex(2)}{@green.hex(2)}{@blue.hex(2)}"
    if @is_opaque() { digits } else { "{digits}{@alpha.hex(2)}" }
  }
}

pub Color is FromText {
  misfit = "must be a color such as #1a2b3c"

  // CSS's other spellings are refused, since a word such as "red" may be one of a theme's names.
  fn read(text: Str) -> Color? {
    if not text.starts_with("#") { return none }
    parsed = try colors.parse(text)
    Color { red: parsed.red(), green: parsed.green(), blue: parsed.blue(), alpha: parsed.alpha() }
  }
}

// A theme as an app gets it: every color by its name, with nothing left to work out.
pub type ColorTable = Map<Text, Color>

pub type Percent = Int where 0 <= it <= 100

// Both amounts are parts of 255 * 255 at most.
type Weight = Int where 0 <= it <= 65_025

// Rounds to the nearest whole value, and a half upward.
fn average(a: u8, a_weight: Weight, b: u8, b_weight: Weight) -> u8 {
  require a_weight + b_weight > 0
  claim min(a, b) <= result <= max(a, b)
  claim 2 * ((result - a) * a_weight + (result - b) * b_weight).abs() <= a_weight + b_weight

  total = a_weight + b_weight
  u8((2 * (Int(a) * a_weight + Int(b) * b_weight) + total) / (2 * total))
}

fn blend(a: Color, a_weight: Weight, b: Color, b_weight: Weight, alpha: u8) -> Color {
  if a_weight + b_weight == 0 { return Color { red: 0, green: 0, blue: 0, alpha } }
  Color {
    red: average(a.red, a_weight, b.red, b_weight),
    green: average(a.green, a_weight, b.green, b_weight),
    blue: average(a.blue, a_weight, b.blue, b_weight),
    alpha,
  }
}

// Moves this far toward `other`, as CSS's `color-mix(in srgb, …)` does. Each color counts by its
// opacity, so one that can't be seen adds no tint.
pub fn Color.mixed_with(self, other: Color, amount: Percent) -> Color {
  claim if @is_opaque() and other.is_opaque() { result.is_opaque() }

  rest = 100 - amount
  alpha = average(@alpha, rest, other.alpha, amount)
  blend(self, Int(@alpha) * rest, other, Int(other.alpha) * amount, alpha)
}

// Keeps this much of the color's opacity.
pub fn Color.faded_to(self, amount: Percent) -> Color {
  Color { ..self, alpha: average(@alpha, amount, 0, 100 - amount) }
}

// What's seen when this color is painted on `below`, as a browser paints it.
pub fn Color.over(self, below: Color) -> Color {
  claim if below.is_opaque() { result.is_opaque() }
  claim if @is_opaque() { result == self }
  claim if @alpha == 0 and below.alpha > 0 { result == below }

  alpha = average(255, @alpha, below.alpha, 255 - @alpha)
  blend(self, Int(@alpha) * 255, below, Int(below.alpha) * (255 - @alpha), alpha)
}

// What's seen of these layers, which are listed from the top down. Returns none if no layer is
// opaque, since that depends on what an app puts behind them.
pub fn flatten(layers: [Color]) -> Color? {
  claim result == painted(layers)
  claim (result is not none) == layers.any(layer => layer.is_opaque())
  claim if result is some(seen) { seen.is_opaque() }

  bottom = try layers.find_where(layer => layer.is_opaque())
  var seen = layers[bottom]
  for at, layer in reverse layers[..bottom] {
    invariant painted(layers[at..]) == seen

    seen = layer.over(seen)
  }

  seen
}

// The top layer hides the others if it's opaque, and otherwise is painted on what they show.
pub spec fn painted(layers: [Color]) -> Color? {
  top = layers.first() else return none
  if top.alpha == 255 { top } else { top.over(try painted(layers[1..])) }
}
