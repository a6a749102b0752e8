import ./model
import ./samples { hex }

test "a gray's shades are grays, and its neighbors come first" {
  grays = of(hex("#777"))
  expect grays.all(it => it.red == it.green and it.green == it.blue)
  expect Set.of(grays[..2]) == Set.of([hex("#767676"), hex("#787878")])
}

test "shades keep the opacity, and reach both black and white" (color: Color) {
  shades = of(color)
  expect shades.all(it => it.alpha == color.alpha) and not shades.has(color)
  for end in [hex("#000"), hex("#fff")] {
    expect (shades + [color]).has(Color { ..end, alpha: color.alpha })
  }
}

test "a vivid color's shades keep its hue" {
  color = hex(each("#f00", "#0f0", "#00f", "#ff0", "#c62828", "#2a6fd6"))
  (_, a, b) = vision.oklab(color)
  for shade in of(color) {
    // Rounding leaves little of a hue near black and white.
    (lightness, shade_a, shade_b) = vision.oklab(shade)
    if lightness < 0.25 or shade_a.hypot(shade_b) < 0.03 { continue }
    expect (shade_b.atan2(shade_a) - b.atan2(a)).abs().to_degrees() < 3.0
  }
}

// A chroma that a screen is sure to show at this lightness and the color's hue, up to the color's
// own.
fn chroma_on_screen(color: Color, lightness: F64) -> F64 {
  (own_lightness, a, b) = vision.oklab(color)

  // Dimming a color keeps its hue, and scales its chroma with its lightness.
  var kept = if lightness <= own_lightness { lightness / own_lightness } else { 0.0 }
  for step in 0..=200 {
    part = F64(step) / 200.0
    if model.is_on_screen([lightness, a * part, b * part]) { kept = max(kept, part) }
  }

  kept * a.hypot(b)
}

// Rounding to whole values moves a lightness or a chroma by up to this much, except near black.
const rounding = 0.004

fn expect_vivid_shades(color: Color) {
  (_, a, b) = vision.oklab(color)
  for shade in of(color) {
    (lightness, shade_a, shade_b) = vision.oklab(shade)
    if lightness < 0.25 { continue }
    wanted = min(
      chroma_on_screen(color, lightness - rounding),
      chroma_on_screen(color, lightness + rounding),
    )

    expect wanted - rounding <= shade_a.hypot(shade_b) <= a.hypot(b) + rounding
  }
}

test "a shade is as vivid as its color, or else as a screen can show" (color: Color) {
  expect_vivid_shades(color)
}

test "that holds at the corners and edges of a screen's range too" {
  levels: List<u8> = [0, 16, 128, 255]
  expect_vivid_shades(Color { red: each(levels), green: each(levels), blue: each(levels) })
}

test "a pure blue's darker shades are pure, and its slightly lighter ones are no duller" {
  color = Color { red: 0, green: 0, blue: u8(each(96..=255)) }
  (lightness, a, b) = vision.oklab(color)
  for shade in of(color) {
    (shade_lightness, shade_a, shade_b) = vision.oklab(shade)
    if shade_lightness < lightness {
      expect (shade.red, shade.green) == (0, 0)
    } else if shade.blue < 255 {
      expect shade_a.hypot(shade_b) >= a.hypot(b) - rounding
    }
  }
}
