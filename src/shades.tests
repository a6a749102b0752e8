import ./samples { hex }

test "a gray's shades are grays, and its neighbors come first" {
  grays = of(hex("#777"))
  expect grays.all(it => it.red == it.green and it.green == it.blue)
  expect Set.of(grays[..2]) == Set.of([hex("#767676"), hex("#787878")])
}

test "shades keep the opacity, and reach both black and white" (color: Color) {
  shades = of(color)
  expect shades.all(it => it.alpha == color.alpha) and not shades.has(color)
  for end in [hex("#000"), hex("#fff")] {
    expect (shades + [color]).has(Color { ..end, alpha: color.alpha })
  }
}

test "a vivid color's shades keep its hue" {
  color = hex(each("#f00", "#0f0", "#00f", "#ff0", "#c62828", "#2a6fd6"))
  (_, a, b) = vision.oklab(color)
  for shade in of(color) {
    // Rounding leaves little of a hue near black and white.
    (lightness, shade_a, shade_b) = vision.oklab(shade)
    if lightness < 0.25 or shade_a.hypot(shade_b) < 0.03 { continue }
    expect (shade_b.atan2(shade_a) - b.atan2(a)).abs().to_degrees() < 3.0
  }
}
