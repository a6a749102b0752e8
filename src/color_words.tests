import ./samples { hex }

test "familiar colors get their familiar names" {
  (color, words) = each(
    ("#000", "black"),
    ("#fff", "white"),
    ("#777", "gray"),
    ("#ddd", "light gray"),
    ("#f00", "red"),
    ("#800000", "dark red"),
    ("#ff8c00", "orange"),
    ("#8b4513", "brown"),
    ("#ff0", "light yellow"),
    ("#808000", "olive"),
    ("#008000", "green"),
    ("#008080", "teal"),
    ("#00f", "blue"),
    ("#800080", "dark purple"),
    ("#ff69b4", "pink"),
  )

  expect describe(hex(color)) == words
}

test "a pale tint is named by its hue, and a nearly neutral color isn't" {
  (color, words) = each(
    ("#ffebee", "light pink"),
    ("#fef2f2", "light red"),
    ("#fceded", "light red"),
    ("#e8f5e9", "light green"),
    ("#f0fdf4", "light green"),
    ("#e3f2fd", "light blue"),
    ("#f6f8fa", "white"),
    ("#e2e8f0", "light gray"),
    ("#dddddd", "light gray"),
    ("#6b7280", "gray"),
    ("#5d4037", "dark red"),
  )

  expect describe(hex(color)) == words
}

test "a color is named by its hue from a chroma of 2.5, or of 1 if its lightness is at least 94" {
  // Every color that's close to a limit is close to a gray.
  for green in 0..=255 by 3 {
    for red in max(0, green - 40)..=min(green + 40, 255) by 2 {
      for blue in max(0, green - 40)..=min(green + 40, 255) by 2 {
        color = Color { red: u8(red), green: u8(green), blue: u8(blue) }
        (lightness, a, b) = vision.oklab(color)
        (points, chroma) = (100.0 * lightness, 100.0 * a.hypot(b))
        words = describe(color)
        has_hue = not ["black", "gray", "white"].any(neutral => words.ends_with(neutral))
        expect (color, has_hue) == (color, chroma >= 2.5 or (points >= 94.0 and chroma >= 1.0))
      }
    }
  }
}
