import ./samples { hex }

test "familiar colors get their familiar names" {
  (color, words) = each(
    ("#000", "black"),
    ("#fff", "white"),
    ("#777", "gray"),
    ("#ddd", "light gray"),
    ("#f00", "red"),
    ("#800000", "dark red"),
    ("#ff8c00", "orange"),
    ("#8b4513", "brown"),
    ("#ff0", "light yellow"),
    ("#808000", "olive"),
    ("#008000", "green"),
    ("#008080", "teal"),
    ("#00f", "blue"),
    ("#800080", "dark purple"),
    ("#ff69b4", "pink"),
  )

  expect describe(hex(color)) == words
}

test "a pale tint is named by its hue, and a nearly neutral color isn't" {
  (color, words) = each(
    ("#ffebee", "light pink"),
    ("#fef2f2", "light red"),
    ("#fceded", "light red"),
    ("#e8f5e9", "light green"),
    ("#f0fdf4", "light green"),
    ("#e3f2fd", "light blue"),
    ("#f6f8fa", "white"),
    ("#e2e8f0", "light gray"),
    ("#dddddd", "light gray"),
    ("#6b7280", "gray"),
    ("#5d4037", "dark red"),
  )

  expect describe(hex(color)) == words
}
