import ./samples { hex }

test "familiar colors get their familiar names" {
  (color, words) = each(
    ("#000", "black"),
    ("#fff", "white"),
    ("#777", "gray"),
    ("#ddd", "light gray"),
    ("#f00", "red"),
    ("#800000", "dark red"),
    ("#ff8c00", "orange"),
    ("#8b4513", "brown"),
    ("#ff0", "light yellow"),
    ("#808000", "olive"),
    ("#008000", "green"),
    ("#008080", "teal"),
    ("#00f", "blue"),
    ("#800080", "dark purple"),
    ("#ff69b4", "pink"),
  )

  expect describe(hex(color)) == words
}
