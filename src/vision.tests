import ./samples { deuteranopia, hex }

test "contrast has WCAG's known values" {
  expect contrast(hex("#000"), hex("#fff")) == 21
  expect contrast(hex("#767676"), hex("#fff")) == 4.54
  expect contrast(hex("#00f"), hex("#fff")) == 8.59
}

test "a near miss isn't rounded up to the limit" {
  expect contrast(hex("#777"), hex("#fff")) == 4.47  // It's 4.478.
  expect contrast(hex("#f00"), hex("#fff")) == 3.99  // It's 3.998.
}

test "difference has Oklab's known values" {
  expect difference(hex("#000"), hex("#fff")) == 100
  expect difference(hex("#f00"), hex("#0f0")) == 51.98
}

test "the order of two colors doesn't matter, and no color differs from itself" (
  a: Color,
  b: Color,
) {
  expect contrast(a, b) == contrast(b, a) and 1 <= contrast(a, b) <= 21
  expect difference(a, b) == difference(b, a)
  expect contrast(a, a) == 1 and difference(a, a) == 0
}

test "typical vision changes no value" {
  for value in 0..256 {
    color = Color { red: u8(value), green: u8(255 - value), blue: u8(value) }
    expect seen_with(typical, color) == color
  }
}

test "deuteranopia brings a red and a green together" {
  (red, green) = (hex("#d32f2f"), hex("#388e3c"))
  expect seen_with(deuteranopia, hex("#f00")) == hex("#a39000")
  expect difference(red, green) > 25
  expect difference(seen_with(deuteranopia, red), seen_with(deuteranopia, green)) < 6
}

test "any matrix gives colors that can be measured" (matrix: Matrix, a: Color, b: Color) {
  expect contrast(seen_with(matrix, a), seen_with(matrix, b)) >= 1
  expect difference(seen_with(matrix, a), seen_with(matrix, b)) >= 0
}
