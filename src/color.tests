import ./samples { hex }

test "a color is read from 3, 4, 6 or 8 hex digits" {
  expect Color.read("#1A2b3c") == Color { red: 0x1a, green: 0x2b, blue: 0x3c }
  expect Color.read("#f008") == Color { red: 255, green: 0, blue: 0, alpha: 0x88 }
  expect Color.read("#f00") == Color.read("#ff0000ff")
  expect Color.read(each("", "#", "#12345", "#ggg", "red", "rgb(0 0 0)", " #fff")) is none
}

test "only a translucent color is written with its alpha" {
  expect Color { red: 1, green: 2, blue: 255 }.text() == "#0102ff"
  expect Color { red: 1, green: 2, blue: 255, alpha: 0 }.text() == "#0102ff00"
}

test "a color reads back as it was written" (color: Color) {
  expect Color.read(color.text()) == color
}

test "a mix moves toward the second color" {
  expect hex("#000").mixed_with(hex("#fff"), 20) == hex("#333")
  expect hex("#f00").mixed_with(hex("#00f"), 50) == hex("#800080")
  expect hex("#f00").mixed_with(hex("#00f"), 0) == hex("#f00")
  expect hex("#f00").mixed_with(hex("#00f"), 100) == hex("#00f")
}

test "an invisible color adds no tint to a mix" {
  expect hex("#f00").mixed_with(hex("#00f0"), 50) == hex("#ff000080")
  expect hex("#f000").mixed_with(hex("#00f0"), 50) == hex("#0000")
}

test "fading multiplies the opacity" {
  expect hex("#123").faded_to(50) == hex("#11223380")
  expect hex("#11223380").faded_to(50) == hex("#11223340")
}

test "layers are painted from the first opaque one upward" {
  expect flatten([hex("#ff000080"), hex("#00000080"), hex("#fff")]) == hex("#bf3f3f")
  expect flatten([hex("#00000080"), hex("#fff"), hex("#f008")]) == hex("#7f7f7f")
  expect flatten([hex("#000000fe"), hex("#000000fe")]) is none
  expect flatten([]) is none
}

test "painting agrees with CSS's formula, to the nearest whole value" (top: Color, below: Color) {
  top_part = F64(top.alpha) / 255.0
  below_part = F64(below.alpha) / 255.0 * (1.0 - top_part)
  alpha = top_part + below_part
  painted = top.over(below)
  expect (F64(painted.alpha) - alpha * 255.0).abs() <= 0.500001
  if alpha == 0.0 { return }

  for (seen, a, b) in [
    (painted.red, top.red, below.red),
    (painted.green, top.green, below.green),
    (painted.blue, top.blue, below.blue),
  ] {
    expect (F64(seen) - (F64(a) * top_part + F64(b) * below_part) / alpha).abs() <= 0.500001
  }
}
