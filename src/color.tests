test "a color is read from 3, 4, 6 or 8 hex digits" {
  expect Color.read("#1A2b3c") == Color { red: 0x1a, green: 0x2b, blue: 0x3c }
  expect Color.read("#f008") == Color { red: 255, green: 0, blue: 0, alpha: 0x88 }
  expect Color.read("#f00") == Color.read("#ff0000ff")
  expect Color.read(each("", "#", "#12345", "#ggg", "red", "rgb(0 0 0)", " #fff")) is none
}

test "only a translucent color is written with its alpha" {
  expect Color { red: 1, green: 2, blue: 255 }.text() == "#0102ff"
  expect Color { red: 1, green: 2, blue: 255, alpha: 0 }.text() == "#0102ff00"
}

test "a color reads back as it was written" (color: Color) {
  expect Color.read(color.text()) == color
}
