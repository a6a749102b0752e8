import ./samples { hex }

fn value_of(text: Str) -> Color? {
  (try Formula.read(text)).value(reference => match (reference.theme else "", reference.color[..]) {
    ("", "ink") => hex("#000")
    ("night", "ink") => hex("#fff")
    else => none
  })
}

test "each kind of formula has a value" {
  expect value_of("#123") == hex("#123")
  expect value_of("ink") == hex("#000")
  expect value_of("night/ink") == hex("#fff")
  expect value_of(" mix( ink,night/ink , 20% ) ") == hex("#333")
  expect value_of("fade(ink, 50%)") == hex("#00000080")
  expect value_of("over(#ffffff33, ink)") == hex("#333")
}

test "a formula has no value without all of its references" {
  expect value_of(each("paper", "mix(ink, paper, 0%)", "over(#fff, paper)")) is none
}

test "anything else is refused" {
  text = each(
    "",
    "#12",
    "9lives",
    "a b",
    "a/b/c",
    "/a",
    "a/",
    "mix(a, b)",
    "mix(a, b, 101%)",
    "mix(a, b, -1%)",
    "mix(a, b, 20)",
    "fade(a, 1.5%)",
    "over(a, b",
    "over(a, b) c",
    "glow(a)",
    "over(fade(a, 5%), b)",
  )

  expect Formula.read(text) is none
}

test "a name has at most 64 bytes" {
  expect Formula.read("a".repeat(64)) is not none
  expect Formula.read("a".repeat(65)) is none
}

test "a formula reads back as it was written" (formula: Formula) {
  expect Formula.read(formula.text()) == formula
}
