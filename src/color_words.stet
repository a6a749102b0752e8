// Everyday names for colors, for a reader who can't tell a hue by looking at it.
import ./color { Color }
import ./vision

// By the angle in Oklab, in degrees.
table hue_name(angle: Int) -> Str {
  10..=39   => "red"
  40..=84   => "orange"
  85..=119  => "yellow"
  120..=169 => "green"
  170..=219 => "teal"
  220..=284 => "blue"
  285..=334 => "purple"
  else      => "pink"
}

pub fn describe(color: Color) -> Text {
  (lightness, a, b) = vision.oklab(color)
  shade = if lightness < 0.45 { "dark " } else if lightness > 0.8 { "light " } else { "" }

  // Near white, a faint tint is enough to be seen as a hue.
  least_chroma = if lightness >= 0.94 { 0.01 } else { 0.025 }
  if a.hypot(b) < least_chroma {
    return if lightness < 0.2 {
      "black"
    } else if lightness > 0.97 {
      "white"
    } else {
      "{shade}gray"
    }
  }

  angle = b.atan2(a).to_degrees().round().to_int() else panic("an angle is finite")
  match hue_name(angle.floor_mod(360)) {
    "orange" if lightness < 0.6 => "{shade}brown"
    "yellow" if lightness < 0.7 => "{shade}olive"
    hue => "{shade}{hue}"
  }
}
