// A move of one place to another shade, in numbers and in words. Suggestions and repairs are both
// made of these.
import json { Json }
import ./color { Color }
import ./family { Place }
import ./shades
import ./vision { Score }

// `lightness` is in points, of 100 from black to white.
pub data Adjustment is Json {
  theme: Text,
  color: Text,
  from: Color,
  to: Color,
  lightness: Score,
  message: Text,
}

pub fn Adjustment.of(place: Place, from: Color, to: Color) -> Adjustment {
  claim result.place() == place and result.from == from and result.to == to
  claim says(result.message, place, result.lightness, from, to)

  lightness = shades.points_between(from, to)
  direction = if vision.oklab(to).0 > vision.oklab(from).0 { "Lighten" } else { "Darken" }
  message =
    "{direction} {place.color} in {place.theme} by {lightness.abs()} points, from {from} to {to}."
  Adjustment { theme: place.theme, color: place.color, from, to, lightness, message }
}

pub fn Adjustment.place(self) -> Place { Place { theme: @theme, color: @color } }

pub spec fn says(message: Text, place: Place, lightness: Score, from: Color, to: Color) -> Bool {
  what = "{place.color} in {place.theme} by {lightness.abs()} points, from {from} to {to}."
  message == "Lighten {what}" or message == "Darken {what}"
}
