// How colors look with a kind of color vision, and how far apart they are.
import colors
import ./color { Color }

// The published matrices stay well inside this range, which keeps every sum finite.
pub type Factor = F64 where -100.0 <= it <= 100.0

// The rows give the red, green and blue light that's seen, from the light that's shown.
pub type Matrix = [[Factor; 3]; 3]

pub const typical_name = "typical"
pub const typical: Matrix = [[1.0, 0.0, 0.0], [0.0, 1.0, 0.0], [0.0, 0.0, 1.0]]

// A measurement is rounded down, so one that misses its limit is never shown as meeting it.
pub type Score = Decimal(2)

const light_of: List<F64> = List.filled_by(256, value => colors.srgb_to_linear(F64(value) / 255.0))

// The screen color that shows someone with typical vision how this one looks.
pub fn seen_with(matrix: Matrix, color: Color) -> Color {
  Color {
    red: seen_channel(matrix[0], color),
    green: seen_channel(matrix[1], color),
    blue: seen_channel(matrix[2], color),
    alpha: color.alpha,
  }
}

fn seen_channel(row: [Factor; 3], color: Color) -> u8 {
  light =
    row[0] * light_of[color.red] + row[1] * light_of[color.green] + row[2] * light_of[color.blue]

  // A simulation may leave the range of a screen, which shows the nearest that it can.
  u8((colors.linear_to_srgb(light) * 255.0).round().to_int_clamped(0, 255))
}

fn luminance(color: Color) -> F64 {
  0.2126 * light_of[color.red] + 0.7152 * light_of[color.green] + 0.0722 * light_of[color.blue]
}

// WCAG 2's contrast ratio of two opaque colors, from 1 to 21.
pub fn contrast(a: Color, b: Color) -> Score {
  (first, second) = (luminance(a), luminance(b))
  score((max(first, second) + 0.05) / (min(first, second) + 0.05))
}

// The distance in Oklab between two opaque colors, where black to white is 100.
pub fn difference(a: Color, b: Color) -> Score { score(100.0 * (distance(a, b) / black_to_white)) }

// Oklab's coefficients make this a little under 1, which would be rounded down to 99.99.
const black_to_white =
  distance(Color { red: 0, green: 0, blue: 0 }, Color { red: 255, green: 255, blue: 255 })

fn distance(a: Color, b: Color) -> F64 {
  (from, to) = (oklab(a), oklab(b))
  ((from.0 - to.0).powi(2) + (from.1 - to.1).powi(2) + (from.2 - to.2).powi(2)).sqrt()
}

// A color's lightness, from 0 to 1, and then how red rather than green, and yellow rather than
// blue.
pub fn oklab(color: Color) -> (F64, F64, F64) {
  colors.rgb(color.red, color.green, color.blue).to_oklab()
}

fn score(measured: F64) -> Score {
  Score.units((measured * 100.0).floor().to_int() else panic("a measurement is finite"))
}
