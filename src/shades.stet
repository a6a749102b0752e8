// The lighter and darker versions of a color that a suggestion or a repair chooses from.
import colors
import ./color { Color }
import ./vision { Score }

// From black to white. That's finer than the 256 grays, apart from the very darkest.
const steps = 500

// Returns whole-valued colors of the same hue and opacity, with the nearest in lightness first.
pub fn of(color: Color) -> List<Color> {
  (lightness, a, b) = vision.oklab(color)
  may_cut_red = is_deep_blue(a, b)
  var shades = Set<Color>()
  for step in 0..=steps {
    wanted = F64(step) / F64(steps)
    kept = vividness_that_fits(wanted, a, b, may_cut_red)
    shade = colors.oklab(wanted, a * kept, b * kept)
    shades.add(Color { ..color, red: shade.red(), green: shade.green(), blue: shade.blue() })
  }

  _ = shades.swap_remove(color)
  distances = shades.map(shade => (shade, (vision.oklab(shade).0 - lightness).abs()))
  distances.sorted_by(it => it.1).map(it => it.0)
}

// How much lighter `to` is, in points, of 100 from black to white.
pub fn points_between(from: Color, to: Color) -> Score {
  shift = vision.oklab(to).0 - vision.oklab(from).0
  Score.from_float(100.0 * shift, :half_even) else panic("a lightness is finite")
}

const pure_blue = vision.oklab(Color { red: 0, green: 0, blue: 255 })

// As a hue gets more vivid, it usually leaves a screen's range just once. But pure blue's, and
// those within 0.16 degrees toward purple, ask for a trace less than no red on the way, and then
// come back. Cutting that trace off moves the hue less than rounding does, so it's no reason to be
// duller. For the rest of the degree, green runs out before red.
fn is_deep_blue(a: F64, b: F64) -> Bool {
  toward_purple = (b.atan2(a) - pure_blue.2.atan2(pure_blue.1)).to_degrees()
  -1e-6 <= toward_purple <= 1.0
}

// A screen can't show a vivid color at every lightness. Cutting each channel off would change the
// hue, so this finds how much of the color's vividness to keep, from 0 to 1.
fn vividness_that_fits(lightness: F64, a: F64, b: F64, may_cut_red: Bool) -> F64 {
  if fits_screen(lightness, a, b, may_cut_red) { return 1.0 }

  var low = 0.0, high = 1.0
  for _ in 0..12 {
    middle = (low + high) / 2.0
    if fits_screen(lightness, a * middle, b * middle, may_cut_red) {
      low = middle
    } else {
      high = middle
    }
  }

  low
}

// These are Oklab's published matrices. `colors.oklab` doesn't say when it has cut a channel off.
fn fits_screen(lightness: F64, a: F64, b: F64, may_cut_red: Bool) -> Bool {
  long = (lightness + 0.3963377774 * a + 0.2158037573 * b).powi(3)
  medium = (lightness - 0.1055613458 * a - 0.0638541728 * b).powi(3)
  short = (lightness - 0.0894841775 * a - 1.2914855480 * b).powi(3)
  red = 4.0767416621 * long - 3.3077115913 * medium + 0.2309699292 * short
  green = -1.2684380046 * long + 2.6097574011 * medium - 0.3413193965 * short
  blue = -0.0041960863 * long - 0.7034186147 * medium + 1.7076147010 * short
  [if may_cut_red { max(red, 0.0) } else { red }, green, blue].all(light => 0.0 <= light <= 1.0)
}
