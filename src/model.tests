// A slow, plain version of the service's rules, written from README.md and NOTES.md. It reads the
// JSON that a caller sends. It must import none of the program's modules, or one slip would change
// both.
import json { Json }

data Theme is Json { parent: Text? = none, colors: Map<Text, Text> = Map() }

// In rows, as they're sent.
type Matrix = List<List<F64>>

data Check is Json {
  kind: Text,
  text: Text? = none,
  colors: List<Text> = [],
  on: List<Text> = [],
  min: F64,
  theme: Text? = none,
}

pub data Model is Json {
  themes: Map<Text, Theme> = Map(),
  visions: Map<Text, Matrix> = Map(),
  checks: Map<Text, Check> = Map(),
}

// A change names only what it sets, and a null removes.
pub fn Model.changed_by(take self, change_json: Str) -> Model {
  change = json.decode<Change>(change_json)
  for name, wanted in change.themes {
    if wanted is some(theme) {
      edit kept = @themes.get_or_insert(name, Theme {})
      kept.parent = theme.parent else kept.parent
      for color, formula in theme.colors { set(edit kept.colors, color, formula) }
    } else {
      set(edit @themes, name, none)
    }
  }

  for name, matrix in change.visions { set(edit @visions, name, matrix) }
  for name, wanted in change.checks { set(edit @checks, name, wanted) }
  self
}

// A restore takes the themes of the earlier release, and leaves the checks and visions.
pub fn Model.restored_to(self, earlier: Model) -> Model {
  Model { themes: earlier.themes, visions: @visions, checks: @checks }
}

data ThemeChange { parent: Text?? = none, colors: Map<Text, Text?> = Map() }

data Change is Json {
  themes: Map<Text, ThemeChange?> = Map(),
  visions: Map<Text, Matrix?> = Map(),
  checks: Map<Text, Check?> = Map(),
}

// A contributor's edit has to have the saved draft's checks and visions, nulls included.
pub fn may_contributor_send(sent_json: Str, saved_json: Str) -> Bool {
  Change { ..json.decode<Change>(sent_json), themes: Map() }
    == Change { ..json.decode<Change>(saved_json), themes: Map() }
}

fn set<T: Copy + Owned>(edit entries: Map<Text, T>, name: Str, take wanted: T?) {
  if wanted is some(value) { entries[name] = value } else { _ = entries.swap_remove(name) }
}

// A theme, its parent and so on, until one is missing or comes again.
fn Model.ancestry(self, theme: Str) -> List<Text> {
  var line = List<Text>(), next: Text? = theme
  while next is some(name) and @themes.has(name) and not line.has(name) {
    line.push(name)
    next = @themes[name].parent
  }

  line
}

// A place is written "theme/color".
fn Model.formula(self, place: Str) -> Text? {
  (theme, color) = place.cut('/')
  @ancestry(theme).filter_map(it => @themes[it].colors.get(try color)).first()
}

// The place whose formula this one has, which is itself unless it's inherited.
pub fn Model.defined_at(self, place: Str) -> Text? {
  (theme, some(color)) = place.cut('/') else return none
  "{try @ancestry(theme).first_where(it => @themes[it].colors.has(color))}/{color}"
}

fn Model.color_names(self, theme: Str) -> List<Text> {
  Set.of(@ancestry(theme).flat_map(it => @themes[it].colors.keys())).keys()
}

pub fn Model.themes_missing_from(self, other: Model) -> List<Text> {
  Set.of(@themes.keys()).difference(Set.of(other.themes.keys())).keys().sorted()
}

// By theme, for those that both have.
pub fn Model.colors_missing_from(self, other: Model) -> Map<Text, List<Text>> {
  var missing = Map<Text, List<Text>>()
  for theme, _ in @themes {
    for color in @color_names(theme).sorted() {
      if other.themes.has(theme) and other.formula("{theme}/{color}") is none {
        missing.get_or_insert(theme, []).push(color)
      }
    }
  }

  missing
}

// The word before the bracket, if there's one, and then the arguments.
fn parts(formula: Str) -> List<Text> {
  formula.replace("(", ",").replace(")", "").replace(" ", "").split(',').map(it => copy it)
}

fn place_of(reference: Str, from: Str) -> Text {
  if reference.contains("/") { reference } else { "{from.cut('/').0}/{reference}" }
}

// A step is a theme, which needs its parent, or a place, which needs those that it refers to.
fn Model.needs(self, step: Str) -> List<Text> {
  if @themes.get(step)?.parent is some(parent) { return [parent] }
  words = parts(@formula(step) else return [])
  words[min(1, words.size - 1)..]
    .filter(it => not it.starts_with("#") and not it.ends_with("%"))
    .map(it => place_of(it, step))
}

fn Model.steps(self) -> List<Text> {
  @themes.keys().flat_map(theme => [theme] + @color_names(theme).map(it => "{theme}/{it}"))
}

// A loop is what's left after crossing out, again and again, the steps that need none that's left.
pub fn Model.has_loop(self) -> Bool {
  var left = Map.of(@steps(), step => (step, @needs(step)))
  while left.keys().first_where(step => not left[step].any(it => left.has(it))) is some(free) {
    _ = left.swap_remove(free)
  }

  not left.is_empty()
}

// Whether these steps go exactly once round a loop, with none left out.
pub fn Model.is_loop(self, steps: [Text]) -> Bool {
  steps.size >= 2
    and steps.first() == steps.last()
    and Set.of(steps).size == steps.size - 1
    and every i in 1..steps.size { @needs(steps[i - 1]).has(steps[i]) }
}

pub fn Model.has_unknown_reference(self) -> Bool {
  steps = @steps()
  not Set.of(steps).has_all(Set.of(steps.flat_map(step => @needs(step))))
    or @checks.any((_, it) => it.theme is some(theme) and not @themes.has(theme))
}

// The rest is for a model with no loop and no unknown reference.
pub fn Model.tables(self) -> Map<Text, Map<Text, Text>> {
  Map.of(@themes.keys(), theme => {
    (theme, Map.of(@color_names(theme), color => (color, @paint("{theme}/{color}").written())))
  })
}

fn Model.paint(self, place: Str) -> Paint {
  words = parts(@formula(place) else panic("the reference is known"))
  match words.map(it => it[..])[..] {
    [a] => @operand(a, place)
    ["mix", a, b, amount] => mix(@operand(a, place), @operand(b, place), percent(amount))
    ["fade", a, amount] => fade(@operand(a, place), percent(amount))
    ["over", a, b] => over(@operand(a, place), @operand(b, place))
    else => panic("that isn't a formula")
  }
}

fn Model.operand(self, word: Str, from: Str) -> Paint {
  digits = word.strip_prefix("#") else return @paint(place_of(word, from))
  long = if digits.size <= 4 { digits.char_list().map(it => "{it}{it}").join("") } else { digits }
  values = long.bytes.chunks(2).map(it => Int(it.parse_digits(16) else panic("it's a color")))
  Paint { rgb: values[..3], alpha: values.get(3) else 255 }
}

fn percent(word: Str) -> Int {
  word.trim_suffix("%").to_int() else panic("it's a percentage")
}

data Paint { rgb: List<Int>, alpha: Int }

fn Paint.written(self) -> Text {
  "#" + (@rgb + [@alpha].filter(it => it < 255)).map(it => it.hex(2)).join("")
}

// A half goes up. Where nothing can be seen, the color is black.
fn nearest(amount: Int, whole: Int) -> Int {
  if whole == 0 {
    0
  } else {
    amount / whole + if 2 * (amount % whole) >= whole { 1 } else { 0 }
  }
}

// CSS's color-mix, which multiplies each color by its opacity first.
fn mix(a: Paint, b: Paint, amount: Int) -> Paint {
  alpha = a.alpha * (100 - amount) + b.alpha * amount
  rgb = List.filled_by(3, i => a.rgb[i] * a.alpha * (100 - amount) + b.rgb[i] * b.alpha * amount)
  Paint { rgb: rgb.map(it => nearest(it, alpha)), alpha: nearest(alpha, 100) }
}

fn fade(a: Paint, amount: Int) -> Paint { Paint { ..a, alpha: nearest(a.alpha * amount, 100) } }

// CSS's source-over compositing.
fn over(a: Paint, b: Paint) -> Paint {
  alpha = a.alpha * 255 + b.alpha * (255 - a.alpha)
  rgb = List.filled_by(3, i => a.rgb[i] * a.alpha * 255 + b.rgb[i] * b.alpha * (255 - a.alpha))
  Paint { rgb: rgb.map(it => nearest(it, alpha)), alpha: nearest(alpha, 255) }
}

// Each failure is written "theme check", and they're sorted.
pub fn Model.failures(self) -> List<Text> {
  var failed = List<Text>()
  for theme, _ in @themes {
    for name, wanted in @checks {
      is_covered = @ancestry(theme).has(wanted.theme else theme)
      is_met = @scores(theme, name) is some(scores)
        and scores.all((_, it) => it >= (wanted.min * 100.0).round())
      if is_covered and not is_met { failed.push("{theme} {name}") }
    }
  }

  failed.sorted()
}

// What a check measures with each vision, in whole hundredths. Returns none if it can't measure.
pub fn Model.scores(self, theme: Str, name: Str) -> Map<Text, F64>? {
  wanted = @checks[name]
  (a, b) = if wanted.text is some(text) {
    (try @on_screen(theme, [text] + wanted.on), try @on_screen(theme, wanted.on))
  } else {
    (
      try @on_screen(theme, [wanted.colors[0]] + wanted.on),
      try @on_screen(theme, [wanted.colors[1]] + wanted.on),
    )
  }

  pairs = [("typical", a, b)] + @visions.map((it, rows) => (it, seen(rows, a), seen(rows, b)))
  Map.of(pairs, ((vision, first, second)) => {
    score = if wanted.kind == "contrast" { ratio(first, second) } else { apart(first, second) }
    (vision, (score * 100.0).floor())
  })
}

// The places that a failure's suggestions may be for, in their order. It has to be measurable.
pub fn Model.places_to_suggest(self, theme: Str, name: Str) -> List<Text> {
  wanted = @checks[name]
  compared: List<Text> = if wanted.text is some(text) {
    [text, wanted.on[0]]
  } else {
    wanted.colors
  }

  var shown = compared.map(color => "{theme}/{color}")
  var shows_through = shown.any(place => @paint(place).alpha < 255)
  for layer in wanted.on.map(color => "{theme}/{color}") {
    if shows_through { shown.push(layer) }
    shows_through = shows_through and @paint(layer).alpha < 255
  }

  first = shown.flat_map(place => @plain_places(place, through_blends: false) + [place])
  later = shown
    .flat_map(place => @plain_places(place, through_blends: true))
    .sorted_by(place => place.replace("/", " "))
  Set.of(first + later).keys().filter(place => @may_set(place))
}

// Where the plain values are written that this place's color comes from.
fn Model.plain_places(self, place: Str, through_blends: Bool) -> List<Text> {
  formula = @formula(place) else panic("the reference is known")
  if formula.starts_with("#") { return [@defined_at(place) else panic("it has a formula")] }
  if formula.contains("(") and not through_blends { return [] }
  @needs(place).flat_map(other => @plain_places(other, through_blends))
}

// Marks the place, to see which themes would get its new value.
fn Model.may_set(self, place: Str) -> Bool {
  (theme, some(color)) = place.cut('/') else panic("it's a place")
  var marked = copy self
  marked.themes[theme].colors[color] = "?"
  @themes.keys()
    .map(other => "{other}/{color}")
    .all(other => marked.formula(other) != "?" or @paint(other) == @paint(place))
}

// Paints all of the layers onto nothing, from the bottom up, as a browser does.
fn Model.on_screen(self, theme: Str, layers: [Text]) -> Paint? {
  if not layers.all(it => @color_names(theme).has(it)) { return none }
  paints = layers.map(it => @paint("{theme}/{it}"))
  if not paints.any(it => it.alpha == 255) { return none }

  var screen = Paint { rgb: [0, 0, 0], alpha: 0 }
  for paint in reverse paints { screen = over(paint, screen) }
  screen
}

// sRGB's curve, from IEC 61966-2-1.
fn linear(paint: Paint) -> List<F64> {
  paint.rgb
    .map(it => F64(it) / 255.0)
    .map(it => if it <= 0.04045 { it / 12.92 } else { ((it + 0.055) / 1.055).pow(2.4) })
}

fn times(rows: Matrix, values: [F64]) -> List<F64> {
  rows.map(row => row[0] * values[0] + row[1] * values[1] + row[2] * values[2])
}

fn seen(rows: Matrix, paint: Paint) -> Paint {
  rgb = times(rows, linear(paint))
    .map(it => it.clamp(0.0, 1.0))
    .map(it => if it <= 0.0031308 { it * 12.92 } else { 1.055 * it.pow(1.0 / 2.4) - 0.055 })
    .map(it => (it * 255.0).round().to_int() else panic("it's finite"))
  Paint { rgb, alpha: 255 }
}

// From WCAG 2.
fn ratio(a: Paint, b: Paint) -> F64 {
  lights = [a, b].map(it => times([[0.2126, 0.7152, 0.0722]], linear(it))[0] + 0.05)
  max(lights[0] / lights[1], lights[1] / lights[0])
}

fn apart(a: Paint, b: Paint) -> F64 {
  (black, white) =
    (Paint { rgb: [0, 0, 0], alpha: 255 }, Paint { rgb: [255, 255, 255], alpha: 255 })
  100.0 * (distance(a, b) / distance(black, white))
}

fn distance(a: Paint, b: Paint) -> F64 {
  (from, to) = (oklab(a), oklab(b))
  List.filled_by(3, i => (from[i] - to[i]).powi(2)).sum().sqrt()
}

// From Björn Ottosson, "A perceptual color space for image processing" (2020).
fn oklab(paint: Paint) -> List<F64> {
  to_cones: Matrix = [
    [0.4122214708, 0.5363325363, 0.0514459929],
    [0.2119034982, 0.6806995451, 0.1073969566],
    [0.0883024619, 0.2817188376, 0.6299787005],
  ]

  to_lab: Matrix = [
    [0.2104542553, 0.7936177850, -0.0040720468],
    [1.9779984951, -2.4285922050, 0.4505937099],
    [0.0259040371, 0.7827717662, -0.8086757660],
  ]

  times(to_lab, times(to_cones, linear(paint)).map(it => it.cbrt()))
}

// Whether a screen has the light for this color in Oklab. The matrices are from the same article.
pub fn is_on_screen(lab: [F64; 3]) -> Bool {
  times(cones_to_light, times(lab_to_cones, lab).map(it => it * it * it))
    .all(it => 0.0 <= it <= 1.0)
}

const lab_to_cones: Matrix = [
  [1.0, 0.3963377774, 0.2158037573],
  [1.0, -0.1055613458, -0.0638541728],
  [1.0, -0.0894841775, -1.2914855480],
]

const cones_to_light: Matrix = [
  [4.0767416621, -3.3077115913, 0.2309699292],
  [-1.2684380046, 2.6097574011, -0.3413193965],
  [-0.0041960863, -0.7034186147, 1.7076147010],
]
