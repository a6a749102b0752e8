// A slow, plain version of the service's rules, written from README.md and NOTES.md. It reads the
// JSON that a caller sends. It must import none of the program's modules, or one slip would change
// both.
import json { Json }

data Theme is Json { parent: Text? = none, colors: Map<Text, Text> = Map() }

// In rows, as they're sent.
type Matrix = List<List<F64>>

data Check is Json {
  kind: Text,
  text: Text? = none,
  colors: List<Text> = [],
  on: List<Text> = [],
  min: F64,
  theme: Text? = none,
}

pub data Model is Json {
  themes: Map<Text, Theme> = Map(),
  visions: Map<Text, Matrix> = Map(),
  checks: Map<Text, Check> = Map(),
}

// A change names only what it sets, and a null removes.
pub fn Model.changed_by(take self, change_json: Str) -> Model {
  change = json.decode<Change>(change_json)
  for name, wanted in change.themes {
    if wanted is some(theme) {
      edit kept = @themes.get_or_insert(name, Theme {})
      kept.parent = theme.parent else kept.parent
      for color, formula in theme.colors { set(edit kept.colors, color, formula) }
    } else {
      set(edit @themes, name, none)
    }
  }

  for name, matrix in change.visions { set(edit @visions, name, matrix) }
  for name, wanted in change.checks { set(edit @checks, name, wanted) }
  self
}

data ThemeChange { parent: Text?? = none, colors: Map<Text, Text?> = Map() }

data Change is Json {
  themes: Map<Text, ThemeChange?> = Map(),
  visions: Map<Text, Matrix?> = Map(),
  checks: Map<Text, Check?> = Map(),
}

fn set<T: Copy + Owned>(edit entries: Map<Text, T>, name: Str, take wanted: T?) {
  if wanted is some(value) { entries[name] = value } else { _ = entries.swap_remove(name) }
}

// A theme, its parent and so on, until one is missing or comes again.
fn Model.ancestry(self, theme: Str) -> List<Text> {
  var line = List<Text>(), next: Text? = theme
  while next is some(name) and @themes.has(name) and not line.has(name) {
    line.push(name)
    next = @themes[name].parent
  }

  line
}

// A place is written "theme/color".
fn Model.formula(self, place: Str) -> Text? {
  (theme, color) = place.cut('/')
  @ancestry(theme).filter_map(it => @themes[it].colors.get(try color)).first()
}

fn Model.color_names(self, theme: Str) -> List<Text> {
  Set.of(@ancestry(theme).flat_map(it => @themes[it].colors.keys())).keys()
}

// The word before the bracket, if there's one, and then the arguments.
fn parts(formula: Str) -> List<Text> {
  formula.replace("(", ",").replace(")", "").replace(" ", "").split(',').map(it => copy it)
}

fn place_of(reference: Str, from: Str) -> Text {
  if reference.contains("/") { reference } else { "{from.cut('/').0}/{reference}" }
}

// A step is a theme, which needs its parent, or a place, which needs those that it refers to.
fn Model.needs(self, step: Str) -> List<Text> {
  if @themes.get(step)?.parent is some(parent) { return [parent] }
  words = parts(@formula(step) else return [])
  words[min(1, words.size - 1)..]
    .filter(it => not it.starts_with("#") and not it.ends_with("%"))
    .map(it => place_of(it, step))
}

fn Model.steps(self) -> List<Text> {
  @themes.keys().flat_map(theme => [theme] + @color_names(theme).map(it => "{theme}/{it}"))
}

// A loop is what's left after crossing out, again and again, the steps that need none that's left.
pub fn Model.has_loop(self) -> Bool {
  var left = Map.of(@steps(), step => (step, @needs(step)))
  while left.keys().first_where(step => not left[step].any(it => left.has(it))) is some(free) {
    _ = left.swap_remove(free)
  }

  not left.is_empty()
}

// Whether these steps go exactly once round a loop, with none left out.
pub fn Model.is_loop(self, steps: [Text]) -> Bool {
  steps.size >= 2
    and steps.first() == steps.last()
    and Set.of(steps).size == steps.size - 1
    and every i in 1..steps.size { @needs(steps[i - 1]).has(steps[i]) }
}

pub fn Model.has_unknown_reference(self) -> Bool {
  steps = @steps()
  not Set.of(steps).has_all(Set.of(steps.flat_map(step => @needs(step))))
    or @checks.any((_, it) => it.theme is some(theme) and not @themes.has(theme))
}

// The rest is for a model with no loop and no unknown reference.
pub fn Model.tables(self) -> Map<Text, Map<Text, Text>> {
  Map.of(@themes.keys(), theme => {
    (theme, Map.of(@color_names(theme), color => (color, @paint("{theme}/{color}").written())))
  })
}

fn Model.paint(self, place: Str) -> Paint {
  words = parts(@formula(place) else panic("the reference is known"))
  match words.map(it => it[..])[..] {
    [a] => @operand(a, place)
    ["mix", a, b, amount] => mix(@operand(a, place), @operand(b, place), percent(amount))
    ["fade", a, amount] => fade(@operand(a, place), percent(amount))
    ["over", a, b] => over(@operand(a, place), @operand(b, place))
    else => panic("that isn't a formula")
  }
}

fn Model.operand(self, word: Str, from: Str) -> Paint {
  digits = word.strip_prefix("#") else return @paint(place_of(word, from))
  long = if digits.size <= 4 { digits.char_list().map(it => "{it}{it}").join("") } else { digits }
  values = long.bytes.chunks(2).map(it => Int(it.parse_digits(16) else panic("it's a color")))
  Paint { rgb: values[..3], alpha: values.get(3) else 255 }
}

fn percent(word: Str) -> Int { word.trim_suffix("%").to_int() else panic("it's a percentage") }

data Paint { rgb: List<Int>, alpha: Int }

fn Paint.written(self) -> Text {
  "#" + (@rgb + [@alpha].filter(it => it < 255)).map(it => it.hex(2)).join("")
}

// A half goes up. Where nothing can be seen, the color is black.
fn nearest(amount: Int, whole: Int) -> Int {
  if whole == 0 { 0 } else { amount / whole + if 2 * (amount % whole) >= whole { 1 } else { 0 } }
}

// CSS's color-mix, which multiplies each color by its opacity first.
fn mix(a: Paint, b: Paint, amount: Int) -> Paint {
  alpha = a.alpha * (100 - amount) + b.alpha * amount
  rgb = List.filled_by(3, i => a.rgb[i] * a.alpha * (100 - amount) + b.rgb[i] * b.alpha * amount)
  Paint { rgb: rgb.map(it => nearest(it, alpha)), alpha: nearest(alpha, 100) }
}

fn fade(a: Paint, amount: Int) -> Paint { Paint { ..a, alpha: nearest(a.alpha * amount, 100) } }

// CSS's source-over compositing.
fn over(a: Paint, b: Paint) -> Paint {
  alpha = a.alpha * 255 + b.alpha * (255 - a.alpha)
  rgb = List.filled_by(3, i => a.rgb[i] * a.alpha * 255 + b.rgb[i] * b.alpha * (255 - a.alpha))
  Paint { rgb: rgb.map(it => nearest(it, alpha)), alpha: nearest(alpha, 255) }
}
