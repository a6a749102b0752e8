// How a theme defines one color, as in "#1a2b3c", "accent" or "mix(base/accent, #fff, 20%)".
import ./color { Color, Percent }
import ./name { Name }

// With no theme, this means the color of the theme that's being resolved, even in a formula that
// it inherited. So a theme that overrides "accent" changes all that it inherits from "accent".
pub data Reference { theme: Name?, color: Name }

pub type Operand = literal(Color) | reference(Reference)

pub type Formula =
  | plain(Operand)
  | mix(Operand, Operand, Percent)
  | fade(Operand, Percent)
  | over(Operand, Operand)

pub fn Formula.references(self) -> List<Reference> {
  operands: List<Operand> = match self {
    :plain(color) | :fade(color, _) => [color]
    :mix(first, second, _) | :over(first, second) => [first, second]
  }

  operands.filter_map(operand => if operand is :reference(reference) { reference } else { none })
}

// Returns none if `look_up` does, for any of the formula's references.
pub fn Formula.value(self, look_up: fn(Reference) -> Color?) -> Color? {
  match self {
    :plain(color) => color.value(look_up)
    :mix(from, to, amount) => (try from.value(look_up)).mixed_with(try to.value(look_up), amount)
    :fade(color, amount) => (try color.value(look_up)).faded_to(amount)
    :over(top, below) => (try top.value(look_up)).over(try below.value(look_up))
  }
}

fn Operand.value(self, look_up: fn(Reference) -> Color?) -> Color? {
  match self {
    :literal(color) => color
    :reference(reference) => look_up(reference)
  }
}

pub Operand is Shown {
  fn text(self) -> Text {
    match self {
      :literal(color) => color.text()
      :reference(Reference { theme: some(theme), color }) => "{theme}/{color}"
      :reference(Reference { theme: none, color }) => color
    }
  }
}

pub Formula is Shown {
  fn text(self) -> Text {
    match self {
      :plain(color) => color.text()
      :mix(from, to, amount) => "mix({from}, {to}, {amount}%)"
      :fade(color, amount) => "fade({color}, {amount}%)"
      :over(top, below) => "over({top}, {below})"
    }
  }
}

pub Formula is FromText {
  misfit = "must be #rrggbb, a color's name, theme/name, mix(a, b, 20%), fade(a, 20%) or over(a, b)"

  fn read(text: Str) -> Formula? {
    (head, rest) = text.trim().cut('(')
    call = rest else return :plain(try read_operand(head))
    arguments = (try call.strip_suffix(")")).split(',').list()
    match (head, arguments[..]) {
      ("mix", [from, to, amount]) => {
        :mix(try read_operand(from), try read_operand(to), try read_percent(amount))
      }
      ("fade", [color, amount]) => :fade(try read_operand(color), try read_percent(amount))
      ("over", [top, below]) => :over(try read_operand(top), try read_operand(below))
      else => none
    }
  }
}

fn read_operand(spaced: Str) -> Operand? {
  text = spaced.trim()
  if Color.read(text) is some(color) { return :literal(color) }
  match text.cut('/') {
    (theme, some(color)) => {
      :reference(Reference { theme: try Name.of(theme), color: try Name.of(color) })
    }
    (color, none) => :reference(Reference { theme: none, color: try Name.of(color) })
  }
}

fn read_percent(text: Str) -> Percent? {
  Percent.of(try (try text.trim().strip_suffix("%")).to_int())
}
