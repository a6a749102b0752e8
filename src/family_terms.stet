// What inheritance, a loop and a resolved color mean, for the claims about a family. These mustn't
// call the code that they judge.
part of family

spec fn parent_of(themes: Themes, theme: Text) -> Text? { (try themes.get(theme)).parent }

// Each is a theme, and is followed by its parent.
spec fn follows_parents(themes: Themes, line: [Text]) -> Bool {
  (every theme in line { themes.has(theme) })
    and every i in 1..line.size { parent_of(themes, line[i - 1]) == line[i] }
}

spec fn is_lineage(themes: Themes, line: [Text]) -> Bool {
  line.size > 0 and follows_parents(themes, line) and parent_of(themes, line[line.size - 1]) is none
}

spec fn is_parent_loop(themes: Themes, steps: [Text]) -> Bool {
  is_one_round(steps) and follows_parents(themes, steps)
}

// The last step is the first again, and no other is repeated.
spec fn is_one_round<T: Exact>(steps: [T]) -> Bool {
  steps.size >= 2 and steps[0] == steps[steps.size - 1] and has_no_repeat(steps[..steps.size - 1])
}

spec fn has_no_repeat<T: Exact>(steps: [T]) -> Bool {
  every i in 0..steps.size {
    every earlier in 0..i { steps[earlier] != steps[i] }
  }
}

pub spec fn is_parent_flaw(themes: Themes, flaw: Flaw) -> Bool {
  match flaw {
    :parent_loop(steps) => is_parent_loop(themes, steps)
    :unknown_parent(theme, parent) => parent_of(themes, theme) == parent and not themes.has(parent)
    else => false
  }
}

pub spec fn inherits(themes: Themes, theme: Text, ancestor: Text) -> Bool {
  themes.has(theme) and any generations: Size { forebear(themes, theme, generations) == ancestor }
}

spec fn forebear(themes: Themes, theme: Text, generations: Int) -> Text? {
  if generations <= 0 {
    theme
  } else {
    parent_of(themes, try forebear(themes, theme, generations - 1))
  }
}

spec fn Family.definition(self, place: Place) -> Formula? {
  nearest(@themes, try @lineages.get(place.theme), place.color)
}

// A theme has every color of its parent that it doesn't define itself.
spec fn nearest(themes: Themes, line: [Text], color: Text) -> Formula? {
  own = try themes.get(try line.first())
  own.colors.get(color) else nearest(themes, line[1..], color)
}

// Whether a color that's set at this place would be the theme's, as its own or by inheritance.
spec fn Family.would_get(self, theme: Text, place: Place) -> Bool {
  @lineages.get(theme) is some(line) and any at in 0..line.size {
    line[at] == place.theme and every nearer in 0..at {
      @themes.get(line[nearer]) is some(it) and not it.colors.has(place.color)
    }
  }
}

// Every theme that would get a color that's set at this place has `from` there now.
pub spec fn Family.replaces_only(self, tables: Tables, place: Place, from: Color) -> Bool {
  opaque
  every theme: Text {
    if @would_get(theme, place) {
      color_at(tables, Place { theme, color: place.color }) == from
    }
  }
}

// Whether the formula of one place, its own or inherited, refers to the other.
spec fn Family.needs(self, place: Place, other: Place) -> Bool {
  formula = @definition(place) else return false
  match formula {
    :plain(a) | :fade(a, _) => means(a, place.theme, other)
    :mix(a, b, _) | :over(a, b) => means(a, place.theme, other) or means(b, place.theme, other)
  }
}

spec fn means(operand: Operand, theme: Text, place: Place) -> Bool {
  operand is :reference(it) and place.color == it.color and place.theme == (it.theme else theme)
}

spec fn Family.is_chain(self, steps: [Place]) -> Bool {
  every i in 1..steps.size { @needs(steps[i - 1], steps[i]) }
}

spec fn Family.is_color_loop(self, steps: [Place]) -> Bool {
  is_one_round(steps) and @is_chain(steps)
}

spec fn Family.is_on_loop(self, place: Place) -> Bool {
  opaque
  any steps: List<Place> { @is_color_loop(steps) and steps.has(place) }
}

pub spec fn Family.has_no_color_loop(self) -> Bool {
  every place: Place { not @is_on_loop(place) }
}

pub spec fn Family.is_color_flaw(self, flaw: Flaw) -> Bool {
  match flaw {
    :color_loop(steps) => @is_color_loop(steps)
    :unknown_color(wanted, by) => @needs(by, wanted) and @definition(wanted) is none
    else => false
  }
}

// Each theme has a table of just its own and inherited colors, and each of those is what its
// formula makes of the others. With no loop, only one set of tables does that.
pub spec fn Family.resolves_to(self, tables: Tables) -> Bool {
  opaque
  (every theme: Text { tables.has(theme) == @themes.has(theme) }) and every place: Place {
    match color_at(tables, place) {
      some(color) => @value(place, other => color_at(tables, other)) == color
      none => @definition(place) is none
    }
  }
}

spec fn color_at(tables: Tables, place: Place) -> Color? {
  (try tables.get(place.theme)).get(place.color)
}

spec fn Family.value(self, place: Place, color_of: fn(Place) -> Color?) -> Color? {
  formula = try @definition(place)
  match formula {
    :plain(a) => meaning(a, place.theme, color_of)
    :mix(a, b, amount) => {
      (try meaning(a, place.theme, color_of)).mixed_with(
        try meaning(b, place.theme, color_of),
        amount,
      )
    }
    :fade(a, amount) => (try meaning(a, place.theme, color_of)).faded_to(amount)
    :over(a, b) =>
      (try meaning(a, place.theme, color_of)).over(try meaning(b, place.theme, color_of))
  }
}

spec fn meaning(operand: Operand, theme: Text, color_of: fn(Place) -> Color?) -> Color? {
  match operand {
    :literal(color) => color
    :reference(it) => color_of(Place { theme: it.theme else theme, color: it.color })
  }
}
