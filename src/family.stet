// A family of themes that inherit from one another, and how it's resolved into plain colors.
part family_terms, proofs/family

import json { Json }
import ./color { Color, ColorTable }
import ./formula { Formula, Operand, Reference }
import ./name { Name }

pub data Theme is Json { parent: Name? = none, colors: Map<Name, Formula> = Map() }

pub type Themes = Map<Name, Theme>

// Each theme's table, by its name.
pub type Tables = Map<Text, ColorTable>

// One color of one theme, which may define it or inherit it.
pub data Place { theme: Text, color: Text }

// Wherever places are sorted, it's in ASCII order of theme and then color.
pub Place is Ordered

pub Place is Shown {
  fn text(self) -> Text { "{@theme}/{@color}" }
}

// Why a design can't be checked at all. In a loop, each step needs the next one, and the last step
// is the first again.
pub type Flaw =
  | parent_loop(List<Text>)
  | color_loop(List<Place>)
  | unknown_parent(theme: Text, parent: Text)
  | unknown_color(wanted: Place, by: Place)
  | unknown_checked_theme(check: Text, theme: Text)
  | too_many(what: Text, limit: Int)

// Themes whose parents all exist, and form no loop.
pub type Family {
  pub readonly themes: Themes,
  lineages: Map<Text, List<Text>>,  // Each theme, then its parent, and so on.
}
  claim every theme: Text { @lineages.has(theme) == @themes.has(theme) }
  claim every theme, line in @lineages { is_lineage(@themes, line) and line[0] == theme }

pub fn Family.of(take themes: Themes) -> Family {
  claim if succeeds { identical(result.themes, old themes) }

  // Themes are refused if their parents loop, and only for a flaw that they really have.
  claim if succeeds {
    every steps: List<Text> { not is_parent_loop(old themes, steps) }
  }

  claim if fails Flaw(flaw) { is_parent_flaw(old themes, flaw) }

  var lineages = Map<Text, List<Text>>()
  for name, _ in themes {
    invariant every theme, line in lineages { is_lineage(themes, line) and line[0] == theme }

    lineages[name] = lineage(themes, name)
  }

  prove every theme: Text { lineages.has(theme) == themes.has(theme) }
  prove every steps: List<Text> { not is_parent_loop(themes, steps) } by {
    if is_parent_loop(themes, steps) { lineage_rules_out_loop(themes, lineages[steps[0]], steps) }
  }

  Family { themes, lineages }
}

fn lineage(themes: Themes, name: Str) -> List<Text> {
  proved require themes.has(name)
  claim if succeeds { is_lineage(themes, result) and result[0] == name }
  claim if fails Flaw(flaw) { is_parent_flaw(themes, flaw) }

  var line: List<Text> = [name]
  while themes[line[line.size - 1]].parent is some(parent) {
    invariant follows_parents(themes, line) and has_no_repeat(line)

    if not themes.has(parent) { fail Flaw.unknown_parent(line[line.size - 1], parent) }
    if line.find(parent) is some(start) { fail Flaw.parent_loop(line[start..] + [parent]) }
    line.push(parent)
  }

  line
}

// Whether this theme is `ancestor`, or inherits from it.
pub fn Family.descends(self, theme: Str, ancestor: Str) -> Bool {
  claim result == inherits(@themes, theme, ancestor)

  line = @lineages.get(theme) else return false
  prove every generations: Size {
    forebear(@themes, theme, generations) == line.get(generations)
  } by {
    lineage_lists_forebears(@themes, line, generations)
  }

  line.has(ancestor)
}

// The nearest theme that defines this color, starting from the place's own.
fn Family.definer(self, place: Place) -> read Text? {
  (try @lineages.get(place.theme)).first_where(theme => @themes[theme].colors.has(place.color))
}

fn Family.formula(self, place: Place) -> Formula? {
  claim result == @definition(place)

  proof if @lineages.get(place.theme) is some(line) { nearest_is_first(@themes, line, place.color) }
  @themes[try @definer(place)].colors[place.color]
}

// Where this color's value is written out, past any inheritance and plain references. Returns none
// if it's blended from others. The family has to be one that resolves.
pub fn Family.source(self, place: Place) -> Place? {
  var at = copy place
  while @formula(at) is some(:plain(operand)) {
    match operand {
      :literal(_) => return Place { ..at, theme: try @definer(at) }
      :reference(reference) => at = target(reference, at)
    }
  }

  none
}

// Whether the place's theme has `from` there, and so does each that would inherit a new value for
// it.
pub fn Family.heirs_all_have(self, tables: Tables, place: Place, from: Color) -> Bool {
  claim result == @replaces_only(tables, place, from)

  @lineages.all((theme, line) => {
    tables[theme].get(place.color) == from
      or line.first_where(it => it == place.theme or @themes[it].colors.has(place.color))
        != place.theme
  })
}

pub fn Family.set_color(edit self, place: Place, color: Color) {
  // allow(slow-guard): a name has at most 64 bytes.
  @themes[place.theme].colors[place.color] = :plain(:literal(color))
}

// A theme's own and inherited colors, in alphabetical order.
fn Family.color_names(self, theme: Str) -> List<Text> {
  claim every color: Text {
    result.has(color) == (@definition(Place { theme, color }) is not none)
  }

  var names = Set<Text>()
  line = @lineages[theme]
  for done, ancestor in line {
    invariant every color: Text {
      names.has(color) == any i in 0..done { @themes[line[i]].colors.has(color) }
    }

    spec before = names
    for name, _ in @themes[ancestor].colors { names.add(name) }
    prove every color: Text {
      names.has(color) == (before.has(color) or @themes[ancestor].colors.has(color))
    }
  }

  prove every color: Text {
    names.has(color) == (@definition(Place { theme, color }) is not none)
  } by {
    nearest_is_first(@themes, line, color)
  }

  names.keys().sorted()
}

pub fn Family.resolve(self) -> Tables {
  claim if succeeds { @resolves_to(result) }

  // A family is refused if its colors loop, and only for a flaw that it really has.
  claim if succeeds { @has_no_color_loop() }
  claim if fails Flaw(flaw) { @is_color_flaw(flaw) }

  var resolver = Resolver.new(), tables = Tables()
  for theme, _ in @themes {
    invariant resolver.is_sound(self) and resolver.has_filled(self, tables)

    var table = ColorTable()
    names = @color_names(theme)
    for done, color in names {
      invariant resolver.is_sound(self) and resolver.has_filled(self, tables)
      invariant every i in 0..done { table.has(names[i]) }
      invariant every name, it in table { resolver.known.get(Place { theme, color: name }) == it }

      table[color] = resolver.color(self, Place { theme, color }) else panic("the theme has it")
    }

    tables[theme] = table
  }

  prove every theme: Text { tables.has(theme) == @themes.has(theme) }
  proof filled_tables_are_resolved(self, resolver, tables)
  prove every place: Place { not @is_on_loop(place) } by { loop_goes_on(self, place) }
  tables
}

// The formulas of those of these places that exist, and of all that they refer to. Each comes after
// those that it needs. The family has to be one that resolves.
pub fn Family.formulas_for(self, wanted: [Place]) -> List<(Place, Formula)> {
  var resolver = Resolver.new()
  for place in wanted {
    _ = resolver.color(self, place) catch _ { panic("the family resolves") }
  }

  resolver.known.map((place, _) => (place, @formula(place) else panic("it was resolved")))
}

// Works colors out as they're asked for, each one once. Use a new one if the Family changes.
pub type Resolver { known: Map<Place, Color> }

pub fn Resolver.new() -> Resolver { Resolver { known: Map() } }

pub fn Resolver.known_count(self) -> Int { @known.size }

// Returns none if the family has no such color. A chain of references may be as long as the family
// is large, so this keeps its own stack.
pub fn Resolver.color(edit self, family: Family, wanted: Place) -> Color? {
  claim if fails Flaw(flaw) { family.is_color_flaw(flaw) }
  claim if succeeds { result == @known.get(wanted) }
  claim if (old self).is_sound(family) { @is_sound(family) }
  claim every place, color in old @known { @known.get(place) == color }

  if @known.get(wanted) is some(color) { return color }

  var path: List<(Place, Formula)> = [(wanted, try family.formula(wanted))]
  var started = Set.of([wanted])
  while path.last() is some((place, formula)) {
    invariant every step in path { family.definition(step.0) == step.1 and started.has(step.0) }
    invariant every i in 1..path.size { family.needs(path[i - 1].0, path[i].0) }
    invariant every i in 0..path.size {
      every earlier in 0..i { path[earlier].0 != path[i].0 }
    }

    invariant if (old self).is_sound(family) { @is_sound(family) }
    invariant every other, color in old @known { @known.get(other) == color }
    invariant every step in path { not @known.has(step.0) }

    needed = formula.references().map(reference => target(reference, place))
    prove every other: Place { needed.has(other) == family.needs(place, other) }
    if needed.first_where(other => not @known.has(other)) is some(next) {
      // A place that's started and isn't known is still on the path.
      if started.has(next) {
        steps = loop_from(next, path.map(step => step.0))

        // The prover can find these by itself, but only after a long search.
        prove is_one_round(steps)
        prove family.is_chain(steps)
        fail Flaw.color_loop(steps)
      }

      started.add(next)
      path.push((next, family.formula(next) else fail Flaw.unknown_color(next, place)))
    } else {
      prove if @is_sound(family) { not family.is_on_loop(place) } by { loop_goes_on(family, place) }
      spec before = @known
      @known[place] = formula.value(reference => @known.get(target(reference, place)))
        else panic("its references are known")
      prove family.is_value_in(before, place, @known[place])
      prove every other, color in @known {
        if family.is_value_in(before, other, color) { family.is_value_in(@known, other, color) }
      } by {
        value_stays(family, before, @known, other, color)
      }

      _ = path.pop()
    }
  }

  @known[wanted]
}

pub fn target(reference: Reference, from: Place) -> Place {
  Place { theme: reference.theme else from.theme, color: reference.color }
}

fn loop_from(first: Place, path: [Place]) -> List<Place> {
  start = path.find(first) else panic("the loop starts on the path")
  path[start..] + [first]
}
