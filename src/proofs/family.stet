part of family

// Following parents from a theme on a loop never leaves the loop, so it can't reach a theme that
// has no parent.
proof fn lineage_rules_out_loop(themes: Themes, line: [Text], steps: [Text]) {
  require is_lineage(themes, line), is_parent_loop(themes, steps)
  claim not steps.has(line[0])
  decreases line.size

  if line.size > 1 { lineage_rules_out_loop(themes, line[1..], steps) }
}

proof fn lineage_lists_forebears(themes: Themes, line: [Text], generations: Int) {
  require is_lineage(themes, line), generations >= 0
  claim forebear(themes, line[0], generations) == line.get(generations)

  if generations > 0 { lineage_lists_forebears(themes, line, generations - 1) }
}

proof fn nearest_is_first(themes: Themes, line: [Text], color: Text) {
  require every theme in line { themes.has(theme) }
  claim match line.find_where(theme => themes[theme].colors.has(color)) {
    some(at) => nearest(themes, line, color) == themes[line[at]].colors[color]
    none => nearest(themes, line, color) is none
  }

  if line.size > 0 { nearest_is_first(themes, line[1..], color) }
}

// So a place isn't on a loop if none that it needs is.
proof fn loop_goes_on(family: Family, place: Place) {
  claim if family.is_on_loop(place) {
    any next: Place { family.needs(place, next) and family.is_on_loop(next) }
  }

  prove every steps: List<Place> {
    if family.is_color_loop(steps) and steps.has(place) {
      any next: Place { family.needs(place, next) and family.is_on_loop(next) }
    }
  }
}

spec fn Resolver.is_sound(self, family: Family) -> Bool {
  every place, color in @known {
    not family.is_on_loop(place) and family.is_value_in(@known, place, color)
  }
}

spec fn Family.is_value_in(self, known: Map<Place, Color>, place: Place, color: Color) -> Bool {
  opaque
  @value(place, other => known.get(other)) == color
}

spec fn Resolver.has_filled(self, family: Family, tables: Tables) -> Bool {
  every place: Place {
    match color_at(tables, place) {
      some(color) => @known.get(place) == color
      none => not tables.has(place.theme) or family.definition(place) is none
    }
  }
}

proof fn value_stays(
  family: Family,
  before: Map<Place, Color>,
  after: Map<Place, Color>,
  place: Place,
  color: Color,
) {
  require every other, it in before { after.get(other) == it }
  claim if family.is_value_in(before, place, color) { family.is_value_in(after, place, color) }
}

proof fn filled_tables_are_resolved(family: Family, resolver: Resolver, tables: Tables) {
  require resolver.is_sound(family), resolver.has_filled(family, tables)
  require every theme: Text { tables.has(theme) == family.themes.has(theme) }
  claim family.resolves_to(tables)

  prove every place: Place { color_at(tables, place) == resolver.known.get(place) }
}
