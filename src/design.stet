// All that a release is made from: the themes, and what they're checked against.
import json { Json }
import ./checks { Check, Visions }
import ./color { Color }
import ./family { Flaw, Place, Theme, Themes }
import ./formula { Formula }
import ./name { Name }
import ./vision { Matrix }

pub data Design is Json {
  themes: Themes = Map(),
  visions: Visions = Map(),
  checks: Map<Name, Check> = Map(),
}

// What a draft would do to a design. What it doesn't name is left alone, and a null removes.
pub data Change {
  themes: Map<Name, ThemeChange?> = Map(),
  visions: Map<Name, Matrix?> = Map(),
  checks: Map<Name, Check?> = Map(),
} where not visions.has(vision.typical_name), "can't give typical vision a matrix"

pub data ThemeChange { parent: Name?? = none, colors: Map<Name, Formula?> = Map() }
pub Change is Json

pub fn Change.setting(place: Place, color: Color) -> Change {
  var theme = ThemeChange {}, change = Change {}
  theme.colors[place.color] = Formula.plain(:literal(color))
  change.themes[place.theme] = theme
  change
}

// Whether it changes what the themes are held to.
pub fn Change.sets_standards(self) -> Bool { not @visions.is_empty() or not @checks.is_empty() }

pub fn Design.changed_by(take self, change: Change) -> Design {
  claim if not change.sets_standards() {
    result.checks == old @checks and result.visions == old @visions
  }

  for name, wanted in change.themes {
    if wanted is some(theme_change) {
      edit theme = @themes.get_or_insert(name, Theme {})
      if theme_change.parent is some(parent) { theme.parent = parent }
      patch(edit theme.colors, theme_change.colors)
    }
  }

  @themes.retain((name, _) => change.themes.get(name) is not some(none))
  patch(edit @visions, change.visions)
  patch(edit @checks, change.checks)
  self
}

fn patch<T: Copy + Owned>(edit entries: Map<Name, T>, changes: Map<Name, T?>) {
  claim if changes.is_empty() { identical(entries, old entries) }

  proof maps_go_by_entries()
  for name, wanted in changes {
    if wanted is some(value) { entries[name] = value }
  }

  entries.retain((name, _) => changes.get(name) is not some(none))
}

// These keep the review of a whole family to a fraction of a second.
pub const max_themes = 50
pub const max_color_names = 1_000
pub const max_visions = 12
pub const max_checks = 500

pub fn Design.check_size(self) {
  if @themes.size > max_themes { fail Flaw.too_many("themes", max_themes) }
  if @visions.size > max_visions { fail Flaw.too_many("visions", max_visions) }
  if @checks.size > max_checks { fail Flaw.too_many("checks", max_checks) }

  var names = Set<Text>()
  for _, theme in @themes {
    for name, _ in theme.colors { names.add(name) }
  }

  if names.size > max_color_names { fail Flaw.too_many("color names", max_color_names) }
}
