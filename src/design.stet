// All that a release is made from: the themes, and what they're checked against.
import json { Json }
import ./checks { Check, Visions }
import ./color { Color }
import ./family { Flaw, Place, Theme, Themes }
import ./formula { Formula }
import ./name { Name }
import ./vision { Matrix }

pub data Design is Json {
  themes: Themes = Map(),
  visions: Visions = Map(),
  checks: Map<Name, Check> = Map(),
}

// What a draft would do to a design. What it doesn't name is left alone, and a null removes.
pub data Change {
  themes: Map<Name, ThemeChange?> = Map(),
  visions: Map<Name, Matrix?> = Map(),
  checks: Map<Name, Check?> = Map(),
} where not visions.has(vision.typical_name), "can't give typical vision a matrix"

pub data ThemeChange { parent: Name?? = none, colors: Map<Name, Formula?> = Map() }
pub Change is Json

pub fn Change.setting(place: Place, color: Color) -> Change {
  var change = Change {}
  change.set_color(place, color)
  change
}

pub fn Change.set_color(edit self, place: Place, color: Color) {
  claim identical(@checks, old @checks) and identical(@visions, old @visions)
  claim every name: Text {
    @parent_for(name) == (old self).parent_for(name)
      and @removes(name) == (old self).removes(name)
      and @themes.has(name) == ((old @themes).has(name) or name == place.theme)
  }

  claim every name: Text {
    every other: Text {
      if name == place.theme and other == place.color {
        @formula_for(name, other) is some(some(:plain(:literal(it)))) and it == color
      } else {
        @formula_for(name, other) == (old self).formula_for(name, other)
      }
    }
  }

  // allow(slow-guard): a name has at most 64 bytes.
  edit theme = @themes.get_or_insert(place.theme, ThemeChange {})
    else panic("a theme that's removed has no color to set")

  // allow(slow-guard): a name has at most 64 bytes.
  theme.colors[place.color] = Formula.plain(:literal(color))
}

pub spec fn Change.removes(self, theme: Text) -> Bool { @themes.get(theme) is some(none) }

pub spec fn Change.parent_for(self, theme: Text) -> Name?? {
  if @themes.get(theme) is some(some(it)) { it.parent } else { none }
}

pub spec fn Change.formula_for(self, theme: Text, color: Text) -> Formula?? {
  if @themes.get(theme) is some(some(it)) { it.colors.get(color) } else { none }
}

// Whether it changes what the themes are held to.
pub fn Change.sets_standards(self) -> Bool { not @visions.is_empty() or not @checks.is_empty() }

// Whether the two set and remove the same checks and visions, in any order.
pub fn Change.has_standards_of(self, other: Change) -> Bool {
  @visions == other.visions and @checks == other.checks
}

pub fn Design.changed_by(take self, change: Change) -> Design {
  claim if not change.sets_standards() {
    result.checks == old @checks and result.visions == old @visions
  }

  claim is_patched(old @visions, change.visions, result.visions)
  claim is_patched(old @checks, change.checks, result.checks)
  claim every name: Name {
    is_theme_changed((old @themes).get(name), change.themes.get(name), result.themes.get(name))
  }

  claim every theme: Name {
    every color: Name {
      if not change.removes(theme) {
        written(result.themes, theme, color)
          == (change.formula_for(theme, color) else written(old @themes, theme, color))
      }
    }
  }

  for name, wanted in change.themes {
    invariant every other: Name {
      if not _rest.has(other) and change.themes.get(other) is some(some(it)) {
        is_theme_changed((old @themes).get(other), it, @themes.get(other))
      } else {
        identical(@themes.get(other), (old @themes).get(other))
      }
    }

    if wanted is some(theme_change) {
      edit theme = @themes.get_or_insert(name, Theme {})
      if theme_change.parent is some(parent) { theme.parent = parent }
      patch(edit theme.colors, theme_change.colors)
    }
  }

  @themes.retain((name, _) => change.themes.get(name) is not some(none))
  patch(edit @visions, change.visions)
  patch(edit @checks, change.checks)
  self
}

// A theme's own formula for a color.
pub spec fn written(themes: Themes, theme: Text, color: Text) -> Formula? {
  (try themes.get(theme)).colors.get(color)
}

// A theme that's named is made if it isn't there, and keeps the parent and colors that aren't
// named.
spec fn is_theme_changed(before: Theme?, wanted: ThemeChange??, after: Theme?) -> Bool {
  match wanted {
    none => identical(after, before)
    some(none) => after is none
    some(some(change)) => {
      earlier = before else Theme {}
      after is some(theme)
        and theme.parent == (change.parent else earlier.parent)
        and is_patched(earlier.colors, change.colors, theme.colors)
    }
  }
}

spec fn is_patched<T: Copy + Owned>(
  before: Map<Name, T>,
  changes: Map<Name, T?>,
  after: Map<Name, T>,
) -> Bool {
  every name: Name {
    identical(after.get(name), changes.get(name) else before.get(name))
  }
}

fn patch<T: Copy + Owned>(edit entries: Map<Name, T>, changes: Map<Name, T?>) {
  claim if changes.is_empty() { identical(entries, old entries) }
  claim is_patched(old entries, changes, entries)

  proof maps_go_by_entries()
  for name, wanted in changes {
    invariant every other: Name {
      if not _rest.has(other) and changes.get(other) is some(some(it)) {
        identical(entries.get(other), some(it))
      } else {
        identical(entries.get(other), (old entries).get(other))
      }
    }

    if wanted is some(value) { entries[name] = value }
  }

  entries.retain((name, _) => changes.get(name) is not some(none))
}

// These keep the review of a whole family to a fraction of a second.
pub const max_themes = 50
pub const max_color_names = 1_000
pub const max_visions = 12
pub const max_checks = 500

pub fn Design.check_size(self) {
  if @themes.size > max_themes { fail Flaw.too_many("themes", max_themes) }
  if @visions.size > max_visions { fail Flaw.too_many("visions", max_visions) }
  if @checks.size > max_checks { fail Flaw.too_many("checks", max_checks) }

  var names = Set<Text>()
  for _, theme in @themes {
    for name, _ in theme.colors { names.add(name) }
  }

  if names.size > max_color_names { fail Flaw.too_many("color names", max_color_names) }
}
