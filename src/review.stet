// Makes every check on every theme. Only this module can approve a design for release.
import ./checks { Check, is_met }
import ./design { Design }
import ./family { Family, Flaw, Tables, Themes, inherits, is_parent_flaw }

// One check, as it's made on one theme.
pub data Trial { theme: Text, check: Text }

pub type Review {
  pub readonly design: Design,
  pub readonly family: Family,
  pub readonly tables: Tables,
  pub readonly failed: List<Trial>,
}
  claim identical(@family.themes, @design.themes)
    and @family.resolve() returns tables
    and identical(tables, @tables)
  claim failures(@design, @family, @tables) returns _
    and failures(@design, @family, @tables) == @failed
  claim @family.has_no_color_loop() and @family.resolves_to(@tables)
  claim every name, _ in @design.themes { @tables.has(name) }
  claim lists_every_failure(@design, @family, @tables, @failed)
  claim every trial in @failed { is_failure(@design, @family, @tables, trial) }

spec fn is_failure(design: Design, family: Family, tables: Tables, trial: Trial) -> Bool {
  tables.get(trial.theme) is some(table)
    and design.checks.get(trial.check) is some(wanted)
    and covers(wanted, family.themes, trial.theme)
    and not is_met(wanted, table, design.visions)
}

spec fn lists_every_failure(
  design: Design,
  family: Family,
  tables: Tables,
  failed: [Trial],
) -> Bool {
  every theme, table in tables {
    every name, wanted in design.checks {
      if covers(wanted, family.themes, theme) and not is_met(wanted, table, design.visions) {
        failed.has(Trial { theme, check: name })
      }
    }
  }
}

pub fn Review.of(take design: Design) -> Review {
  claim if succeeds { identical(result.design, old design) }
  claim if fails Flaw(flaw) and flaw is :parent_loop(_) | :unknown_parent(_, _) {
    is_parent_flaw((old design).themes, flaw)
  }

  claim if fails Flaw(flaw) and flaw is :color_loop(_) | :unknown_color(_, _) {
    Family.of((old design).themes).is_color_flaw(flaw)
  }

  design.check_size()
  family = Family.of(design.themes)
  tables = family.resolve()

  // Otherwise a check would be dropped by a slip in its theme's name, or by removing that theme.
  for name, wanted in design.checks {
    if wanted.theme() is some(theme) and not tables.has(theme) {
      fail Flaw.unknown_checked_theme(name, theme)
    }
  }

  failed = failures(design, family, tables)
  Review { design, family, tables, failed }
}

fn failures(design: Design, family: Family, tables: Tables) -> List<Trial> {
  claim lists_every_failure(design, family, tables, result)
  claim every trial in result { is_failure(design, family, tables, trial) }

  var failed = List<Trial>()
  for theme, table in tables {
    for name, wanted in design.checks {
      // The prover can find this by itself, but only after a long search.
      invariant every trial in failed { is_failure(design, family, tables, trial) }

      if applies(wanted, family, theme) and not wanted.passes(table, design.visions) {
        failed.push(Trial { theme, check: name })
      }
    }
  }

  failed
}

pub fn applies(wanted: Check, family: Family, theme: Str) -> Bool {
  claim result == covers(wanted, family.themes, theme)

  family.descends(theme, wanted.theme() else return true)
}

// A check covers every theme, unless it names one. Then it covers that theme and its descendants.
spec fn covers(wanted: Check, themes: Themes, theme: Text) -> Bool {
  opaque
  named = match wanted {
    :contrast(it) => it.theme
    :difference(it) => it.theme
  }

  if named is some(ancestor) { inherits(themes, theme, ancestor) } else { true }
}

// The trials that `earlier` made on themes that are still here, and that are no longer made. A new
// parent can take a theme out of a check's reach without changing any color or any check.
pub fn Review.lifted_since(self, earlier: Design) -> List<Trial> {
  earlier_family = Family.of(earlier.themes) catch _ { panic("a released design has no flaw") }
  var lifted = List<Trial>()
  for theme, _ in earlier.themes {
    if not @tables.has(theme) { continue }
    for name, wanted in earlier.checks {
      still_applies = @design.checks.get(name) is some(now) and applies(now, @family, theme)
      if applies(wanted, earlier_family, theme) and not still_applies {
        lifted.push(Trial { theme, check: name })
      }
    }
  }

  lifted
}

// A design that may be released.
pub type Approved { pub readonly review: Review }
  // No theme fails a check that applies to it.
  claim every theme, table in @review.tables {
    every _, wanted in @review.design.checks {
      if covers(wanted, @review.design.themes, theme) {
        is_met(wanted, table, @review.design.visions)
      }
    }
  }
  claim is_approved(@review.design, @review.tables)

// These are the design's own tables, and they have no failure. The store's rules can't name an
// Approved, or is_met, since they may only call code that's known to return.
pub spec fn is_approved(design: Design, tables: Tables) -> Bool {
  any family: Family {
    identical(family.themes, design.themes)
      and family.has_no_color_loop()
      and family.resolves_to(tables)
      and failures(design, family, tables) returns _
      and failures(design, family, tables).is_empty()
  }
}

pub proof fn approved_tables_meet_their_checks(design: Design, tables: Tables) {
  require is_approved(design, tables)
  claim every theme, table in tables {
    every _, wanted in design.checks {
      if covers(wanted, design.themes, theme) { is_met(wanted, table, design.visions) }
    }
  }
}

pub fn Review.approval(take self) -> Approved? {
  claim (result is not none) == (old @failed).is_empty()

  if @failed.is_empty() { Approved { review: self } } else { none }
}
