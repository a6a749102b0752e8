# Notes

## Open questions about the spec
- **How many families does a server hold?** The spec speaks of one designer and one family, so a
  server holds one. Nobody signs up: the designer invites contributors, and apps need no account.
- **How are "readable" and "different" measured?** The spec names no formula. Contrast is WCAG 2's
  ratio, and difference is the distance in Oklab, times 100.
- **What do the matrices multiply?** Linear RGB, as Machado's and Viénot's matrices expect. A matrix
  that was made for gamma-encoded sRGB will give other numbers than its author meant.
- **May the designer tighten a check that the released themes would fail?** Only together with the
  colors that meet it. Checks are drafted and released as colors are, so the latest release always
  passes the checks that are in force.
- **May a contributor take a theme out from under a check?** Giving it another parent does that, if
  the check is for one theme and its descendants. The report lists it in `lifted_checks`, and the
  designer can still release it. The alternative is to refuse until each is acknowledged.
- **May a contributor edit a draft to which the designer has added a check?** Only by dropping that
  check, since sending it back is refused with 403. The alternative is to let it stay if unchanged.
- **Should a release be able to take a color or a theme away from apps?** It can, if no check or
  formula names it. The report lists a removed theme, but a removed color shows only as a changed
  theme. The alternative is to list those too, or to refuse.
- **Should a draft make a theme just by naming it?** It does, so a slip in a name, or an old draft
  for a theme that has since been removed, makes one with no parent. It's held to the checks that
  cover every theme. The alternative is for a draft to say that a theme is new.

## What must always hold
1. Nothing is released while any theme fails a check that applies to it, with typical vision or any
   simulated one. A check that can't be measured has failed.
2. A suggested color, exactly as it's written, passes its check and breaks no other.
3. A circular reference is refused, and every step of the loop is named.
4. Only the designer releases, or changes a check or a simulation.
5. What's released is what the designer reviewed: that revision of the draft, on top of that release.
6. A release is whole, is never lost, and never changes. Apps never get a draft's colors.

## Other rules
- A name is a letter, then up to 63 ASCII letters, digits, dots, hyphens or underscores. Case
  matters. No vision may be named "typical".
- A family has at most 50 themes, 1,000 color names, 500 checks and 12 visions, and a check at most
  16 layers. A draft's request has at most 2 MiB, its title 500 bytes, and its author 100 drafts.
- A percentage is whole, a limit has at most two decimal places, and a matrix's numbers are from
  -100 to 100.
- Each blend, layer and simulated color is rounded to whole values, and a simulated one is held to
  what a screen can show. A measurement is rounded down to hundredths.
- A check fails in a theme that lacks one of its colors. A check for a theme that doesn't exist is
  refused, so that theme can only be removed along with the check.
- A draft may be saved while it fails checks, but not while it has a loop or an unknown reference.
  If a later release gives it one, its report, its preview and its release are refused.
- A draft always applies to the latest release. If two set the same color, the later release wins.
- Removing what isn't there does nothing, so a theme can't remove a color that it inherits.
- A report's `lifted_checks` lists the checks that a theme would no longer be held to.
- A report counts every failure, and describes the first 100.
- A suggestion keeps a color's hue and opacity, and loses vividness only where a screen can't show
  it. It's for the theme that fails, where it replaces any formula, or for the place where the
  color's value is written. Each is checked alone, so ask for a new report after applying one.
- A suggestion adjusts one of the two colors that the check compares, or a layer that shows through.
- A suggestion may leave another failed check failing, even by more.
- A report's searches share a fixed effort. If `search_finished` is false, narrowing the report to
  that failure gives it all of the effort.
- Releasing a draft closes it. Releases are kept for good, and anyone can fetch their tables, even
  from a page on another site. Each keeps its whole design and all of its tables, so the disk grows
  by the size of the family with every release.
- An invitation's code lasts a week. For a lost code or password, the designer removes the person
  and invites them again. A removed contributor's drafts stay, for the designer to release or discard.
