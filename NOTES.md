# Notes

## What must always hold
1. Nothing is released while any theme fails a check that applies to it, with typical vision or any
   simulated one. A check that can't be measured has failed.
2. A suggested color, exactly as it's written, passes its check and breaks no other.
3. A circular reference is refused, and every step of the loop is named.
4. Only the designer releases or restores, or changes a check or a simulation.
5. What's released is what the designer reviewed: that revision of the draft, on top of that release.
   A restore names an earlier release in place of the draft.
6. A release is whole, is never lost, and never changes. Apps never get a draft's colors.
7. No edit by a contributor adds, alters or drops a check or a vision in a draft.
8. A report names exactly the themes, and the colors of the themes that stay, that apps would gain or
   lose by its release.
9. With a repair's colors, exactly as they're shown or saved, every theme passes every check that
   covers it, with every vision.
10. Saving a repair changes only the shades of the places that were allowed to move. Every other
    color's definition, and every parent, check and vision, stays as the draft had it.
11. After a restore, apps get exactly the themes and tables that the restored release gave them.
12. A restore changes no check, vision, draft or earlier release.
13. Every theme that would get a suggestion's `to`, as its own or by inheritance, has its `from` there
    in the draft.
14. A removed designer can do nothing more, and only a later designer can remove one.
15. A shade loses vividness only where a screen can't show it.

## Other rules
- A server holds one family. Nobody signs up: the designer invites contributors, and apps need no
  account.
- Contrast is WCAG 2's ratio, and difference is the distance in Oklab, times 100. Matrices multiply
  linear RGB, so one that was made for gamma-encoded sRGB gives other numbers than its author meant.
- Checks are released together with colors, so one can only be tightened along with the colors that
  meet it.
- A name is a letter, then up to 63 ASCII letters, digits, dots, hyphens or underscores. Case
  matters. No vision may be named "typical".
- A family has at most 50 themes, 1,000 color names, 500 checks and 12 visions, and a check at most
  16 layers. A draft's request has at most 2 MiB, its title 500 bytes, and its author 100 drafts.
- A percentage is whole, a limit has at most two decimal places, and a matrix's numbers are from
  -100 to 100.
- Each blend, layer and simulated color is rounded to whole values, and a simulated one is held to
  what a screen can show. A measurement is rounded down to hundredths.
- A check fails in a theme that lacks one of its colors. A check for a theme that doesn't exist is
  refused, so that theme can only be removed along with the check.
- A draft may be saved while it fails checks, but not while it has a loop or an unknown reference.
  If a later release gives it one, its report, its preview and its release are refused.
- A draft always applies to the latest release. If two set the same color, the later release wins.
- Removing what isn't there does nothing, so a theme can't remove a color that it inherits.
- A contributor's edit has to send the saved draft's checks and visions, nulls included. Values are
  compared, whatever the order of keys or the spelling of numbers, and a field that's left out has
  its default. The order of a list matters.
- An edit is refused for the first of these: `not_yours`, `draft_changed`, `designer_only`, a flaw.
- A contributor can discard their own draft, even with the designer's checks in it, but can't start
  one with checks or visions.
- A draft may remove a color or a theme, and makes a theme by naming it. So a slip in a name, or an
  old draft for a theme that has since been removed, makes one with no parent.
- A report's `added_themes`, `removed_themes`, `added_colors` and `removed_colors` are always there,
  whole and in ASCII order, however it's narrowed. They don't stop a release.
- A report's `lifted_checks` lists the checks that a theme would no longer be held to. A new parent
  may lift one, even in a contributor's draft, and that doesn't stop a release.
- A report counts every failure, and describes the first 100.
- A shade, in a suggestion or a repair, keeps a color's hue and opacity. It's as vivid as the color,
  or else as the most vivid that a screen shows at that hue and lightness. A pure blue that's up to
  four points lighter stays vivid, though its hue moves by up to a sixth of a degree.
- A suggestion is for the theme that fails, where it replaces any formula if rule 13 allows, or for a
  place where a value is written. Each is checked alone, so ask for a new report after applying one.
- Colors that refer to a suggested one, or blend it, follow it, even in other themes.
- A suggestion adjusts one of the two colors that the check compares, or a layer that shows through.
  After those come the places with a plain `#` value that they're made from, by any references and
  blends, in ASCII order of theme and then color. No place comes twice.
- A suggestion may leave another failed check failing, even by more.
- A report's searches share a fixed effort. What blends are made from gets only what's left after
  every failure's other places, and a failure's `search_finished` is true only if both were searched.
  If it's false, narrowing the report to that failure gives it all of the effort.
- A repair moves only places where the theme itself has a plain `#` value: those in `adjust`, or else
  those that the draft sets. An empty `adjust` lets nothing move, and a null one is as if left out.
- `not_adjustable` is about the first bad name in ASCII order. An empty name, as after a last comma,
  is a bad one.
- A repair has the least total of rounded points. Its search has a fixed effort, which is counted and
  not timed, so the same revision, release and set of places always get the same answer.
- Saving a repair is refused for the first of these: `not_yours`, `draft_changed`, `family_changed`,
  a flaw, `not_adjustable`, `no_repair`. An edit or a release during its search refuses it too.
- Releasing a draft closes it. Releases are kept for good, and anyone can fetch their tables, even
  from a page on another site. Each keeps its whole design and all of its tables, so the disk grows
  by the size of the family with every release.
- A restore is refused for the first of these: 403, 400 for its body, 404, `family_changed`,
  `unknown_reference` for a check whose theme would go, `checks_failed`.
- A restore brings back the old parents, which may lift a check from a theme. That doesn't stop it.
- An invitation's code lasts a week. For a contributor's lost code or password, the designer removes
  them and invites them again.
- A removed designer's unused invitations still work, until the invited name is removed.
- A removed contributor's or designer's drafts stay, for a designer to release or discard, and their
  releases keep their author.
- Designers whose accounts were made by a build that couldn't remove one count as equally old, so none
  of them can remove another.
