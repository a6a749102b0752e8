# Notes

## What must always hold
1. Nothing is released while any theme fails a check that applies to it, with typical vision or any
   simulated one. A check that can't be measured has failed, as in a theme that lacks one of its
   colors.
2. A circular reference is refused, and every step of the loop is named.
3. Only a designer releases or restores, or adds, alters or drops a check or a vision, even in a draft.
4. What's released is what the designer reviewed: that revision of the draft, on top of that release.
   A restore names an earlier release in place of the draft.
5. A release is whole, is never lost, and never changes. Apps never get a draft's colors.
6. After a restore, apps get exactly the themes and tables that the restored release gave them, and no
   check, vision or draft has changed.
7. A report names exactly the themes, and the colors of the themes that stay, that apps would gain or
   lose by its release.
8. A suggested color, exactly as it's written, passes its check and breaks no other. Every theme that
   would get its `to`, as its own or by inheritance, has its `from` there in the draft.
9. With a repair's colors, exactly as they're shown or saved, every theme passes every check that
   covers it, with every vision. Saving one changes only the shades of the places that were allowed to
   move, and leaves every other formula, parent, check and vision as the draft had it.
10. A shade keeps its color's hue and opacity. It's as vivid as the color, or else as the most vivid
    that a screen shows at that hue and lightness. A pure blue that's up to four points lighter stays
    vivid, though its hue moves by up to a sixth of a degree.
11. A removed designer can do nothing more, and only a later designer can remove one.

## Other rules
These are the ones that neither SPEC.md nor README.md gives.

**Drafts and releases**
- A draft may be saved while it fails checks, but not while it has a *flaw*, such as a loop or an
  unknown reference. If a later release gives it one, its report, preview and release are refused.
- Removing what isn't there does nothing, so a theme can't remove a color that it inherits.
- A draft makes a theme by naming it. So a slip in a name, or an old draft for a theme that has since
  been removed, makes one with no parent.
- A check for a theme that doesn't exist is a flaw, so that theme can only be removed with the check.
- The checks and visions that a contributor sends back are compared whatever the order of keys or the
  spelling of numbers, and a field that's left out has its default. The order of a list matters.
- A contributor can discard their own draft, even with the designer's checks in it.
- Releasing a draft closes it. A page on another site may fetch a release's tables.
- A list's `limit` is from 1 to 200, or 50 if it's left out. The latest release is listed first.

**Reports and repairs**
- Each blend, layer and simulated color is rounded to whole values, and a simulated one is held to
  what a screen can show. A measurement is rounded down to hundredths.
- A report counts every failure, and describes the first 100 of those that it's narrowed to. The names
  that apps would gain or lose are always there, whole and in ASCII order.
- A suggestion is for a place where a value is written, or for the theme that fails, where it replaces
  any formula. It may leave another failed check failing, even by more.
- Suggestions for the compared colors and their layers come first. Those for the plain values that
  they're blended from follow, in ASCII order of theme and then color. No place comes twice.
- A report's searches share a fixed effort. What blends are made from gets only what's left after
  every failure's other places, and a failure's `search_finished` is true only if both were searched.
  If it's false, narrowing the report to that failure gives it all of the effort.
- A repair's total adds up rounded points. Its effort is counted and not timed, so the same revision,
  release and set of places always get the same answer.
- A null `adjust` is as if it were left out. `not_adjustable` is about the first bad name in ASCII
  order, and an empty name, as after a last comma, is a bad one.

**Which refusal comes first**
- An edit is refused for the first of `not_yours`, `draft_changed`, `designer_only` and a flaw.
- Saving a repair is refused for the first of `not_yours`, `draft_changed`, `family_changed`, a flaw,
  `not_adjustable` and `no_repair`. An edit or a release during its search refuses it too.
- A restore is refused for the first of 403, 400 for its body, 404, `family_changed`,
  `unknown_reference` and `checks_failed`.

**People**
- An invitation's code lasts a week. For a contributor's lost code or password, the designer removes
  them and invites them again.
- A removed person's drafts stay, for a designer to release or discard. Those drafts have no `author`,
  and nor do the releases made from them. Earlier releases keep theirs.
- Designers whose accounts were made by a build that couldn't remove one count as equally old, so none
  of them can remove another.
