# Notes

## Open questions about the spec
- **How many families does a server hold?** The spec speaks of one designer and one family, so a
  server holds one. Nobody signs up: the designer invites contributors, and apps need no account.
- **How are "readable" and "different" measured?** The spec names no formula. Contrast is WCAG 2's
  ratio, and difference is the distance in Oklab, times 100.
- **What do the matrices multiply?** Linear RGB, as Machado's and Viénot's matrices expect. A matrix
  that was made for gamma-encoded sRGB will give other numbers than its author meant.
- **May the designer tighten a check that the released themes would fail?** Only together with the
  colors that meet it. Checks are drafted and released as colors are, so the latest release always
  passes the checks that are in force.

## What must always hold
1. Nothing is released while any theme fails a check that applies to it, with typical vision or any
   simulated one. A check that can't be measured has failed.
2. A suggested color, exactly as it's written, passes its check and breaks no other.
3. A circular reference is refused, and every step of the loop is named.
4. Only the designer releases, or changes a check or a simulation.
5. What's released is what the designer reviewed: that revision of the draft, on top of that release.
6. A release is whole, is never lost, and never changes. Apps never get a draft's colors.
