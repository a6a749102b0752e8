part of family

// Following parents from a theme on a loop never leaves the loop, so it can't reach a theme that
// has no parent.
proof fn lineage_rules_out_loop(themes: Themes, line: [Text], steps: [Text]) {
  require is_lineage(themes, line), is_parent_loop(themes, steps)
  claim not steps.has(line[0])
  decreases line.size

  if line.size > 1 { lineage_rules_out_loop(themes, line[1..], steps) }
  if steps.find(line[0]) is some(at) {
    prove at < steps.size - 1
    prove parent_of(themes, steps[at]) == steps[at + 1]
  }
}

proof fn lineage_lists_forebears(themes: Themes, line: [Text], generations: Int) {
  require is_lineage(themes, line), generations >= 0
  claim forebear(themes, line[0], generations) == line.get(generations)

  if generations > 0 { lineage_lists_forebears(themes, line, generations - 1) }
}
