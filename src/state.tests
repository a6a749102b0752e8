// These tests break each rule in `State.rules` on purpose. The routes never do, so nothing else
// would notice if a rule were weakened.
import sim
import tasks
import ./samples

fn draft_by(author: Str, change_json: Str = "\{}", revision: Revision = 1) -> Draft {
  change = json.decode<Change>(change_json) catch _ { panic("that isn't a change") }
  Draft { author, title: "A change", revision, change: Frozen.of(change) }
}

fn add_release(edit state: State, number: Int, title: Title = "A release") {
  design = Frozen.of(Design {})
  state.releases.put(number, Release {
    title,
    author_name: none,
    released_at: Moment.epoch(),
    design,
  })

  state.tables.put((number, "base"), ColorTable())
}

// Starts from one release and a draft of Ann's, which has the saved change. Dee is the designer.
fn is_allowed(user_id: Str, make_edit: fn(edit State), saved_json: Str = "\{}") -> Bool {
  var before = State {}
  add_release(edit before, 1)
  before.drafts.put("d", draft_by("ann", saved_json))
  role = if user_id == "dee" { designer_role } else { 0 }
  var after = copy before, tx = saved_state.fake_tx(user_id, Moment.epoch(), role)
  make_edit(edit after)
  saved_state.run_rules(before, after, edit tx)
  tx.broken_rule is none
}

test "only the designer releases" {
  expect is_allowed("dee", state => add_release(edit state, 2))
  expect not is_allowed(each("ann", ""), state => add_release(edit state, 2))
}

test "a release never changes" {
  expect not is_allowed("dee", state => add_release(edit state, 1, "Another title"))
  expect not is_allowed("dee", state => state.releases.remove(1))
  expect not is_allowed("dee", state => state.tables.remove((1, "base")))
  expect not is_allowed("dee", state => state.tables.put((each(1, 2), "dark"), ColorTable()))
}

test "a contributor changes only their own drafts" {
  expect is_allowed(each("ann", "dee"), state => state.drafts.remove("d"))
  expect not is_allowed("bo", state => state.drafts.remove("d"))
  expect not is_allowed("bo", state => state.drafts.put("e", draft_by("ann")))
}

test "only the designer drafts a change to a check or a vision" {
  change_json = each(`{"checks": {"a": null}}`, `{"visions": {"a": null}}`)
  expect is_allowed("dee", state => state.drafts.put("d", draft_by("ann", change_json, 2)))
  expect not is_allowed("ann", state => state.drafts.put("d", draft_by("ann", change_json, 2)))
  expect not is_allowed("ann", state => state.drafts.put("e", draft_by("ann", change_json)))
}

test "a contributor keeps a draft's checks and visions as they are, or discards it" {
  saved = `{"checks": {"a": null}, "visions": {"a": null}}`
  expect is_allowed("ann", state => state.drafts.put("d", draft_by("ann", saved, 2)), saved)
  expect is_allowed("ann", state => state.drafts.remove("d"), saved)

  other = each(
    `{"checks": {"a": null}}`,
    `{"visions": {"a": null}}`,
    `{"checks": {"a": null}, "visions": {"a": [[1, 0, 0], [0, 1, 0], [0, 0, 1]]}}`,
    `{"checks": {"a": {"kind": "difference", "colors": ["a", "b"], "min": 1}}, "visions": {"a": null}}`,
  )

  expect is_allowed("dee", state => state.drafts.put("d", draft_by("ann", other, 2)), saved)
  expect not is_allowed("ann", state => state.drafts.put("d", draft_by("ann", other, 2)), saved)
}

test "an edited draft has a new revision" {
  change_json = `{"themes": {"a": null}}`
  expect is_allowed("ann", state => state.drafts.put("d", draft_by("ann", change_json, 2)))
  expect not is_allowed("ann", state => state.drafts.put("d", draft_by("ann", change_json, 1)))
}

// Dee's draft "d" adds a theme, and she sends an approval of what this change makes.
fn publish_with_approval_of(change_json: Str) -> State {
  var state = State {}
  state.drafts.put("d", draft_by("dee", `{"themes": {"base": {"colors": {"ink": "#000"}}}}`))
  approved =
    state.review(json.decode<Change>(change_json)).approval() else panic("it has no checks")
  tx = saved_state.fake_tx("dee", Moment.epoch(), designer_role)
  _ = state.publish(tx, Reviewed { draft: "d", revision: 1, based_on: 0 }, approved)
  state
}

test "a draft is released only with the approval of its own design" {
  state = publish_with_approval_of(`{"themes": {"base": {"colors": {"ink": "#000"}}}}`)
  expect state.theme_names(1) == ["base"] and state.design().themes.keys() == ["base"]

  other = each(`{}`, `{"themes": {"base": {"colors": {"ink": "#001"}}}}`)
  sim.allow_panics(1)
  expect tasks.isolated(() => publish_with_approval_of(other).latest()) fails tasks.StopReport {
    ..,
  }
}

// Dee restores release 1 with an approval of what this change makes of it. Its one table has `ink`.
fn restore_with_approval_of(change_json: Str, ink: Str) -> State {
  var state = publish_with_approval_of(`{"themes": {"base": {"colors": {"ink": "#000"}}}}`)
  state.tables.put((1, "base"), Map.of_pairs([("ink", samples.hex(ink))]))
  approved =
    state.review(json.decode<Change>(change_json)).approval() else panic("it has no checks")
  tx = saved_state.fake_tx("dee", Moment.epoch(), designer_role)
  _ = state.restore(tx, 1, based_on: 1, approved)
  state
}

test "a release is restored only with the approval of its own design, and its own tables" {
  expect restore_with_approval_of(`{}`, "#000").latest() == 2

  (change, ink) =
    each((`{"visions": {"a": [[1, 0, 0], [0, 1, 0], [0, 0, 1]]}}`, "#000"), (`{}`, "#001"))
  sim.allow_panics(1)
  expect tasks.isolated(
    () => restore_with_approval_of(change, ink).latest()
  ) fails tasks.StopReport { .. }
}
