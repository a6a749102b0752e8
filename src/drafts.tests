import tasks
import server/scenarios { anonymous }
import ./scenes { contributor, draft_body, log_in, setting, with_server }

with scenarios

test "a draft is saved as it was sent, revised and discarded" {
  with_server(() => {
    ann = contributor(log_in("dee"), "ann")
    change = `{"themes":{"a":{"parent":null,"colors":{"ink":"#000000","x":null}},"b":null},"visions":{},"checks":{}}`
    id = scenes.draft(ann, change)
    expect ann.get("/drafts/{id}").json_at("change") == change
    expect ann.get("/drafts").text_at("drafts.0.author") == "ann"
    expect anonymous().get("/drafts/{id}").status() == 401

    expect scenes.revise(ann, id, 1, setting("a", "ink", "#111")).int_at("revision") == 2
    expect ann.get("/drafts/{id}").text_at("change.themes.a.colors.ink") == "#111111"
    expect ann.delete("/drafts/{id}").status() == 204
    expect ann.get("/drafts").int_at("drafts.size") == 0
  })
}

test "a draft with a loop is refused, and the loop is named" {
  with_server(() => {
    dee = log_in("dee")
    looped = `{"themes": {"t": {"colors": {"a": "b", "b": "fade(c, 5%)", "c": "a"}}}}`
    id = scenes.draft(dee, `{}`)
    for reply in [dee.post("/drafts", draft_body(looped)), scenes.revise(dee, id, 1, looped)] {
      expect reply.status() == 422 and reply.text_at("error") == "circular_reference"
      expect reply.json_at("loop") == `["t/a","t/b","t/c","t/a"]`
      expect reply.text_at("message")
        == "These colors refer to one another in a loop: t/a -> t/b -> t/c -> t/a."
    }

    expect dee.get("/drafts").int_at("drafts.size") == 1
    expect dee.post("/drafts", draft_body(setting("t", "a", "b"))).text_at("message")
      == "t/a refers to t/b, which doesn't exist."
    expect dee.post("/drafts", draft_body(setting("t", "a", "#12"))).status() == 400
  })
}

test "a draft whose themes inherit from one another is refused, and the loop is named" {
  with_server(() => {
    (change, steps) = each(
      (`{"themes": {"a": {"parent": "a"}}}`, `["a","a"]`),
      (
        `{"themes": {"d": {"parent": "a"}, "a": {"parent": "b"}, "b": {"parent": "c"}, "c": {"parent": "a"}}}`,
        `["a","b","c","a"]`,
      ),
    )

    reply = log_in("dee").post("/drafts", draft_body(change))
    expect reply.status() == 422 and reply.text_at("error") == "circular_reference"
    expect reply.json_at("loop") == steps
  })
}

test "a contributor can't touch a check, a vision or someone else's draft" {
  with_server(() => {
    dee = log_in("dee")
    (ann, bo) = (contributor(dee, "ann"), contributor(dee, "bo"))
    id = scenes.draft(ann, `{}`)
    for change in [`{"checks": {"links": null}}`, `{"visions": {"deuteranopia": null}}`] {
      expect ann.post("/drafts", draft_body(change)).status() == 403
      expect scenes.revise(ann, id, 1, change).status() == 403
    }

    expect scenes.revise(bo, id, 1, `{}`).status() == 403
    expect bo.delete("/drafts/{id}").status() == 403
    expect scenes.revise(dee, id, 1, `{}`).text_at("author") == "ann"
  })
}

test "of two edits to the same revision, one is refused" {
  with_server(() => {
    dee = log_in("dee")
    editors = [dee, contributor(dee, "ann")]
    id = scenes.draft(editors[1], `{}`)
    statuses = simulate(only: [], () => {
      tasks.map_index(
        2,
        i => scenes.revise(editors[i], id, 1, setting("t", "a", "#00{i}")).status(),
      )
    })

    expect statuses.sorted() == [200, 409]
  })
}

test "nobody has over 100 drafts" {
  with_server(() => {
    dee = log_in("dee")
    for _ in 0..100 { _ = scenes.draft(dee, `{}`) }
    expect dee.post("/drafts", draft_body(`{}`)).status() == 409
    next = dee.get("/drafts?limit=70").text_at("next")
    expect dee.get("/drafts?from={next}").int_at("drafts.size") == 30
  })
}
