import tasks
import server/scenarios { TestClient, anonymous, kill, start }
import ./samples { line_json, merged_json, setting }
import ./scenes { contributor, draft_body, log_in, with_release, with_server }

with scenarios

test "a draft is saved as it was sent, revised and discarded" {
  with_server(() => {
    ann = contributor(log_in("dee"), "ann")
    change = `{"themes":{"a":{"parent":null,"colors":{"ink":"#000000","x":null}},"b":null},"visions":{},"checks":{}}`
    id = scenes.draft(ann, change)
    expect ann.get("/drafts/{id}").json_at("change") == change
    expect ann.get("/drafts").text_at("drafts.0.author") == "ann"
    expect anonymous().get("/drafts/{id}").status() == 401

    expect scenes.revise(ann, id, 1, setting("a", "ink", "#111")).int_at("revision") == 2
    expect ann.get("/drafts/{id}").text_at("change.themes.a.colors.ink") == "#111111"
    expect ann.delete("/drafts/{id}").status() == 204
    expect ann.get("/drafts").int_at("drafts.size") == 0
  })
}

test "a draft with a loop is refused, and the loop is named" {
  with_server(() => {
    dee = log_in("dee")
    looped = `{"themes": {"t": {"colors": {"a": "b", "b": "fade(c, 5%)", "c": "a"}}}}`
    id = scenes.draft(dee, `{}`)
    for reply in [dee.post("/drafts", draft_body(looped)), scenes.revise(dee, id, 1, looped)] {
      expect reply.status() == 422 and reply.text_at("error") == "circular_reference"
      expect reply.json_at("loop") == `["t/a","t/b","t/c","t/a"]`
      expect reply.text_at("message")
        == "These colors refer to one another in a loop: t/a -> t/b -> t/c -> t/a."
    }

    expect dee.get("/drafts").int_at("drafts.size") == 1
    expect dee.post("/drafts", draft_body(setting("t", "a", "b"))).text_at("message")
      == "t/a refers to t/b, which doesn't exist."
    expect dee.post("/drafts", draft_body(setting("t", "a", "#12"))).status() == 400
  })
}

test "a draft whose themes inherit from one another is refused, and the loop is named" {
  with_server(() => {
    (change, steps) = each(
      (`{"themes": {"a": {"parent": "a"}}}`, `["a","a"]`),
      (
        `{"themes": {"d": {"parent": "a"}, "a": {"parent": "b"}, "b": {"parent": "c"}, "c": {"parent": "a"}}}`,
        `["a","b","c","a"]`,
      ),
    )

    reply = log_in("dee").post("/drafts", draft_body(change))
    expect reply.status() == 422 and reply.text_at("error") == "circular_reference"
    expect reply.json_at("loop") == steps
  })
}

test "a contributor can't touch a check, a vision or someone else's draft" {
  with_server(() => {
    dee = log_in("dee")
    (ann, bo) = (contributor(dee, "ann"), contributor(dee, "bo"))
    id = scenes.draft(ann, `{}`)
    for change in [`{"checks": {"links": null}}`, `{"visions": {"deuteranopia": null}}`] {
      expect ann.post("/drafts", draft_body(change)).status() == 403
      expect scenes.revise(ann, id, 1, change).status() == 403
    }

    expect scenes.revise(bo, id, 1, `{}`).status() == 403
    expect bo.delete("/drafts/{id}").status() == 403
    expect scenes.revise(dee, id, 1, `{}`).text_at("author") == "ann"
  })
}

test "of two edits to the same revision, one is refused" {
  with_server(() => {
    dee = log_in("dee")
    editors = [dee, contributor(dee, "ann")]
    id = scenes.draft(editors[1], `{}`)
    statuses = simulate(only: [], () => {
      tasks.map_index(
        2,
        i => scenes.revise(editors[i], id, 1, setting("t", "a", "#00{i}")).status(),
      )
    })

    expect statuses.sorted() == [200, 409]
  })
}

test "nobody has over 100 drafts" {
  with_server(() => {
    dee = log_in("dee")
    for _ in 0..100 { _ = scenes.draft(dee, `{}`) }
    expect dee.post("/drafts", draft_body(`{}`)).status() == 409
    next = dee.get("/drafts?limit=70").text_at("next")
    expect dee.get("/drafts?from={next}").int_at("drafts.size") == 30
  })
}

const links_json =
  `{"checks": {"links": {"kind": "contrast", "text": "brand", "on": ["page"], "min": 4.5}}}`

fn brand_and_standards(color: Str, standards_json: Str) -> Text {
  merged_json(setting("base", "brand", color), standards_json)
}

// Ann drafts a pale brand, and the designer adds these checks or visions to make revision 2. The
// scene gets Ann and the draft's id.
fn with_standards_added(standards_json: Str, scene: fn(TestClient, Str)) {
  with_release(line_json, dee => {
    ann = contributor(dee, "ann")
    id = scenes.draft(ann, setting("base", "brand", "#999"))
    expect scenes.revise(dee, id, 1, brand_and_standards("#999", standards_json)).int_at("revision")
      == 2
    scene(ann, id)
  })
}

test "a contributor mends the colors to meet a check that the designer added" {
  with_standards_added(links_json, (ann, id) => {
    reply = scenes.revise(ann, id, 2, `
      {
        "themes": {"base": {"colors": {"brand": "#555"}}},
        "checks": {"links": {"min": 4.50, "on": ["page"], "text": "brand", "kind": "contrast"}}
      }
      `)

    expect reply.status() == 200 and reply.int_at("revision") == 3
    expect ann.get("/drafts/{id}/report").json_at("passes") == "true"
    expect ann.get("/drafts/{id}").json_at("change.checks.links.min") == "4.50"
  })
}

test "a contributor can't drop, alter or add to the designer's checks, but can discard the draft" {
  with_standards_added(links_json, (ann, id) => {
    saved = ann.get("/drafts/{id}").body
    for standards in [
      `{}`,
      `{"checks": {"links": null}}`,
      links_json.replace("4.5", "2"),
      links_json.replace("links", "other"),
      merged_json(links_json, `{"checks": {"links": {"theme": "proof"}}}`),
      merged_json(links_json, `{"checks": {"links": {"theme": "unknown"}}}`),
      merged_json(links_json, `{"checks": {"body": null}}`),
      merged_json(links_json, `{"visions": {"same": [[1, 0, 0], [0, 1, 0], [0, 0, 1]]}}`),
    ] {
      reply = scenes.revise(ann, id, 2, brand_and_standards("#555", standards))
      expect reply.status() == 403 and reply.text_at("error") == "designer_only"
      expect ann.get("/drafts/{id}").body == saved
    }

    report = ann.get("/drafts/{id}/report")
    expect report.int_at("reviewed.revision") == 2 and report.int_at("failure_count") == 3
    expect ann.delete("/drafts/{id}").status() == 204
  })
}

test "an author who hasn't seen the designer's check is told that the draft has changed" {
  with_standards_added(links_json, (ann, id) => {
    reply = scenes.revise(ann, id, 1, setting("base", "brand", "#555"))
    expect reply.status() == 409 and reply.text_at("error") == "draft_changed"

    bo = contributor(log_in("dee"), "bo")
    expect scenes.revise(bo, id, each(1, 2), links_json).text_at("error") == "not_yours"
  })
}

test "a contributor has to keep the designer's null" {
  removal = each(`{"checks": {"body": null}}`, `{"visions": {"gray": null}}`)
  with_standards_added(removal, (ann, id) => {
    expect scenes.revise(ann, id, 2, setting("base", "brand", "#555")).status() == 403
    expect scenes.revise(ann, id, 2, brand_and_standards("#555", removal)).status() == 200
  })
}

test "checks and visions are compared by their values, even after a restart" {
  standards = `
    {
      "visions": {"a": [[0.30000000000000004, 0.7, 0], [0, 1, 0], [0, 1e-300, 1]], "b": null},
      "checks": {"body": null, "c": {"kind": "difference", "colors": ["ink", "page"], "min": 15}}
    }
    `

  respelled = `
    {
      "checks": {
        "c": {"theme": null, "on": [], "min": 1.5e1, "colors": ["ink", "page"], "kind": "difference"},
        "body": null
      },
      "visions": {"b": null, "a": [[0.30000000000000004, 70e-2, -0.0], [0, 1.0, 0], [0, 10E-301, 1]]}
    }
    `

  with_standards_added(standards, (ann, id) => {
    kill()
    start([])
    expect scenes.revise(ann, id, 2, ann.get("/drafts/{id}").json_at("change")).status() == 200
    expect scenes.revise(ann, id, 3, respelled).status() == 200
    expect scenes.revise(ann, id, 4, respelled.replace("0.30000000000000004", "0.3")).status()
      == 403
  })
}

test "an edit that races with the designer's never drops the designer's check" {
  with_release(line_json, dee => {
    ann = contributor(dee, "ann")
    id = scenes.draft(ann, `{}`)

    // Ann guesses the revision that the designer's edit will make.
    statuses = simulate(only: [], () => tasks.map_index(2, i => match i {
      0 => scenes.revise(dee, id, 1, links_json).status()
      else => scenes.revise(ann, id, 2, `{}`).status()
    }))

    expect statuses == [200, 403] or statuses == [200, 409]
    expect ann.get("/drafts/{id}").text_at("change.checks.links.text") == "brand"
  })
}
