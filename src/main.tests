// These tests run the whole server through races, faults and generated requests.
import json
import tasks
import server/access_test { Customer }
import server/request_search
import server/scenarios { Reply, TestClient, anonymous }
import ./histories
import ./samples { setting }
import ./scenes { contributor, draft, log_in, with_family, with_first_release, with_server }

with scenarios

test "a new server has no themes" {
  with_server(() => {
    expect anonymous().get("/releases/1/themes/light").status() == 404
    expect anonymous().get("/themes").body == `{"release":0,"themes":[]}`
  })
}

test "of two drafts that fail together and are released at once, one is refused" {
  with_family(dee => {
    ids = [
      draft(dee, setting("sepia", "page", "#d8c9a5")),
      draft(dee, setting("base", "accent", "#205cb4")),
    ]

    statuses =
      simulate(only: [], () => tasks.map_index(2, i => scenes.release(dee, ids[i], 1).status()))
    expect statuses.sorted() == [201, 409]
    expect anonymous().get("/themes").int_at("release") == 2
  })
}

test "an edit that races with its draft's release is never released unseen" {
  with_family(dee => {
    ann = contributor(dee, "ann")
    id = draft(ann, setting("base", "ink", "#111"))
    statuses = simulate(only: [], () => tasks.map_index(2, i => match i {
      0 => scenes.release(dee, id, 1).status()
      else => scenes.revise(ann, id, 1, setting("base", "ink", "#100")).status()
    }))

    ink = anonymous().get("/themes/base").text_at("ink")
    expect (statuses == [201, 404] and ink == "#111111")
      or (statuses == [409, 200] and ink == "#222222")
  })
}

fn release_once(designer: TestClient, id: Str) -> Reply {
  scenes.release(designer.with_header("idempotency-key", "release-{id}"), id, 1)
}

test "whatever fails, a release is whole or absent, and is kept once it's acknowledged" {
  with_family(dee => {
    id = draft(dee, setting("base", "accent", "#123456"))
    reply = simulate(() => release_once(dee, id))

    is_released = anonymous().get("/themes").int_at("release") == 2
    if reply.end is :status(201) { expect is_released }
    for theme in ["base", "sepia", "print", "poster"] {
      link = anonymous().get("/themes/{theme}").text_at("link")
      expect link == if is_released { "#123456" } else { "#1a4fa0" }
    }

    expect release_once(dee, id).int_at("release") == 2
    expect dee.get("/releases").int_at("releases.size") == 2
  })
}

test "a restore that races with a new check, or with another restore, never undoes it" {
  stricter = `
    {"themes": {"base": {"colors": {"accent": "#123456"}}},
      "checks": {"links": {"kind": "contrast", "text": "link", "on": ["page"], "min": 7}}}
    `

  with_family(dee => {
    id = draft(dee, stricter)
    statuses = simulate(only: [], () => tasks.map_index(3, i => match i {
      0 => scenes.release(dee, id, 1).status()
      else => scenes.restore(dee, 1, based_on: 1).status()
    }))

    expect statuses.sorted() == [201, 409, 409]
    expect anonymous().get("/themes").int_at("release") == 2
    link = anonymous().get("/themes/sepia").text_at("link")
    limit = json.parse(dee.get("/design").json_at("design.checks.links")).at("min").float()
    expect (link, limit) == if statuses[0] == 201 { ("#123456", 7.0) } else { ("#1a4fa0", 4.5) }
  })
}

test "whatever fails, a restore is whole or absent, and a retry makes it just once" {
  with_family(dee => {
    expect release_once(dee, draft(dee, setting("base", "accent", "#123456"))).status() == 201
    keyed = dee.with_header("idempotency-key", "back-to-1")
    reply = simulate(() => scenes.restore(keyed, 1, based_on: 2))

    is_restored = anonymous().get("/themes").int_at("release") == 3
    if reply.end is :status(201) { expect is_restored }
    for theme in ["base", "sepia", "print", "poster"] {
      link = anonymous().get("/themes/{theme}").text_at("link")
      expect link == if is_restored { "#1a4fa0" } else { "#123456" }
    }

    expect scenes.restore(keyed, 1, based_on: 2).int_at("release") == 3
    expect dee.get("/releases").int_at("releases.size") == 3
  })
}

test "whatever is drafted, released and restored, apps get what the model says" (seed: u64) {
  set_time_limit(120s)
  histories.expect_model_history(seed)
}

// Everyone works on the same family, so what's kept apart is the designer from the contributors.
fn set_up_customer(name: Str) -> Customer {
  dee = log_in("dee")
  (author, spare) = (contributor(dee, name), log_in(name))
  id = draft(author, setting("base", "ink", "#111"))
  _ = scenes.revise(author, id, 1, setting("base", "accent", "#2a6fd6"))
  _ = author.get("/drafts/{id}/themes/base")
  failing = draft(author, setting("base", "accent", "#2a6fd6"))
  _ = author.post("/drafts/{failing}/repair", `{"revision": 1, "based_on": 1}`)
  Customer {
    people: [author],
    staff: [dee],
    staff_only: ["/people/*", "POST /releases", "POST /releases/:number/restore"],
    leavers: [(spare, spare.new_request("POST", "/logout", ""))],
  }
}

test "each route admits only those it's for" {
  set_time_limit(5m)
  access_test.run(with_first_release, set_up_customer, [:shared("/*")])
}

test "no sequence of requests breaks a rule" (seed: request_search.Seed) {
  set_time_limit(120s)
  request_search.run(with_first_release, seed, set_up_customer)
}
