import server/scenarios { TestClient, anonymous, kill, start }
import ./samples { body_check, brand_json, one_theme, setting }
import ./scenes { contributor, draft, with_family, with_release }

with scenarios

fn link_in(path: Str) -> Text { anonymous().get(path).text_at("link") }

test "apps get a base change in every theme once it's released, and can stay on an older release" {
  with_family(dee => {
    id = draft(contributor(dee, "ann"), setting("base", "accent", "#123456"))
    expect link_in("/themes/sepia") == "#1a4fa0"
    expect scenes.release(dee, id, 1).int_at("release") == 2

    expect anonymous().get("/themes").body
      == `{"release":2,"themes":["base","poster","print","sepia"]}`
    expect anonymous().get("/themes/sepia").body
      == `{"accent":"#123456","bad":"#c62828","good":"#0b6bcb","ink":"#222222","link":"#123456","page":"#e8d9b5"}`
    expect link_in("/releases/1/themes/sepia") == "#1a4fa0"
    expect dee.get("/drafts/{id}").status() == 404
    expect dee.get("/releases").text_at("releases.0.author") == "ann"
    expect dee.get("/design").text_at("design.themes.base.colors.accent") == "#123456"
    expect dee.get("/releases/1").text_at("design.themes.base.colors.accent") == "#1a4fa0"
  })
}

test "an app's copy of a theme is current until that theme's colors change" {
  with_family(dee => {
    first = anonymous().with_header("origin", "https://app.example").get("/themes/print")
    expect first.header("access-control-allow-origin") == "*"
    app = anonymous().with_header("if-none-match", first.header("etag"))
    expect scenes.release(dee, draft(dee, setting("sepia", "ink", "#000")), 1).status() == 201
    expect app.get("/themes/print").status() == 304
    expect scenes.release(dee, draft(dee, setting("base", "ink", "#000")), 2).status() == 201
    expect app.get("/themes/print").status() == 200
  })
}

test "a change that fails a check anywhere releases nothing" {
  with_family(dee => {
    for change in [
      setting("base", "accent", "#2a6fd6"),
      `{"checks": {"links": {"kind": "contrast", "text": "link", "on": ["page"], "min": 7}}}`,
      `{"visions": {"gray": [[0.2, 0.7, 0.1], [0.2, 0.7, 0.1], [0.2, 0.7, 0.1]]}}`,
      `{"themes": {"empty": {}}}`,
    ] {
      reply = scenes.release(dee, draft(dee, change), 1)
      expect reply.status() == 422 and reply.text_at("error") == "checks_failed"
    }

    expect anonymous().get("/themes").int_at("release") == 1
  })
}

test "drafts that are each sound are refused if they fail or loop together" {
  with_family(dee => {
    darker_page = draft(dee, setting("sepia", "page", "#d8c9a5"))
    lighter_link = draft(dee, setting("base", "accent", "#205cb4"))
    a_to_b = draft(dee, setting("base", "accent", "fade(good, 100%)"))
    b_to_a = draft(dee, setting("print", "good", "link"))
    expect scenes.release(dee, lighter_link, 1).status() == 201
    expect scenes.release(dee, darker_page, 2).text_at("error") == "checks_failed"
    expect scenes.release(dee, b_to_a, 2).status() == 201
    expect scenes.release(dee, a_to_b, 3).json_at("loop")
      == `["print/accent","print/good","print/link","print/accent"]`
  })
}

test "only the designer releases, and only what they reviewed" {
  with_family(dee => {
    ann = contributor(dee, "ann")
    id = draft(ann, setting("base", "ink", "#111"))
    expect scenes.release(ann, id, 1).status() == 403

    expect scenes.revise(ann, id, 1, setting("base", "ink", "#100")).status() == 200
    expect scenes.release(dee, id, 1).text_at("error") == "draft_changed"
    expect scenes.release(dee, draft(dee, `{}`), 1).status() == 201
    expect scenes.release(dee, id, 1, revision: 2).text_at("error") == "family_changed"
    expect scenes.release(dee, id, 2, revision: 2).status() == 201
  })
}

test "a removed theme is still in the releases that had it" {
  with_family(dee => {
    expect scenes.release(dee, draft(dee, `{"themes": {"sepia": null}}`), 1).status() == 201
    expect anonymous().get("/themes/sepia").status() == 404
    expect link_in("/releases/1/themes/sepia") == "#1a4fa0"
    expect dee.post("/drafts", scenes.draft_body(`{"themes": {"print": null}}`)).text_at("message")
      == "poster inherits from print, which doesn't exist."
  })
}

test "releases are listed a page at a time, with the latest first" {
  with_family(dee => {
    for based_on in 1..=2 {
      expect scenes.release(dee, draft(dee, `{}`), based_on).status() == 201
    }

    first = dee.get("/releases?limit=2")
    expect json.decode<Releases>(first.body).releases.map(it => it.release) == [3, 2]
    last = dee.get("/releases?limit=2&from={first.text_at("next")}")
    expect json.decode<Releases>(last.body).releases.map(it => it.release) == [1]
    expect not last.body.contains("next")
    expect [0, 200, 201].map(limit => dee.get("/releases?limit={limit}").status())
      == [400, 200, 400]
  })
}

test "an old draft undoes a check that was tightened since, and its report doesn't say so" {
  with_release(one_theme(`{"ink": "#222", "page": "#fff"}`, "3"), dee => {
    older = draft(dee, body_check("4.5"))
    expect scenes.release(dee, draft(dee, body_check("7")), 1).status() == 201

    report = dee.get("/drafts/{older}/report")
    expect report.json_at("passes") == "true" and report.json_at("lifted_checks") == "[]"
    expect scenes.release(dee, older, 2).status() == 201
    expect dee.get("/design").json_at("design.checks.body.min") == "4.50"
  })
}

// Starts with the brand family as release 1, and this change of the designer's as release 2.
fn with_second_release(change_json: Str, scene: fn(TestClient)) {
  with_release(brand_json, dee => {
    expect scenes.release(dee, draft(dee, change_json), 1).status() == 201
    scene(dee)
  })
}

fn expect_tables_of_first_release() {
  expect anonymous().get("/themes").json_at("themes") == `["base","sepia"]`
  for theme in ["base", "sepia"] {
    expect anonymous().get("/themes/{theme}").body
      == anonymous().get("/releases/1/themes/{theme}").body
  }
}

test "a restore makes the next release, with an earlier one's colors" {
  with_release(brand_json, dee => {
    id = draft(contributor(dee, "ann"), setting("base", "brand", "#123c80"))
    expect scenes.release(dee, id, 1).status() == 201

    reply = scenes.restore(dee, 1, based_on: 2)
    expect reply.status() == 201 and reply.int_at("release") == 3
    expect reply.text_at("title") == "Back to release 1" and reply.text_at("author") == "dee"
    for _ in 0..2 {
      expect link_in("/themes/sepia") == "#1a4fa0"
      expect anonymous().get("/themes/sepia").text_at("tint") == "#1a4fa026"
      expect link_in("/releases/2/themes/sepia") == "#123c80"
      expect dee.get("/releases").int_at("releases.size") == 3
      expect dee.get("/releases").json_at("releases.0") == reply.body
      kill()
      start([])
    }

    expect scenes.restore(dee, 2, based_on: 3).int_at("release") == 4
    expect link_in("/themes/sepia") == "#123c80"

    // Neither its title nor its author comes from the release that's restored.
    expect dee.get("/releases").text_at("releases.0.author") == "dee"
    expect scenes.restore(dee, 3, based_on: 4).text_at("title") == "Back to release 3"
    expect_tables_of_first_release()
  })
}

test "a restore drops the themes and colors that were added, and brings back the removed ones" {
  change = `
    {"themes": {
      "base": {"colors": {"link": "#003366", "badge": "#ffcc00"}},
      "print": {"parent": "base"}, "sepia": null}}
    `

  with_second_release(change, dee => {
    expect scenes.restore(dee, 1, based_on: 2).status() == 201
    expect_tables_of_first_release()
    expect anonymous().get("/themes/print").status() == 404
    expect not anonymous().get("/themes/base").contains("badge")
    expect dee.get("/design").text_at("design.themes.base.colors.link") == "brand"
  })
}

test "a restore brings back a theme's parent, and what it inherited" {
  change = `
    {"themes": {
      "print": {"parent": "base", "colors": {"brand": "#000"}},
      "sepia": {"parent": "print", "colors": {"good": "#0a60b8"}}}}
    `

  with_second_release(change, dee => {
    expect scenes.restore(dee, 1, based_on: 2).status() == 201
    expect dee.get("/design").json_at("design.themes.sepia")
      == `{"parent":"base","colors":{"page":"#f4ecd8"}}`
    expect link_in("/themes/sepia") == "#1a4fa0"
    expect anonymous().get("/themes/sepia").text_at("good") == "#0b6bcb"
  })
}

test "a restore keeps the latest checks and visions" {
  change = `
    {"themes": {"base": {"colors": {"brand": "#123c80"}}},
      "checks": {"links": {"kind": "contrast", "text": "link", "on": ["page"], "min": 5}, "bad": null},
      "visions": {
        "tritanopia": [[1.256, -0.077, -0.179], [-0.078, 0.931, 0.148], [0.005, 0.691, 0.304]]}}
    `

  with_second_release(change, dee => {
    expect scenes.restore(dee, 1, based_on: 2).status() == 201
    expect anonymous().get("/themes/base").text_at("brand") == "#1a4fa0"

    design = json.decode<Design>(dee.get("/design").json_at("design"))
    expect design.checks["links"].min() == 5 and not design.checks.has("bad")
    expect design.visions.keys() == ["deuteranopia", "tritanopia"]
    for part in ["design.checks", "design.visions"] {
      expect dee.get("/design").json_at(part) == dee.get("/releases/2").json_at(part)
    }
  })
}

test "an open draft applies to a restored release" {
  with_second_release(setting("base", "link", "#003366"), dee => {
    ann = contributor(dee, "ann")
    id = draft(ann, setting("base", "brand", "#104696"))
    saved = ann.get("/drafts/{id}").body
    expect ann.get("/drafts/{id}/themes/sepia").text_at("link") == "#003366"

    expect scenes.restore(dee, 1, based_on: 2).status() == 201
    expect ann.get("/drafts/{id}").int_at("revision") == 1 and ann.get("/drafts/{id}").body == saved
    expect ann.get("/drafts/{id}/themes/sepia").text_at("link") == "#104696"

    stale = scenes.release(dee, id, 2)
    expect stale.status() == 409 and stale.text_at("error") == "family_changed"
    expect scenes.release(dee, id, 3).int_at("release") == 4
  })
}

test "only the designer restores, and only a real release on top of the latest" {
  with_second_release(setting("base", "brand", "#123c80"), dee => {
    ann = contributor(dee, "ann")
    for number in [1, 9] {
      expect scenes.restore(anonymous(), number, based_on: 2).status() == 401
      expect scenes.restore(ann, number, based_on: 2).status() == 403
      expect dee.post("/releases/{number}/restore", `{}`).status() == 400
    }

    for based_on in [0, 1, 3] {
      stale = scenes.restore(dee, 1, based_on)
      expect stale.status() == 409 and stale.text_at("error") == "family_changed"
    }

    for number in [-1, 0, 3, 9] {
      for based_on in [1, 2] { expect scenes.restore(dee, number, based_on).status() == 404 }
    }

    expect anonymous().get("/themes").int_at("release") == 2
  })
}

test "the latest release can be restored, and a retry under its key makes no other" {
  with_release(brand_json, dee => {
    keyed = dee.with_header("idempotency-key", "back-to-1")
    first = scenes.restore(keyed, 1, based_on: 1)
    expect first.status() == 201 and first.int_at("release") == 2
    expect dee.get("/design").json_at("design") == dee.get("/releases/1").json_at("design")
    expect_tables_of_first_release()

    again = scenes.restore(keyed, 1, based_on: 1)
    expect again.status() == 201 and again.body == first.body
    unkeyed = scenes.restore(dee, 1, based_on: 1)
    expect unkeyed.status() == 409 and unkeyed.text_at("error") == "family_changed"
    expect dee.get("/releases").int_at("releases.size") == 2
  })
}

test "a restore is refused if the old colors fail a later check or vision" {
  higher_limit = `
    {"themes": {"base": {"colors": {"brand": "#123c80"}}},
      "checks": {"links": {"kind": "contrast", "text": "link", "on": ["page"], "min": 7}}}
    `

  new_color = `
    {"themes": {"base": {"colors": {"badge": "#000"}}},
      "checks": {"badge": {"kind": "contrast", "text": "badge", "on": ["page"], "min": 3}}}
    `

  new_vision = `
    {"themes": {"base": {"colors": {"bad": "#300"}}},
      "visions": {"gray": [[0.2, 0.7, 0.1], [0.2, 0.7, 0.1], [0.2, 0.7, 0.1]]}}
    `

  (check, change) = each(("links", higher_limit), ("badge", new_color), ("signals", new_vision))
  with_second_release(change, dee => {
    reply = scenes.restore(dee, 1, based_on: 2)
    expect reply.status() == 422 and reply.text_at("error") == "checks_failed"
    expect reply.text_at("report.failures.0.check") == check and not reply.contains("reviewed")
    expect scenes.restore(dee, 1, based_on: 1).status() == 409
    expect anonymous().get("/themes").int_at("release") == 2

    without_check = json.object().object("checks", json.object().put(check, json.Tree.null))
    expect scenes.release(dee, draft(dee, without_check.finish()), 2).status() == 201
    expect scenes.restore(dee, 1, based_on: 3).status() == 201
  })
}

test "a restore is refused if it would remove the theme that a check is for" {
  change = `
    {"themes": {"print": {"parent": "base"}}, "checks": {
      "strong": {"kind": "contrast", "text": "link", "on": ["page"], "min": 7, "theme": "print"}}}
    `

  with_second_release(change, dee => {
    reply = scenes.restore(dee, 1, based_on: 2)
    expect reply.status() == 422 and reply.text_at("error") == "unknown_reference"
    expect reply.text_at("message")
      == "The check strong is for the theme print, which doesn't exist."
    expect anonymous().get("/themes").int_at("release") == 2
  })
}

test "a restored parent may lift a check from a theme" {
  change = `{"themes": {"print": {"parent": "base"}}}`
  stricter = `
    {"themes": {"sepia": {"parent": "print", "colors": {"brand": "#000"}}}, "checks": {
      "strong": {"kind": "contrast", "text": "link", "on": ["page"], "min": 7, "theme": "print"}}}
    `

  with_second_release(change, dee => {
    expect scenes.release(dee, draft(dee, stricter), 2).status() == 201
    expect scenes.restore(dee, 2, based_on: 3).status() == 201
    expect link_in("/themes/sepia") == "#1a4fa0"
  })
}
