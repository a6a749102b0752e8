import tasks
import server/scenarios { Reply, TestClient, anonymous }
import ./design { Change }
import ./samples { brand_json, merged_json, one_theme, pure_blues, setting, setting_all, told_by }
import ./scenes { contributor, draft }

with scenarios

// Passes the designer and a contributor to the scene.
fn with_brand_family(scene: fn(TestClient, TestClient)) {
  scenes.with_release(brand_json, dee => scene(dee, contributor(dee, "ann")))
}

// The total and then each move, of a repair that's found and finished.
fn moves(reply: Reply) -> List<Text> {
  summary = json.decode<Summary>(reply.body)
  expect reply.status() == 200 and summary.found and summary.search_finished
  [summary.total.text()]
    + summary.adjustments.map(it => "{it.theme}/{it.color} {it.to} {it.lightness}")
}

fn messages(reply: Reply) -> List<Text> {
  json.decode<Summary>(reply.body).adjustments.map(it => it.message)
}

fn expect_none_exists(reply: Reply) {
  expect reply.body.ends_with(`"found":false,"adjustments":[],"total":0.00,"search_finished":true}`)
}

fn refusal_of(reply: Reply) -> Text { "{reply.status()} {reply.text_at("error")}" }

fn post(
  caller: TestClient,
  id: Str,
  revision: Revision = 1,
  based_on: Size = 1,
  adjust: List<Text>? = none,
) -> Reply {
  caller.post("/drafts/{id}/repair", json.encode(RepairRequest { revision, based_on, adjust }))
}

fn expect_draft(reader: TestClient, id: Str, revision: Int, change_json: Str) {
  saved = reader.get("/drafts/{id}")
  expect saved.int_at("revision") == revision
  expect saved.text_at("title") == "A change" and saved.text_at("author") == "ann"
  expect json.decode<Change>(saved.json_at("change")) == json.decode<Change>(change_json)
}

test "one adjustment mends four failures, and is seen, saved and released in three steps" {
  with_brand_family((dee, ann) => {
    id = draft(ann, setting("base", "brand", "#2f81f7"))
    expect ann.get("/drafts/{id}/report").int_at("failure_count") == 4
    shown = ann.get("/drafts/{id}/repair")
    expect shown.body
      == "\{\"reviewed\":\{\"draft\":\"{id}\",\"revision\":1,\"based_on\":1},"
        + `"found":true,"adjustments":[{"theme":"base","color":"brand","from":"#2f81f7",`
        + `"to":"#0057c1","lightness":-13.72,`
        + `"message":"Darken brand in base by 13.72 points, from #2f81f7 to #0057c1."}],`
        + `"total":13.72,"search_finished":true}`
    expect_draft(ann, id, 1, setting("base", "brand", "#2f81f7"))

    saved = post(ann, id)
    expect saved.status() == 200
      and saved.body == shown.body.replace(`"revision":1`, `"revision":2`)
    expect_draft(ann, id, 2, setting("base", "brand", "#0057c1"))
    expect anonymous().get("/themes/base").text_at("brand") == "#1a4fa0"

    expect dee.post("/releases", saved.json_at("reviewed")).status() == 201
    expect anonymous().get("/themes/sepia").text_at("link") == "#0057c1"
    expect dee.get("/design").text_at("design.themes.base.colors.link") == "brand"
  })
}

test "two colors that pull against each other have to move together" {
  with_brand_family((_, ann) => {
    id = draft(ann, setting_all("base", `{"good": "#2da44e", "bad": "#e5534b"}`))
    expect moves(ann.get("/drafts/{id}/repair"))
      == ["18.14", "base/bad #dc4a43 -2.58", "base/good #00712c -15.56"]
    expect_none_exists(ann.get("/drafts/{id}/repair?adjust=base/good"))
    expect_none_exists(ann.get("/drafts/{id}/repair?adjust="))

    refused = post(ann, id, adjust: ["base/good"])
    expect refusal_of(refused) == "422 no_repair"
    expect refused.text_at("message").starts_with("No repair exists")
    expect post(ann, id, adjust: some([])).body == refused.body
    expect_draft(ann, id, 1, setting_all("base", `{"good": "#2da44e", "bad": "#e5534b"}`))
  })
}

test "colors that aren't tied together move as they would alone, and pages may be named too" {
  with_brand_family((_, ann) => {
    id = draft(
      ann,
      setting_all("base", `{"good": "#2da44e", "brand": "#2f81f7", "bad": "#e5534b"}`),
    )
    shown = ann.get("/drafts/{id}/repair")
    expect moves(shown) == [
      "31.86",
      "base/bad #dc4a43 -2.58",
      "base/brand #0057c1 -13.72",
      "base/good #00712c -15.56",
    ]

    path = "/drafts/{id}/repair?adjust=base/brand,base/good,base/bad"
    expect ann.get("{path},base/good").body == shown.body
    expect ann.get("{path},base/page,sepia/page").json_at("found") == "true"
  })
}

test "places that are named move in place of those that the draft sets" {
  with_brand_family((dee, ann) => {
    id = draft(ann, setting("sepia", "page", "#d8ccb0"))
    expect moves(ann.get("/drafts/{id}/repair")) == ["3.78", "sepia/page #e5d8bc 3.78"]
    expect moves(ann.get("/drafts/{id}/repair?adjust=base/good,base/brand,base/bad"))
      == ["3.32", "base/bad #c52727 -0.26", "base/brand #104696 -3.06"]

    expect post(dee, id, adjust: ["base/good", "base/brand", "base/bad"]).status() == 200
    moved = setting_all("base", `{"bad": "#c52727", "brand": "#104696"}`)
    expect_draft(ann, id, 2, merged_json(setting("sepia", "page", "#d8ccb0"), moved))
  })
}

test "a formula is never replaced, but follows the color that it blends" {
  with_brand_family((_, ann) => {
    id = draft(ann, setting("base", "link", "mix(brand, page, 30%)"))
    expect_none_exists(ann.get("/drafts/{id}/repair"))
    expect moves(ann.get("/drafts/{id}/repair?adjust=base/brand"))
      == ["21.37", "base/brand #001945 -21.37"]
    for name in ["base/link", "sepia/brand", "base/nope", "brand"] {
      reply = ann.get("/drafts/{id}/repair?adjust=base/brand,{name}")
      expect refusal_of(reply) == "422 not_adjustable"
      expect reply.text_at("message").starts_with("\"{name}\" can't be adjusted, because ")
      expect post(ann, id, adjust: ["base/brand", name]).body == reply.body
    }
  })
}

test "a translucent color keeps its opacity" {
  with_brand_family((_, ann) => {
    id = draft(ann, setting("base", "tint", "#1a4fa060"))
    expect moves(ann.get("/drafts/{id}/repair")) == ["18.13", "base/tint #4f86dc60 18.13"]
  })
}

test "a draft that passes has a repair with no adjustments" {
  with_brand_family((_, ann) => {
    id = draft(ann, setting("base", "brand", "#123c80"))
    expect moves(ann.get("/drafts/{id}/repair")) == ["0.00"]
    expect moves(ann.get("/drafts/{id}/repair?adjust=")) == ["0.00"]
    saved = post(ann, id)
    expect moves(saved) == ["0.00"] and saved.int_at("reviewed.revision") == 1
    expect_draft(ann, id, 1, setting("base", "brand", "#123c80"))
  })
}

test "a partial repair is never offered" {
  with_brand_family((_, ann) => {
    id = draft(ann, setting_all("base", `{"brand": "#2f81f7", "good": null}`))
    expect_none_exists(ann.get("/drafts/{id}/repair"))
  })
}

test "a flaw is refused before a bad place" {
  with_brand_family((dee, ann) => {
    id = draft(ann, setting("base", "brand", "good"))
    follows = `{"themes": {"base": {"colors": {"good": "link"}}}}`
    expect scenes.release(dee, draft(dee, follows), 1).status() == 201
    shown = ann.get("/drafts/{id}/repair?adjust=brand")
    expect refusal_of(shown) == "422 circular_reference"
    expect shown.body == ann.get("/drafts/{id}/report").body
    expect refusal_of(post(ann, id, adjust: ["brand"])) == "409 family_changed"
    expect post(ann, id, based_on: 2, adjust: ["brand"]).body == shown.body
  })
}

test "only the author or the designer saves a repair, of what they saw, and its checks stay" {
  with_brand_family((dee, ann) => {
    stricter =
      `{"checks": {"links": {"kind": "contrast", "text": "link", "on": ["page"], "min": 7}}}`
    id = draft(ann, setting("base", "brand", "#2f81f7"))
    revised = merged_json(stricter, setting("base", "brand", "#2f81f7"))
    expect scenes.revise(dee, id, 1, revised).status() == 200

    bob = contributor(dee, "bob")
    expect bob.get("/drafts/{id}/repair").text_at("adjustments.0.to") == "#004aa7"
    expect refusal_of(post(bob, id, 2)) == "403 not_yours"
    expect refusal_of(post(bob, id, 1, 0, ["brand"])) == "403 not_yours"
    expect refusal_of(post(ann, id, 1)) == "409 draft_changed"
    expect refusal_of(post(ann, id, 1, 0, ["brand"])) == "409 draft_changed"
    expect refusal_of(post(ann, id, 2, 0)) == "409 family_changed"
    expect anonymous().get("/drafts/{id}/repair").status() == 401
    expect post(anonymous(), id, 2).status() == 401
    expect ann.get("/drafts/nope/repair").status() == 404 and post(ann, "nope").status() == 404
    expect_draft(ann, id, 2, revised)

    expect post(ann, id, 2).status() == 200
    expect_draft(ann, id, 3, merged_json(stricter, setting("base", "brand", "#004aa7")))
  })
}

test "of a repair and an edit that race, one is refused, and the other is saved whole" {
  with_brand_family((dee, ann) => {
    id = draft(ann, setting("base", "brand", "#2f81f7"))
    edited = setting("sepia", "page", "#d8ccb0")
    statuses = simulate(only: [], () => tasks.map_index(2, i => match i {
      0 => scenes.revise(dee, id, 1, edited).status()
      else => post(ann, id).status()
    }))

    expect statuses.sorted() == [200, 409]
    repaired = setting("base", "brand", "#0057c1")
    expect_draft(ann, id, 2, if statuses[0] == 200 { edited } else { repaired })
  })
}

test "whatever fails, a repair that's retried under its key is saved once" {
  with_brand_family((_, ann) => {
    id = draft(ann, setting_all("base", `{"good": "#2da44e", "bad": "#e5534b"}`))
    keyed = ann.with_header("idempotency-key", "repair-{id}")
    reply = simulate(() => post(keyed, id))
    if reply.end is :status(200) { expect ann.get("/drafts/{id}").int_at("revision") == 2 }

    expect post(keyed, id).int_at("reviewed.revision") == 2
    expect_draft(ann, id, 2, setting_all("base", `{"good": "#00712c", "bad": "#dc4a43"}`))
  })
}

test "a light page is turned dark if it's the only place that may move" {
  scenes.with_server(() => {
    dee = scenes.log_in("dee")
    id = draft(dee, one_theme(`{"ink": "#777", "page": "#fff"}`, "4.5"))
    expect messages(dee.get("/drafts/{id}/repair"))
      == ["Darken ink in base by 0.34 points, from #777777 to #767676."]
    expect messages(dee.get("/drafts/{id}/repair?adjust=base/page"))
      == ["Darken page in base by 87.79 points, from #ffffff to #060606."]
  })
}

test "a pure blue stays vivid in a repair" {
  (family, message) = each(pure_blues())
  scenes.with_server(() => {
    dee = scenes.log_in("dee")
    id = draft(dee, family)
    expect messages(post(dee, id, based_on: 0, adjust: ["base/ink"])) == [message]
    expect dee.get("/drafts/{id}").text_at("change.themes.base.colors.ink") == told_by(message).to
  })
}

test "a pure blue on black is lightened, though the page may move too" {
  scenes.with_server(() => {
    dee = scenes.log_in("dee")
    id = draft(dee, one_theme(`{"ink": "#0000ff", "page": "#000"}`, "2.5"))
    expect messages(dee.get("/drafts/{id}/repair"))
      == ["Lighten ink in base by 0.43 points, from #0000ff to #000dff."]
  })
}
