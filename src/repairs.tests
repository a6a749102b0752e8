import server/scenarios { Reply, TestClient, anonymous }
import ./samples { brand_json }
import ./scenes { contributor, draft, setting }

with scenarios

// Passes the designer and a contributor to the scene.
fn with_brand(scene: fn(TestClient, TestClient)) {
  scenes.with_release(brand_json, dee => scene(dee, contributor(dee, "ann")))
}

fn in_base(colors_json: Str) -> Text { `{"themes": {"base": {"colors": ` + colors_json + "}}}" }

// The total and then each move, of a repair that's found and finished.
fn moves(reply: Reply) -> List<Text> {
  summary = json.decode<Summary>(reply.body)
  expect reply.status() == 200 and summary.found and summary.search_finished
  [summary.total.text()]
    + summary.adjustments.map(it => "{it.theme}/{it.color} {it.to} {it.lightness}")
}

fn expect_none_exists(reply: Reply) {
  expect reply.body.ends_with(`"found":false,"adjustments":[],"total":0.00,"search_finished":true}`)
}

fn refusal_of(reply: Reply) -> Text { "{reply.status()} {reply.text_at("error")}" }

test "one adjustment mends four failures, and seeing it saves nothing" {
  with_brand((_, ann) => {
    id = draft(ann, setting("base", "brand", "#2f81f7"))
    expect ann.get("/drafts/{id}/report").int_at("failure_count") == 4
    shown = ann.get("/drafts/{id}/repair")
    expect shown.body
      == "\{\"reviewed\":\{\"draft\":\"{id}\",\"revision\":1,\"based_on\":1},"
        + `"found":true,"adjustments":[{"theme":"base","color":"brand","from":"#2f81f7",`
        + `"to":"#0057c1","lightness":-13.72,`
        + `"message":"Darken brand in base by 13.72 points, from #2f81f7 to #0057c1."}],`
        + `"total":13.72,"search_finished":true}`
    expect ann.get("/drafts/{id}").int_at("revision") == 1
  })
}

test "two colors that pull against each other have to move together" {
  with_brand((_, ann) => {
    id = draft(ann, in_base(`{"good": "#2da44e", "bad": "#e5534b"}`))
    expect moves(ann.get("/drafts/{id}/repair"))
      == ["18.14", "base/bad #dc4a43 -2.58", "base/good #00712c -15.56"]
    expect_none_exists(ann.get("/drafts/{id}/repair?adjust=base/good"))
    expect_none_exists(ann.get("/drafts/{id}/repair?adjust="))
  })
}

test "colors that aren't tied together move as they would alone, and pages may be named too" {
  with_brand((_, ann) => {
    id = draft(ann, in_base(`{"good": "#2da44e", "brand": "#2f81f7", "bad": "#e5534b"}`))
    shown = ann.get("/drafts/{id}/repair")
    expect moves(shown) == [
      "31.86",
      "base/bad #dc4a43 -2.58",
      "base/brand #0057c1 -13.72",
      "base/good #00712c -15.56",
    ]

    path = "/drafts/{id}/repair?adjust=base/brand,base/good,base/bad"
    expect ann.get("{path},base/good").body == shown.body
    expect ann.get("{path},base/page,sepia/page").json_at("found") == "true"
  })
}

test "places that are named move in place of those that the draft sets" {
  with_brand((_, ann) => {
    id = draft(ann, setting("sepia", "page", "#d8ccb0"))
    expect moves(ann.get("/drafts/{id}/repair")) == ["3.78", "sepia/page #e5d8bc 3.78"]
    expect moves(ann.get("/drafts/{id}/repair?adjust=base/good,base/brand,base/bad"))
      == ["3.32", "base/bad #c52727 -0.26", "base/brand #104696 -3.06"]
  })
}

test "a formula is never replaced, but follows the color that it blends" {
  with_brand((_, ann) => {
    id = draft(ann, setting("base", "link", "mix(brand, page, 30%)"))
    expect_none_exists(ann.get("/drafts/{id}/repair"))
    expect moves(ann.get("/drafts/{id}/repair?adjust=base/brand"))
      == ["21.37", "base/brand #001945 -21.37"]
    for name in ["base/link", "sepia/brand", "base/nope", "brand"] {
      reply = ann.get("/drafts/{id}/repair?adjust=base/brand,{name}")
      expect refusal_of(reply) == "422 not_adjustable"
      expect reply.text_at("message").starts_with("\"{name}\" can't be adjusted, because ")
    }
  })
}

test "a translucent color keeps its opacity" {
  with_brand((_, ann) => {
    id = draft(ann, setting("base", "tint", "#1a4fa060"))
    expect moves(ann.get("/drafts/{id}/repair")) == ["18.13", "base/tint #4f86dc60 18.13"]
  })
}

test "a draft that passes has a repair with no adjustments" {
  with_brand((_, ann) => {
    id = draft(ann, setting("base", "brand", "#123c80"))
    expect moves(ann.get("/drafts/{id}/repair")) == ["0.00"]
    expect moves(ann.get("/drafts/{id}/repair?adjust=")) == ["0.00"]
  })
}

test "a partial repair is never offered" {
  with_brand((_, ann) => {
    id = draft(ann, in_base(`{"brand": "#2f81f7", "good": null}`))
    expect_none_exists(ann.get("/drafts/{id}/repair"))
  })
}

test "a flaw is refused before a bad place" {
  with_brand((dee, ann) => {
    id = draft(ann, setting("base", "brand", "good"))
    follows = `{"themes": {"base": {"colors": {"good": "link"}}}}`
    expect scenes.release(dee, draft(dee, follows), 1).status() == 201
    shown = ann.get("/drafts/{id}/repair?adjust=brand")
    expect refusal_of(shown) == "422 circular_reference"
    expect shown.body == ann.get("/drafts/{id}/report").body
    expect ann.get("/drafts/nope/repair").status() == 404
    expect anonymous().get("/drafts/{id}/repair").status() == 401
  })
}
