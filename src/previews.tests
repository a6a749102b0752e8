import server/scenarios { anonymous }
import ./samples { setting }
import ./scenes { contributor, draft, with_family }

with scenarios

test "a draft is previewed and reported on, and its report says how to release it" {
  with_family(dee => {
    ann = contributor(dee, "ann")
    id = draft(ann, `{"themes": {"print": {"colors": {"accent": "#00f"}}, "sepia": null}}`)
    expect ann.get("/drafts/{id}/themes/poster").text_at("link") == "#0000ff"
    expect ann.get("/drafts/{id}/themes/sepia").status() == 404
    expect anonymous().get("/drafts/{id}/themes/poster").status() == 401

    report = ann.get("/drafts/{id}/report")
    expect report.json_at("passes") == "true" and report.json_at("failures") == "[]"
    expect report.json_at("changed_themes") == `["print","poster"]`
    expect report.json_at("removed_themes") == `["sepia"]`
    expect dee.post("/releases", report.json_at("reviewed")).status() == 201
  })
}

test "a refused release has the same report as its draft" {
  with_family(dee => {
    id = draft(dee, setting("base", "accent", "#2a6fd6"))
    report = dee.get("/drafts/{id}/report")
    expect report.json_at("passes") == "false" and report.text_at("failures.0.theme") == "sepia"
    expect report.json_at("failures.0.measurements.0")
      == `{"vision":"typical","measured":3.45,"passes":false,"seen_as":["#2a6fd6","#e8d9b5"]}`
    expect scenes.release(dee, id, 1).json_at("report") == report.body
  })
}

test "a draft that a later release has broken says how" {
  with_family(dee => {
    id = draft(dee, setting("base", "ink", "sepia/page"))
    expect scenes.release(dee, draft(dee, `{"themes": {"sepia": null}}`), 1).status() == 201
    for path in ["report", "themes/base"] {
      reply = dee.get("/drafts/{id}/{path}")
      expect reply.status() == 422 and reply.text_at("error") == "unknown_reference"
    }
  })
}
