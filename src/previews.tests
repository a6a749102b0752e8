import server/scenarios { anonymous }
import ./samples { merged_json, setting }
import ./scenes { contributor, draft, with_family }

with scenarios

test "a draft is previewed and reported on, and its report says how to release it" {
  with_family(dee => {
    ann = contributor(dee, "ann")
    id = draft(ann, `{"themes": {"print": {"colors": {"accent": "#00f"}}, "sepia": null}}`)
    expect ann.get("/drafts/{id}/themes/poster").text_at("link") == "#0000ff"
    expect ann.get("/drafts/{id}/themes/sepia").status() == 404
    expect anonymous().get("/drafts/{id}/themes/poster").status() == 401

    report = ann.get("/drafts/{id}/report")
    expect report.json_at("passes") == "true" and report.json_at("failures") == "[]"
    expect report.json_at("changed_themes") == `["print","poster"]`
    expect report.json_at("removed_themes") == `["sepia"]`
    expect dee.post("/releases", report.json_at("reviewed")).status() == 201
  })
}

test "a refused release has the same report as its draft" {
  with_family(dee => {
    id = draft(dee, setting("base", "accent", "#2a6fd6"))
    report = dee.get("/drafts/{id}/report")
    expect report.json_at("passes") == "false" and report.text_at("failures.0.theme") == "sepia"
    expect report.json_at("failures.0.measurements.0")
      == `{"vision":"typical","measured":3.45,"passes":false,"seen_as":["#2a6fd6","#e8d9b5"]}`
    expect scenes.release(dee, id, 1).json_at("report") == report.body
  })
}

test "a report that's narrowed to one theme or check keeps its verdict" {
  with_family(dee => {
    id = draft(dee, setting("base", "page", "#222"))
    for (query, described) in [
      ("", 5),
      ("check=strong", 2),
      ("theme=print&check=links", 1),
      ("theme=sepia", 0),
    ] {
      report = dee.get("/drafts/{id}/report?{query}")
      expect report.int_at("failures.size") == described
      expect report.int_at("failure_count") == 5 and report.json_at("passes") == "false"
    }
  })
}

test "a draft that a later release has broken says how" {
  with_family(dee => {
    id = draft(dee, setting("base", "ink", "sepia/page"))
    expect scenes.release(dee, draft(dee, `{"themes": {"sepia": null}}`), 1).status() == 201
    for path in ["report", "themes/base"] {
      reply = dee.get("/drafts/{id}/{path}")
      expect reply.status() == 422 and reply.text_at("error") == "unknown_reference"
    }
  })
}

test "a suggestion that's put in the draft lets it be released" {
  with_family(dee => {
    ann = contributor(dee, "ann")
    id = draft(ann, setting("base", "accent", "#2a6fd6"))
    report = ann.get("/drafts/{id}/report")
    expect report.json_at("failures.0.search_finished") == "true"

    suggested = "failures.0.suggestions.0"
    expect scenes.revise(ann, id, 1, report.json_at("{suggested}.change")).status() == 200
    expect scenes.release(dee, id, 1, revision: 2).status() == 201
    expect anonymous().get("/themes/sepia").text_at("link") == report.text_at("{suggested}.to")
  })
}

test "each suggestion that's merged into a draft lets it be released, with all else that it changes" {
  with_family(dee => {
    change = `{"themes": {"base": {"colors": {"accent": "#2a6fd6", "ink": "#111"}}, "sepia": {"colors": {"bad": "#b71c1c"}}, "poster": null}}`
    id = draft(dee, change)
    report = dee.get("/drafts/{id}/report")
    expect report.int_at("failures.0.suggestions.size") == 3

    (index, color) = each((0, "link"), (1, "link"), (2, "page"))
    suggested = "failures.0.suggestions.{index}"
    mended = merged_json(change, report.json_at("{suggested}.change"))
    expect scenes.revise(dee, id, 1, mended).status() == 200
    expect scenes.release(dee, id, 1, revision: 2).status() == 201

    sepia = anonymous().get("/themes/sepia")
    expect sepia.text_at(color) == report.text_at("{suggested}.to")
    expect sepia.text_at("ink") == "#111111" and sepia.text_at("bad") == "#b71c1c"
    expect anonymous().get("/themes/poster").status() == 404
  })
}

test "a report shows when a theme would no longer be held to a check" {
  with_family(dee => {
    for (change, lifted) in [
      (`{"themes": {"poster": {"parent": "base"}}}`, `[{"theme":"poster","check":"strong"}]`),
      (
        `{"themes": {"poster": null}, "checks": {"strong": null}}`,
        `[{"theme":"print","check":"strong"}]`,
      ),
      (`{"themes": {"sepia": {"parent": "print"}}}`, `[]`),
    ] {
      expect dee.get("/drafts/{draft(dee, change)}/report").json_at("lifted_checks") == lifted
    }
  })
}
