import server/scenarios { Reply, anonymous }
import ./samples { body_check, line_json, merged_json, setting, setting_all }
import ./scenes { draft, log_in, with_family, with_release, with_server }

with scenarios

fn expect_names(
  report: Reply,
  added_themes: Str = `[]`,
  removed_themes: Str = `[]`,
  added_colors: Str = `{}`,
  removed_colors: Str = `{}`,
) {
  expect report.json_at("added_themes") == added_themes
  expect report.json_at("removed_themes") == removed_themes
  expect report.json_at("added_colors") == added_colors
  expect report.json_at("removed_colors") == removed_colors
}

test "a report names the colors that each table gains and loses, however it's narrowed" {
  with_release(line_json, dee => {
    id = draft(dee, `
      {"themes": {
        "base": {"colors": {"badge": null, "brnad": "#000"}}, "print": {"colors": {"badge": "#000"}}
      }}
      `)

    for query in ["", "theme=print", "check=other"] {
      expect_names(
        dee.get("/drafts/{id}/report?{query}"),
        added_colors: `{"base":["brnad"],"print":["brnad"],"proof":["brnad"]}`,
        removed_colors: `{"base":["badge"]}`,
      )
    }

    expect scenes.release(dee, id, 1).status() == 201
    expect not anonymous().get("/themes/base").contains("badge")
  })
}

test "a report names a color that's lost with a parent" {
  with_release(line_json, dee => {
    id = draft(dee, `{"themes": {"proof": {"parent": "base"}}}`)
    expect_names(dee.get("/drafts/{id}/report"), removed_colors: `{"proof":["rule"]}`)
  })
}

test "a theme that comes or goes is named without its colors, in a refused release too" {
  with_release(line_json, dee => {
    id = draft(dee, `{"themes": {"proof": null, "bsae": {"colors": {"page": "#fff"}}}}`)
    report = dee.get("/drafts/{id}/report")
    expect_names(report, added_themes: `["bsae"]`, removed_themes: `["proof"]`)

    refusal = scenes.release(dee, id, 1)
    expect refusal.status() == 422 and refusal.text_at("error") == "checks_failed"
    expect refusal.json_at("report") == report.body
  })
}

test "a report names nothing if every table keeps its names" {
  change = each(
    `{}`,
    `{"themes": {"print": {"colors": {"ink": "#000"}}}}`,
    `{"themes": {"proof": {"colors": {"rule": null}}, "never-there": null}}`,
  )

  with_release(line_json, dee => expect_names(dee.get("/drafts/{draft(dee, change)}/report")))
}

test "before the first release every theme is added, and names are in ASCII order" {
  with_server(() => {
    dee = log_in("dee")
    first = draft(dee, `
      {"themes": {
        "b": {"colors": {"y": "#000", "Z": "#000"}}, "a2": {}, "a10": {}, "C": {"parent": "b"}
      }}
      `)

    expect_names(dee.get("/drafts/{first}/report"), added_themes: `["C","a10","a2","b"]`)
    expect scenes.release(dee, first, 0).status() == 201

    second = draft(dee, `
      {"themes": {"b": {"colors": {"y": null, "Z": null, "a_": "#000", "a-": "#000", "B": "#000"}}}}
      `)

    expect_names(
      dee.get("/drafts/{second}/report"),
      added_colors: `{"C":["B","a-","a_"],"b":["B","a-","a_"]}`,
      removed_colors: `{"C":["Z","y"],"b":["Z","y"]}`,
    )
  })
}

test "an old draft for a theme that has since been removed is reported as adding it" {
  with_release(line_json, dee => {
    id = draft(dee, setting("proof", "ink", "#000"))
    expect scenes.release(dee, draft(dee, `{"themes": {"proof": null}}`), 1).status() == 201
    expect_names(dee.get("/drafts/{id}/report"), added_themes: `["proof"]`)
  })
}

test "a report shows when a theme would no longer be held to a check" {
  with_family(dee => {
    for (change, lifted) in [
      (`{"themes": {"poster": {"parent": "base"}}}`, `[{"theme":"poster","check":"strong"}]`),
      (
        `{"themes": {"poster": null}, "checks": {"strong": null}}`,
        `[{"theme":"print","check":"strong"}]`,
      ),
      (`{"themes": {"sepia": {"parent": "print"}}}`, `[]`),
    ] {
      expect dee.get("/drafts/{draft(dee, change)}/report").json_at("lifted_checks") == lifted
    }
  })
}

test "a check that's narrowed is lifted from the themes that it no longer covers" {
  with_release(line_json, dee => {
    id = draft(dee, `
      {"checks": {
        "body": {"kind": "contrast", "text": "ink", "on": ["page"], "min": 4.5, "theme": "print"}
      }}
      `)

    expect dee.get("/drafts/{id}/report").json_at("lifted_checks")
      == `[{"theme":"base","check":"body"}]`
  })
}

test "a report that's narrowed to one theme or check keeps its verdict" {
  with_family(dee => {
    id = draft(dee, setting("base", "page", "#222"))
    for (query, described) in [
      ("", 5),
      ("check=strong", 2),
      ("theme=print&check=links", 1),
      ("theme=sepia", 0),
    ] {
      report = dee.get("/drafts/{id}/report?{query}")
      expect report.int_at("failures.size") == described
      expect report.int_at("failure_count") == 5 and report.json_at("passes") == "false"
    }
  })
}

test "a report counts every failure, and describes the first 100 of those it's narrowed to" {
  var change: Text = `{}`
  for theme in ["a", "b", "c"] {
    change = merged_json(change, setting_all(theme, `{"ink": "#777", "page": "#fff"}`))
  }

  for number in 0..40 {
    change = merged_json(change, body_check("4.5").replace("body", "body{number}"))
  }

  with_server(() => {
    dee = log_in("dee")
    id = draft(dee, change)
    for (query, described) in [("", 100), ("theme=c", 40)] {
      report = dee.get("/drafts/{id}/report?{query}")
      expect report.int_at("failure_count") == 120 and report.int_at("failures.size") == described
    }
  })
}
