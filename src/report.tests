import server/scenarios { Reply, TestClient, anonymous }
import ./samples { body_check, line_json, merged_json, setting, setting_all }
import ./scenes { draft, log_in, with_release, with_server }

with scenarios

fn expect_names(
  report: Reply,
  added_themes: Str = `[]`,
  removed_themes: Str = `[]`,
  added_colors: Str = `{}`,
  removed_colors: Str = `{}`,
) {
  expect report.json_at("added_themes") == added_themes
  expect report.json_at("removed_themes") == removed_themes
  expect report.json_at("added_colors") == added_colors
  expect report.json_at("removed_colors") == removed_colors
}

test "a report names the colors that each table gains and loses, however it's narrowed" {
  with_release(line_json, dee => {
    id = draft(dee, `
      {"themes": {
        "base": {"colors": {"badge": null, "brnad": "#000"}}, "print": {"colors": {"badge": "#000"}}
      }}
      `)

    for query in ["", "theme=print", "check=other"] {
      expect_names(
        dee.get("/drafts/{id}/report?{query}"),
        added_colors: `{"base":["brnad"],"print":["brnad"],"proof":["brnad"]}`,
        removed_colors: `{"base":["badge"]}`,
      )
    }

    expect scenes.release(dee, id, 1).status() == 201
    expect not anonymous().get("/themes/base").contains("badge")
  })
}

test "a report names a color that's lost with a parent" {
  with_release(line_json, dee => {
    id = draft(dee, `{"themes": {"proof": {"parent": "base"}}}`)
    expect_names(dee.get("/drafts/{id}/report"), removed_colors: `{"proof":["rule"]}`)
  })
}

test "a theme that comes or goes is named without its colors, in a refused release too" {
  with_release(line_json, dee => {
    id = draft(dee, `{"themes": {"proof": null, "bsae": {"colors": {"page": "#fff"}}}}`)
    report = dee.get("/drafts/{id}/report")
    expect_names(report, added_themes: `["bsae"]`, removed_themes: `["proof"]`)

    refusal = scenes.release(dee, id, 1)
    expect refusal.status() == 422 and refusal.text_at("error") == "checks_failed"
    expect refusal.json_at("report") == report.body
  })
}

test "a report names nothing if every table keeps its names" {
  change = each(
    `{}`,
    `{"themes": {"print": {"colors": {"ink": "#000"}}}}`,
    `{"themes": {"proof": {"colors": {"rule": null}}, "never-there": null}}`,
  )

  with_release(line_json, dee => expect_names(dee.get("/drafts/{draft(dee, change)}/report")))
}

test "before the first release every theme is added, and names are in ASCII order" {
  with_server(() => {
    dee = log_in("dee")
    first = draft(dee, `
      {"themes": {
        "b": {"colors": {"y": "#000", "Z": "#000"}}, "a2": {}, "a10": {}, "C": {"parent": "b"}
      }}
      `)

    expect_names(dee.get("/drafts/{first}/report"), added_themes: `["C","a10","a2","b"]`)
    expect scenes.release(dee, first, 0).status() == 201

    second = draft(dee, `
      {"themes": {"b": {"colors": {"y": null, "Z": null, "a_": "#000", "a-": "#000", "B": "#000"}}}}
      `)

    expect_names(
      dee.get("/drafts/{second}/report"),
      added_colors: `{"C":["B","a-","a_"],"b":["B","a-","a_"]}`,
      removed_colors: `{"C":["Z","y"],"b":["Z","y"]}`,
    )
  })
}

test "an old draft for a theme that has since been removed is reported as adding it" {
  with_release(line_json, dee => {
    id = draft(dee, setting("proof", "ink", "#000"))
    expect scenes.release(dee, draft(dee, `{"themes": {"proof": null}}`), 1).status() == 201
    expect_names(dee.get("/drafts/{id}/report"), added_themes: `["proof"]`)
  })
}

test "a blended color gets a suggestion in the theme that fails, whose lightness has a sign" {
  with_release(line_json, dee => {
    id = draft(dee, setting("proof", "ink", "mix(#000, page, 50%)"))
    report = dee.get("/drafts/{id}/report")
    expect report.int_at("failure_count") == 1
    expect report.json_at("failures.0.measurements.0.measured") == "3.94"
    expect report.int_at("failures.0.suggestions.size") == 1
    expect report.text_at("failures.0.suggestions.0.message")
      == "Darken ink in proof by 3.40 points, from #808080 to #767676."
    expect report.json_at("failures.0.suggestions.0.lightness") == "-3.40"
  })
}

test "a check that's narrowed is lifted from the themes that it no longer covers" {
  with_release(line_json, dee => {
    id = draft(dee, `
      {"checks": {
        "body": {"kind": "contrast", "text": "ink", "on": ["page"], "min": 4.5, "theme": "print"}
      }}
      `)

    expect dee.get("/drafts/{id}/report").json_at("lifted_checks")
      == `[{"theme":"base","check":"body"}]`
  })
}

test "a report counts every failure, and describes the first 100 of those it's narrowed to" {
  var change: Text = `{}`
  for theme in ["a", "b", "c"] {
    change = merged_json(change, setting_all(theme, `{"ink": "#777", "page": "#fff"}`))
  }

  for number in 0..40 {
    change = merged_json(change, body_check("4.5").replace("body", "body{number}"))
  }

  with_server(() => {
    dee = log_in("dee")
    id = draft(dee, change)
    for (query, described) in [("", 100), ("theme=c", 40)] {
      report = dee.get("/drafts/{id}/report?{query}")
      expect report.int_at("failure_count") == 120 and report.int_at("failures.size") == described
    }
  })
}

// The messages of the suggestions for a report's one failure, whose search has finished.
fn suggested(report: Reply) -> List<Text> {
  expect report.int_at("failure_count") == 1
  expect report.json_at("failures.0.search_finished") == "true"
  List.filled_by(report.int_at("failures.0.suggestions.size"), at => {
    report.text_at("failures.0.suggestions.{at}.message")
  })
}

// Red inherits this formula for its link, and has a brand of its own.
fn two_brands(link: Str) -> Text {
  merged_json(setting("base", "link", link), `
    {
      "themes": {
        "base": {"colors": {"page": "#fff", "brand": "#1a4fa0"}},
        "red": {"parent": "base", "colors": {"brand": "#b00020"}}
      },
      "checks": {"links": {"kind": "contrast", "text": "link", "on": ["page"], "min": 4.5}}
    }
    `)
}

// Drafts this change, and releases it with its report's first suggestion. Returns that report.
fn release_as_suggested(designer: TestClient, change: Str) -> Reply {
  id = draft(designer, change)
  report = designer.get("/drafts/{id}/report")
  mended = merged_json(change, report.json_at("failures.0.suggestions.0.change"))
  expect scenes.revise(designer, id, 1, mended).status() == 200
  expect scenes.release(designer, id, 1, revision: 2).status() == 201
  report
}

test "a blend isn't replaced where another theme makes its own color of it" {
  with_release(two_brands("mix(brand, page, 10%)"), dee => {
    report = release_as_suggested(dee, setting("base", "brand", "#2f6fd6"))
    expect report.json_at("failures.0.measurements.0.measured") == "4.04"
    expect suggested(report) == ["Darken brand in base by 2.91 points, from #2f6fd6 to #2666cc."]
    expect anonymous().get("/themes/base").text_at("link") == "#3c75d1"
    expect anonymous().get("/themes/red").text_at("link") == "#b81a36"
  })
}

test "a reference is replaced only once no theme inherits another color by it" {
  with_release(two_brands("brand"), dee => {
    change = setting("base", "brand", "#3b78e0")
    expect suggested(dee.get("/drafts/{draft(dee, change)}/report"))
      == ["Darken brand in base by 1.58 points, from #3b78e0 to #3673db."]

    with_own_link = merged_json(change, setting("red", "link", "brand"))
    expect suggested(dee.get("/drafts/{draft(dee, with_own_link)}/report")) == [
      "Darken brand in base by 1.58 points, from #3b78e0 to #3673db.",
      "Darken link in base by 1.58 points, from #3b78e0 to #3673db.",
    ]
  })
}

const hover_json = `
  {
    "themes": {
      "light": {"colors": {"accent": "#0550ae", "label": "#fff", "hover": "mix(accent, label, 15%)"}},
      "dark": {"parent": "light", "colors": {"accent": "#79c0ff", "label": "#0d1117"}}
    },
    "checks": {"labels": {"kind": "contrast", "text": "label", "on": ["hover"], "min": 4.5}}
  }
  `

test "a blend is mended by a color that it's made from, however many steps away" {
  further = `
    {"themes": {"light": {"colors": {
      "hover": "mix(button, label, 15%)", "button": "fade(accent, 100%)"
    }}}}
    `

  with_release(merged_json(hover_json, each(`{}`, further)), dee => {
    report = release_as_suggested(dee, setting("light", "accent", "#0969da"))
    expect report.json_at("failures.0.measurements.0.measured") == "3.97"
    expect suggested(report) == ["Darken accent in light by 3.46 points, from #0969da to #005fca."]
    expect anonymous().get("/themes/light").text_at("hover") == "#2677d2"
    expect anonymous().get("/themes/dark").text_at("hover") == "#69a6dc"
  })
}
