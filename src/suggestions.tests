// Suggestions as a caller gets them, in a draft's report. suggestion.tests and advice.tests try the
// same code without a server.
import server/scenarios { Reply, TestClient, anonymous }
import ./samples { line_json, merged_json, one_theme, pure_blues, setting, told_by }
import ./scenes { contributor, draft, log_in, with_family, with_release, with_server }

with scenarios

// The messages of the suggestions for a report's one failure, whose search has finished.
fn suggested(report: Reply) -> List<Text> {
  expect report.int_at("failure_count") == 1
  expect report.json_at("failures.0.search_finished") == "true"
  List.filled_by(report.int_at("failures.0.suggestions.size"), at => {
    report.text_at("failures.0.suggestions.{at}.message")
  })
}

// The author drafts this change, and merges in one of the suggestions for its first failure. The
// designer then releases it. Returns the report that had the suggestion.
fn release_as_suggested(author: TestClient, change: Str, index: Int = 0) -> Reply {
  id = draft(author, change)
  report = author.get("/drafts/{id}/report")
  mended = merged_json(change, report.json_at("failures.0.suggestions.{index}.change"))
  expect scenes.revise(author, id, 1, mended).status() == 200
  expect scenes.release(log_in("dee"), id, 1, revision: 2).status() == 201
  report
}

test "each suggestion that's merged into a draft lets it be released, with all else that it changes" {
  change = `
    {"themes": {
      "base": {"colors": {"accent": "#2a6fd6", "ink": "#111"}},
      "sepia": {"colors": {"bad": "#b71c1c"}}, "poster": null
    }}
    `

  (index, color) = each((0, "link"), (1, "link"), (2, "page"))
  with_family(dee => {
    report = release_as_suggested(contributor(dee, "ann"), change, index)
    expect suggested(report).size == 3

    sepia = anonymous().get("/themes/sepia")
    expect sepia.text_at(color) == report.text_at("failures.0.suggestions.{index}.to")
    expect sepia.text_at("ink") == "#111111" and sepia.text_at("bad") == "#b71c1c"
    expect anonymous().get("/themes/poster").status() == 404
  })
}

test "a blended color gets a suggestion in the theme that fails, whose lightness has a sign" {
  with_release(line_json, dee => {
    id = draft(dee, setting("proof", "ink", "mix(#000, page, 50%)"))
    report = dee.get("/drafts/{id}/report")
    expect report.int_at("failure_count") == 1
    expect report.json_at("failures.0.measurements.0.measured") == "3.94"
    expect report.int_at("failures.0.suggestions.size") == 1
    expect report.text_at("failures.0.suggestions.0.message")
      == "Darken ink in proof by 3.40 points, from #808080 to #767676."
    expect report.json_at("failures.0.suggestions.0.lightness") == "-3.40"
  })
}

// Red inherits this formula for its link, and has a brand of its own.
fn two_brands(link: Str) -> Text {
  merged_json(setting("base", "link", link), `
    {
      "themes": {
        "base": {"colors": {"page": "#fff", "brand": "#1a4fa0"}},
        "red": {"parent": "base", "colors": {"brand": "#b00020"}}
      },
      "checks": {"links": {"kind": "contrast", "text": "link", "on": ["page"], "min": 4.5}}
    }
    `)
}

test "a blend isn't replaced where another theme makes its own color of it" {
  with_release(two_brands("mix(brand, page, 10%)"), dee => {
    report = release_as_suggested(dee, setting("base", "brand", "#2f6fd6"))
    expect report.json_at("failures.0.measurements.0.measured") == "4.04"
    expect suggested(report) == ["Darken brand in base by 2.91 points, from #2f6fd6 to #2666cc."]
    expect anonymous().get("/themes/base").text_at("link") == "#3c75d1"
    expect anonymous().get("/themes/red").text_at("link") == "#b81a36"
  })
}

test "a reference is replaced only once no theme inherits another color by it" {
  with_release(two_brands("brand"), dee => {
    change = setting("base", "brand", "#3b78e0")
    expect suggested(dee.get("/drafts/{draft(dee, change)}/report"))
      == ["Darken brand in base by 1.58 points, from #3b78e0 to #3673db."]

    with_own_link = merged_json(change, setting("red", "link", "brand"))
    expect suggested(dee.get("/drafts/{draft(dee, with_own_link)}/report")) == [
      "Darken brand in base by 1.58 points, from #3b78e0 to #3673db.",
      "Darken link in base by 1.58 points, from #3b78e0 to #3673db.",
    ]
  })
}

const hover_json = `
  {
    "themes": {
      "light": {"colors": {"accent": "#0550ae", "label": "#fff", "hover": "mix(accent, label, 15%)"}},
      "dark": {"parent": "light", "colors": {"accent": "#79c0ff", "label": "#0d1117"}}
    },
    "checks": {"labels": {"kind": "contrast", "text": "label", "on": ["hover"], "min": 4.5}}
  }
  `

test "a blend is mended by a color that it's made from, however many steps away" {
  further = `
    {"themes": {"light": {"colors": {
      "hover": "mix(button, label, 15%)", "button": "fade(accent, 100%)"
    }}}}
    `

  with_release(merged_json(hover_json, each(`{}`, further)), dee => {
    report = release_as_suggested(dee, setting("light", "accent", "#0969da"))
    expect report.json_at("failures.0.measurements.0.measured") == "3.97"
    expect suggested(report) == ["Darken accent in light by 3.46 points, from #0969da to #005fca."]
    expect anonymous().get("/themes/light").text_at("hover") == "#2677d2"
    expect anonymous().get("/themes/dark").text_at("hover") == "#69a6dc"
  })
}

test "a pure blue stays vivid in a suggestion" {
  (family, message) = each(pure_blues())
  with_server(() => {
    dee = log_in("dee")
    report = dee.get("/drafts/{draft(dee, family)}/report")
    expect suggested(report)[0] == message
    expect report.text_at("failures.0.suggestions.0.to") == told_by(message).to
  })
}

test "the page is suggested after the text that's on it" {
  with_server(() => {
    dee = log_in("dee")
    id = draft(dee, one_theme(`{"ink": "#0000ee", "page": "#ddd"}`, "7"))
    expect dee.get("/drafts/{id}/report").text_at("failures.0.suggestions.1.to") == "#dfdfdf"
  })
}
