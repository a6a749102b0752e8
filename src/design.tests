import ./samples { changed, design_of, setting, sound_json }

test "a change leaves alone what it doesn't name" {
  expect changed(sound_json, each(`{}`, `{"themes": {"sepia": {}}}`)) == design_of(sound_json)
  expect json.encode(changed(sound_json, setting("sepia", "ink", "#321")).themes["sepia"])
    == `{"parent":"base","colors":{"page":"#e8d9b5","ink":"#332211"}}`
}

test "a change adds a theme, or gives one another parent" {
  design =
    changed(sound_json, `{"themes": {"dark": {"parent": "base"}, "poster": {"parent": "dark"}}}`)
  expect design.themes["dark"].parent == "base" and design.themes["poster"].parent == "dark"
}

test "a null removes" {
  design = changed(sound_json, `
    {
      "themes": {"poster": null, "sepia": {"parent": null, "colors": {"page": null}}},
      "visions": {"deuteranopia": null}, "checks": {"links": null, "never-there": null}
    }
    `)

  expect design.themes.keys() == ["base", "sepia", "print"] and design.themes["sepia"] == Theme {}
  expect design.visions.is_empty() and design.checks.keys() == ["signals", "strong"]
}

test "typical vision can't be replaced" {
  expect json.try_decode<Change>(`{"visions": {"typical": [[1,0,0], [0,1,0], [0,0,1]]}}`) is none
}

test "a design may reach each limit, and not pass it" {
  (what, limit) = each(("themes", 50), ("color names", 1_000), ("visions", 12), ("checks", 500))
  sound = design_of(sound_json)
  var design = Design {}
  for i in 0..=limit {
    design.check_size()
    match what {
      "themes" => design.themes["n{i}"] = Theme {}
      "visions" => design.visions["n{i}"] = vision.typical
      "checks" => design.checks["n{i}"] = sound.checks["links"]
      else => {
        edit theme = design.themes.get_or_insert("t{i % 2}", Theme {})
        theme.colors["n{i}"] = sound.themes["base"].colors["page"]
      }
    }
  }

  expect design.check_size() fails Flaw.too_many(what, limit)
}
