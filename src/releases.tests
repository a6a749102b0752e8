import server/scenarios { anonymous }
import ./scenes { contributor, draft, setting, with_family }

with scenarios

fn link_in(path: Str) -> Text { anonymous().get(path).text_at("link") }

test "apps get a base change in every theme once it's released, and can stay on an older release" {
  with_family(dee => {
    id = draft(contributor(dee, "ann"), setting("base", "accent", "#123456"))
    expect link_in("/themes/sepia") == "#1a4fa0"
    expect scenes.release(dee, id, 1).int_at("release") == 2

    expect anonymous().get("/themes").body
      == `{"release":2,"themes":["base","poster","print","sepia"]}`
    expect anonymous().get("/themes/sepia").body
      == `{"accent":"#123456","bad":"#c62828","good":"#0b6bcb","ink":"#222222","link":"#123456","page":"#e8d9b5"}`
    expect link_in("/releases/1/themes/sepia") == "#1a4fa0"
    expect dee.get("/drafts/{id}").status() == 404
    expect dee.get("/releases").text_at("releases.0.author") == "ann"
    expect dee.get("/design").text_at("design.themes.base.colors.accent") == "#123456"
    expect dee.get("/releases/1").text_at("design.themes.base.colors.accent") == "#1a4fa0"
  })
}

test "an app's copy of a theme is current until that theme's colors change" {
  with_family(dee => {
    first = anonymous().with_header("origin", "https://app.example").get("/themes/print")
    expect first.header("access-control-allow-origin") == "*"
    app = anonymous().with_header("if-none-match", first.header("etag"))
    expect scenes.release(dee, draft(dee, setting("sepia", "ink", "#000")), 1).status() == 201
    expect app.get("/themes/print").status() == 304
    expect scenes.release(dee, draft(dee, setting("base", "ink", "#000")), 2).status() == 201
    expect app.get("/themes/print").status() == 200
  })
}

test "a change that fails a check anywhere releases nothing" {
  with_family(dee => {
    for change in [
      setting("base", "accent", "#2a6fd6"),
      `{"checks": {"links": {"kind": "contrast", "text": "link", "on": ["page"], "min": 7}}}`,
      `{"visions": {"gray": [[0.2, 0.7, 0.1], [0.2, 0.7, 0.1], [0.2, 0.7, 0.1]]}}`,
      `{"themes": {"empty": {}}}`,
    ] {
      reply = scenes.release(dee, draft(dee, change), 1)
      expect reply.status() == 422 and reply.text_at("error") == "checks_failed"
    }

    expect anonymous().get("/themes").int_at("release") == 1
  })
}

test "drafts that are each sound are refused if they fail or loop together" {
  with_family(dee => {
    darker_page = draft(dee, setting("sepia", "page", "#d8c9a5"))
    lighter_link = draft(dee, setting("base", "accent", "#205cb4"))
    a_to_b = draft(dee, setting("base", "accent", "fade(good, 100%)"))
    b_to_a = draft(dee, setting("print", "good", "link"))
    expect scenes.release(dee, lighter_link, 1).status() == 201
    expect scenes.release(dee, darker_page, 2).text_at("error") == "checks_failed"
    expect scenes.release(dee, b_to_a, 2).status() == 201
    expect scenes.release(dee, a_to_b, 3).json_at("loop")
      == `["print/accent","print/good","print/link","print/accent"]`
  })
}

test "only the designer releases, and only what they reviewed" {
  with_family(dee => {
    ann = contributor(dee, "ann")
    id = draft(ann, setting("base", "ink", "#111"))
    expect scenes.release(ann, id, 1).status() == 403

    expect scenes.revise(ann, id, 1, setting("base", "ink", "#100")).status() == 200
    expect scenes.release(dee, id, 1).text_at("error") == "draft_changed"
    expect scenes.release(dee, draft(dee, `{}`), 1).status() == 201
    expect scenes.release(dee, id, 1, revision: 2).text_at("error") == "family_changed"
    expect scenes.release(dee, id, 2, revision: 2).status() == 201
  })
}

test "a removed theme is still in the releases that had it" {
  with_family(dee => {
    expect scenes.release(dee, draft(dee, `{"themes": {"sepia": null}}`), 1).status() == 201
    expect anonymous().get("/themes/sepia").status() == 404
    expect link_in("/releases/1/themes/sepia") == "#1a4fa0"
    expect dee.post("/drafts", scenes.draft_body(`{"themes": {"print": null}}`)).text_at("message")
      == "poster inherits from print, which doesn't exist."
  })
}
