import server/scenarios { anonymous }
import server/two_worlds
import ./scenes { contributor, draft_body, log_in, with_first_release }

with scenarios

test "an app can't tell that there's a draft, even one that's been previewed and refused" {
  change = `{"themes": {"base": {"colors": {"accent": "#2a6fd6"}}, "night": {"parent": "base"}, "poster": null}}`
  two_worlds.run(with_first_release, worlds => {
    dee = log_in("dee")
    _ = worlds.secretly(owner: dee, outsiders: [anonymous()], () => {
      reply = dee.post("/drafts", draft_body(change))
      id = reply.text_at("id")
      expect dee.get("/drafts/{id}/themes/night").text_at("link") == "#2a6fd6"
      expect scenes.release(dee, id, 1).text_at("error") == "checks_failed"
      reply
    })

    for theme in ["base", "night", "poster"] {
      worlds.also_get([
        "/themes/{theme}",
        "/releases/1/themes/{theme}",
        "/releases/2/themes/{theme}",
      ])
    }
  })
}
