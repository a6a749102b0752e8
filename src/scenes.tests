// Steps that the tests of the running server share.
import json
import server/scenarios { Reply, TestClient, anonymous, as_user }
import ./main
import ./samples

pub fn with_server(scene: fn()) {
  scenarios.run(main.main, settings: ["DESIGNER_NAME=dee", "DESIGNER_PASSWORD=dee password"], scene)
}

pub fn try_log_in(name: Str) -> Reply {
  login = json.object().put("name", name).put("password", "{name} password").finish()
  anonymous().post("/login", login)
}

pub fn log_in(name: Str) -> TestClient { as_user(name).with_login(try_log_in(name)) }

pub fn joining(code: Str, name: Str) -> Text {
  json.object().put("code", code).put("password", "{name} password").finish()
}

// Returns the invitation's code.
pub fn invite(designer: TestClient, name: Str) -> Text {
  designer.post("/people", json.object().put("name", name).finish()).text_at("code")
}

pub fn contributor(designer: TestClient, name: Str) -> TestClient {
  expect anonymous().post("/join", joining(invite(designer, name), name)).status() == 204
  log_in(name)
}

pub fn draft_body(change_json: Str) -> Text {
  `{"title": "A change", "change": ` + change_json + "}"
}

// Returns the new draft's id.
pub fn draft(author: TestClient, change_json: Str) -> Text {
  author.post("/drafts", draft_body(change_json)).text_at("id")
}

pub fn revise(editor: TestClient, id: Str, revision: Int, change_json: Str) -> Reply {
  editor.put("/drafts/{id}", "\{\"revision\": {revision}, " + draft_body(change_json)[1..])
}

pub fn release(designer: TestClient, id: Str, based_on: Int, revision: Int = 1) -> Reply {
  reviewed = json.object().put("draft", id).put("revision", revision).put("based_on", based_on)
  designer.post("/releases", reviewed.finish())
}

pub fn restore(designer: TestClient, number: Int, based_on: Int) -> Reply {
  designer.post("/releases/{number}/restore", json.object().put("based_on", based_on).finish())
}

// Starts with the sound family as release 1, and passes the designer to the scene.
pub fn with_family(scene: fn(TestClient)) { with_release(samples.sound_json, scene) }

// The same, for the library's tests, whose scenes sign in for themselves.
pub fn with_first_release(scene: fn()) { with_family(_ => scene()) }

pub fn with_release(change_json: Str, scene: fn(TestClient)) {
  with_server(() => {
    dee = log_in("dee")
    expect release(dee, draft(dee, change_json), 0).status() == 201
    scene(dee)
  })
}
