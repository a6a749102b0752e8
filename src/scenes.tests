// Steps that the tests of the running server share.
import json
import server/scenarios { TestClient, anonymous, as_user }
import ./main

pub fn with_server(scene: fn()) {
  scenarios.run(main.main, settings: ["DESIGNER_NAME=dee", "DESIGNER_PASSWORD=dee password"], scene)
}

pub fn log_in(name: Str) -> TestClient {
  login = json.object().put("name", name).put("password", "{name} password").finish()
  as_user(name).with_login(anonymous().post("/login", login))
}

pub fn joining(code: Str, name: Str) -> Text {
  json.object().put("code", code).put("password", "{name} password").finish()
}

pub fn contributor(designer: TestClient, name: Str) -> TestClient {
  code = designer.post("/people", json.object().put("name", name).finish()).text_at("code")
  expect anonymous().post("/join", joining(code, name)).status() == 204
  log_in(name)
}
