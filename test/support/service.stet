// Steps that the scripts share, to run the built server and call it.
import exec
import json
import settings
import web

const password = "a long password"

// Starts the server, and waits until it says that it's ready.
pub fn start(more_settings: [exec.Variable] = []) -> exec.Child {
  program = settings.program("PROGRAM") else panic("PROGRAM isn't set")
  options = exec.Start {
    output: :pipe,
    error: :inherit,
    overrides: exec.any_environment(),
    env: [
      exec.Variable { name: "DESIGNER_NAME", value: "dee" },
      exec.Variable { name: "DESIGNER_PASSWORD", value: password },
    ] + more_settings,
  }

  :started(server) = exec.start(program, options) else panic("the server didn't start")
  if Exec.stream(server, :output)?.next() is none { panic("the server didn't start") }
  server
}

// A client that's signed in as the designer.
pub fn designer() -> web.Client {
  url = settings.url("URL") else panic("URL isn't set")
  var api = web.Client { site: web.site(url), timeout: 60s }
  login = json.object().put("name", "dee").put("password", password).finish()
  api.auth = web.bearer_from_secret(post(api, "/login", login, 200).at("token").text(), url)
  api
}

// Names are as long as they may be.
pub fn name(number: Int) -> Text { "{number}".pad_start(64, 'n') }

pub fn object(size: Int, value: fn(Int) -> Text) -> Text {
  "\{" + List.filled_by(size, i => "\"{name(i)}\":{value(i)}").join(",") + "}"
}

// A change that defines one color of the first theme.
pub fn setting_ink(value: Str) -> Text {
  colors = json.object().object("colors", json.object().put(name(1), value))
  json.object().object("themes", json.object().object(name(0), colors)).finish()
}

pub fn post(api: web.Client, path: Url, body: Str, status: Int) -> json.Tree {
  request = web.Request { method: "POST", body: :bytes("application/json", body) }
  :response(response) = api.send(path, request) else panic("there was no response")
  if response.status != status { panic("got {response.status} in place of {status}") }
  json.decode<json.Tree>(response.body)
}

pub fn draft(api: web.Client, change: Str, status: Int = 201) -> json.Tree {
  post(api, "/drafts", "\{\"title\":\"A change\",\"change\":{change}}", status)
}

// Drafts the change and tries to release it, expecting this status. Returns its report.
pub fn try_release(api: web.Client, change: Str, status: Int) -> json.Tree {
  id = draft(api, change).at("id").text()
  report = api.get_json<json.Tree>("/drafts/{id}/report")
  _ = post(api, "/releases", report.at("reviewed").json(), status)
  report
}
