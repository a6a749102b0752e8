// Takes a family at every limit through the built server: 50 themes in one line of inheritance,
// 1,000 colors in one chain of references, 500 checks of 16 layers each, and 12 visions.
import exec
import json
import settings
import unix
import web

const password = "a long password"

// Starts the server, and waits until it says that it's ready.
fn start() -> exec.Child {
  program = settings.program("PROGRAM") else panic("PROGRAM isn't set")
  options = exec.Start {
    output: :pipe,
    error: :inherit,
    overrides: exec.any_environment(),
    env: [
      exec.Variable { name: "DESIGNER_NAME", value: "dee" },
      exec.Variable { name: "DESIGNER_PASSWORD", value: password },
    ],
  }

  :started(server) = exec.start(program, options) else panic("the server didn't start")
  if Exec.stream(server, :output)?.next() is none { panic("the server didn't start") }
  server
}

// Names are as long as they may be.
fn name(number: Int) -> Text { "{number}".pad_start(64, 'n') }

fn object(size: Int, value: fn(Int) -> Text) -> Text {
  "\{" + List.filled_by(size, i => "\"{name(i)}\":{value(i)}").join(",") + "}"
}

fn formula(color: Int) -> Text {
  match color {
    0 => "#fff"
    1 => "#333"
    else => "mix({name(color - 1)}, {name(1)}, 50%)"
  }
}

fn largest_family() -> Text {
  colors = object(1_000, color => json.quote(formula(color)))
  themes = object(50, i => if i == 0 {
    "\{\"colors\":{colors}}"
  } else {
    "\{\"parent\":\"{name(i - 1)}\"}"
  })

  layers = json.encode(List.filled(16, name(0)))
  checks = object(
    500,
    i => "\{\"kind\":\"contrast\",\"text\":\"{name(i + 1)}\",\"on\":{layers},\"min\":4.5}",
  )
  visions = object(12, _ => "[[0.367,0.861,-0.228],[0.28,0.673,0.047],[-0.012,0.043,0.969]]")
  "\{\"themes\":{themes},\"checks\":{checks},\"visions\":{visions}}"
}

fn setting_ink(value: Str) -> Text {
  colors = json.object().object("colors", json.object().put(name(1), value))
  json.object().object("themes", json.object().object(name(0), colors)).finish()
}

fn post(api: web.Client, path: Url, body: Str, status: Int) -> json.Tree {
  request = web.Request { method: "POST", body: :bytes("application/json", body) }
  :response(response) = api.send(path, request) else panic("there was no response")
  if response.status != status { panic("got {response.status} in place of {status}") }
  json.decode<json.Tree>(response.body)
}

fn draft(api: web.Client, change: Str, status: Int = 201) -> json.Tree {
  post(api, "/drafts", "\{\"title\":\"A change\",\"change\":{change}}", status)
}

// Drafts the change and tries to release it, expecting this status. Returns its report.
fn try_release(api: web.Client, change: Str, status: Int) -> json.Tree {
  id = draft(api, change).at("id").text()
  report = api.get_json<json.Tree>("/drafts/{id}/report")
  _ = post(api, "/releases", report.at("reviewed").json(), status)
  report
}

fn main() {
  url = settings.url("URL") else panic("URL isn't set")
  var api = web.Client { site: web.site(url), timeout: 60s }, server = start()
  login = json.object().put("name", "dee").put("password", password).finish()
  api.auth = web.bearer_from_secret(post(api, "/login", login, 200).at("token").text(), url)
  _ = try_release(api, largest_family(), 201)

  steps = draft(api, setting_ink(name(999)), 422).at("loop").items().count()
  if steps != 1_000 { panic("the loop has {steps} steps") }

  // One base color fails every check of every theme, and the first suggestion mends them all.
  report = try_release(api, setting_ink("#ccc"), 422)
  if report.at("failure_count").int() != 25_000 { panic("some failures are missing") }
  suggestion = report.at("failures").item(0).at("suggestions").item(0)
  _ = try_release(api, suggestion.at("change").json(), 201)

  // The release is really on the disk.
  _ = exec.stop(server, :kill, 0s)
  server = start()
  table = api.get_json<Map<Text, Text>>("/themes/{name(49)}")
  if table.size != 1_000 or table[name(999)] != suggestion.at("to").text() {
    panic("the release is lost")
  }

  // On Windows, :term is a kill.
  stopped = exec.stop(server, :term, 10s)
  if stopped is not :exited(0) and Process.system() is not :windows {
    panic("the server didn't stop cleanly")
  }
}
