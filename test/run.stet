// Takes a family at every limit through the built server: 50 themes in one line of inheritance,
// 1,000 colors in one chain of references, 500 checks of 16 layers each, and 12 visions.
import exec
import json
import unix
import web
import ./support/service { draft, name, object, setting_ink, try_release }

fn formula(color: Int) -> Text {
  match color {
    0 => "#fff"
    1 => "#333"
    else => "mix({name(color - 1)}, {name(1)}, 50%)"
  }
}

fn largest_family() -> Text {
  colors = object(1_000, color => json.quote(formula(color)))
  themes = object(50, i => if i == 0 {
    "\{\"colors\":{colors}}"
  } else {
    "\{\"parent\":\"{name(i - 1)}\"}"
  })

  layers = json.encode(List.filled(16, name(0)))
  checks = object(
    500,
    i => "\{\"kind\":\"contrast\",\"text\":\"{name(i + 1)}\",\"on\":{layers},\"min\":4.5}",
  )
  visions = object(12, _ => "[[0.367,0.861,-0.228],[0.28,0.673,0.047],[-0.012,0.043,0.969]]")
  "\{\"themes\":{themes},\"checks\":{checks},\"visions\":{visions}}"
}

// The longest report: every theme loses all of its colors, and gains as many others.
fn expect_every_name(api: web.Client) {
  colors = object(2_000, color => if color < 1_000 { "null" } else { `"#000"` })
  id = draft(api, "\{\"themes\":{object(1, _ => "\{\"colors\":{colors}}")}}").at("id").text()
  report = api.get_json<json.Tree>("/drafts/{id}/report")
  refusal = service.post(api, "/releases", report.at("reviewed").json(), 422)
  if refusal.at("report").json() != report.json() { panic("the refusal has another report") }

  for (field, first) in [("removed_colors", 0), ("added_colors", 1_000)] {
    names = json.encode(List.filled_by(1_000, i => name(first + i)).sorted())
    for theme in 0..50 {
      if report.at(field).at(name(theme)).json() != names { panic("{field} isn't whole") }
    }
  }
}

// One adjustment mends every failure, just as the suggestion does.
fn expect_repair(api: web.Client, report: json.Tree, suggested: Str) {
  id = report.at("reviewed").at("draft").text()
  repair = service.post(api, "/drafts/{id}/repair", `{"revision":1,"based_on":1}`, 200)
  messages = repair.at("adjustments").items().map(it => it.at("message").text())
  if messages != [suggested] or not repair.at("search_finished").bool() {
    panic("the repair isn't the suggested one")
  }
}

// The first release comes back whole, and is then refused once every check is stricter.
fn expect_restore(api: web.Client) {
  _ = service.post(api, "/releases/1/restore", `{"based_on":2}`, 201)
  for theme in 0..50 {
    restored = api.get_json<json.Tree>("/themes/{name(theme)}")
    first = api.get_json<json.Tree>("/releases/1/themes/{name(theme)}")
    if restored.json() != first.json() { panic("a restored table is different") }
  }

  stricter = largest_family().replace(`"#333"`, `"#000"`).replace(`"min":4.5`, `"min":20`)
  _ = try_release(api, stricter, 201)
  refusal = service.post(api, "/releases/1/restore", `{"based_on":4}`, 422)
  if refusal.at("report").at("failure_count").int() != 25_000 { panic("some failures are missing") }
}

fn main() {
  var server = service.start()
  api = service.designer()
  _ = try_release(api, largest_family(), 201)

  steps = draft(api, setting_ink(name(999)), 422).at("loop").items().count()
  if steps != 1_000 { panic("the loop has {steps} steps") }

  expect_every_name(api)

  // One base color fails every check of every theme, and the first suggestion mends them all.
  report = try_release(api, setting_ink("#ccc"), 422)
  if report.at("failure_count").int() != 25_000 { panic("some failures are missing") }
  suggestion = report.at("failures").item(0).at("suggestions").item(0)
  expect_repair(api, report, suggestion.at("message").text())
  _ = try_release(api, suggestion.at("change").json(), 201)

  // The release is really on the disk.
  _ = exec.stop(server, :kill, 0s)
  server = service.start()
  table = api.get_json<Map<Text, Text>>("/themes/{name(49)}")
  if table.size != 1_000 or table[name(999)] != suggestion.at("to").text() {
    panic("the release is lost")
  }

  expect_restore(api)

  // On Windows, :term is a kill.
  stopped = exec.stop(server, :term, 10s)
  if stopped is not :exited(0) and Process.system() is not :windows {
    panic("the server didn't stop cleanly")
  }
}
