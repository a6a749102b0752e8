// Saves more than the built server's memory could hold. Releases are kept for good, so a server
// that held them all in memory would one day refuse every change.
import exec
import json
import web
import ./support/service { draft, name, object, setting_ink, try_release }

fn start_with(memory: Text) -> exec.Child {
  service.start([exec.Variable { name: "STET_MEMORY", value: memory }])
}

fn shade(number: Int) -> Text { "#{number.hex(6)}" }

// 20 themes, which inherit 500 colors from the first.
fn inherited_family() -> Text {
  colors = object(500, color => "\"{shade(color)}\"")
  themes =
    object(20, i => if i == 0 { "\{\"colors\":{colors}}" } else { "\{\"parent\":\"{name(0)}\"}" })

  "\{\"themes\":{themes}}"
}

// 8 themes, each of which blends its own 1,000 colors. It's nearly all that a draft may hold.
fn blended_family(number: Int) -> Text {
  colors = object(1_000, color => match color {
    0 => "\"#fff\""
    1 => "\"{shade(number)}\""
    else => "\"mix({name(0)}, {name(1)}, 50%)\""
  })

  "\{\"themes\":{object(8, _ => "\{\"colors\":{colors}}")}}"
}

fn expect_ink(api: web.Client, path: Url, colors_at: [Text], number: Int) {
  var tree = api.get_json<json.Tree>(path)
  for key in colors_at { tree = tree.get(key) else panic("the reply has no {key}") }
  if tree.at(name(1)).text() != shade(number) { panic("number {number} has another color") }
}

fn main() {
  var server = start_with("128M")
  api = service.designer()
  _ = try_release(api, inherited_family(), 201)
  for number in 2..=100 { _ = try_release(api, setting_ink(shade(number)), 201) }

  // The largest requests need more room to be worked on. Even so, the drafts come to more than the
  // memory, and so do the designs that they're released as.
  _ = exec.stop(server, :kill, 0s)
  server = start_with("256M")
  ids = List.filled_by(100, i => draft(api, blended_family(101 + i)).at("id").text())
  _ = exec.stop(server, :kill, 0s)
  server = start_with("256M")
  if api.get_json<json.Tree>("/drafts?limit=200").at("drafts").items().count() != 100 {
    panic("some drafts aren't listed")
  }

  for i, id in ids {
    expect_ink(api, "/drafts/{id}", ["change", "themes", name(0), "colors"], 101 + i)
    reviewed = json.object().put("draft", id).put("revision", 1).put("based_on", 100 + i)
    _ = service.post(api, "/releases", reviewed.finish(), 201)
  }

  _ = exec.stop(server, :kill, 0s)
  server = start_with("256M")
  if api.get_json<json.Tree>("/releases?limit=200").at("releases").items().count() != 200 {
    panic("some releases aren't listed")
  }

  for number in 2..=200 {
    expect_ink(api, "/releases/{number}", ["design", "themes", name(0), "colors"], number)
    expect_ink(api, "/releases/{number}/themes/{name(7)}", [], number)
  }

  _ = exec.stop(server, :kill, 0s)
}
