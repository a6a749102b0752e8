// Takes the built server through the repairs that need the most time, memory and stack.
import exec
import json
import tasks
import web
import ./support/service { draft, name, object }

const matrix = "[[0.367,0.861,-0.228],[0.28,0.673,0.047],[-0.012,0.043,0.969]]"

// Returns the id of a draft whose themes each define all of their own colors. The colors' names are
// short, so that there's room for many.
fn drafted(
  api: web.Client,
  sizes: (Int, Int),
  checks: Str,
  vision_count: Int,
  formula: fn(Int, Int) -> Text,
) -> Text {
  (theme_count, color_count) = sizes
  themes = object(theme_count, theme => {
    var colors = json.object()
    for color in 0..color_count { colors = colors.put("c{color}", formula(theme, color)) }
    json.object().object("colors", colors).finish()
  })

  visions = object(vision_count, _ => matrix)
  draft(api, "\{\"themes\":{themes},\"checks\":{checks},\"visions\":{visions}}").at("id").text()
}

fn apart(first: Int, second: Int, min: Int, on: [Int] = []) -> Text {
  json.object()
    .put("kind", "difference")
    .put("colors", ["c{first}", "c{second}"])
    .put("on", on.map(layer => "c{layer}"))
    .put("min", min)
    .finish()
}

fn expect_outcome(repair: json.Tree, found: Bool, finished: Bool) {
  outcome = (repair.at("found").bool(), repair.at("search_finished").bool())
  if outcome != (found, finished) { panic("found is {outcome.0}, and finished is {outcome.1}") }
}

// Two places in five themes, with 15 checks and three visions. Nearly all 5,000 colors and 16
// layers follow both, and no repair exists, so every pair of shades has to be tried.
fn finishes_two_places(api: web.Client) {
  checks = object(15, i => apart(997 - i, 982 - i, 90, List.filled(15, 999) + [i + 2]))
  id = drafted(api, (5, 1_000), checks, 3, (theme, color) => match color {
    0 | 1 => if theme == 0 { ["#3c8f55", "#8a5fa0"][color] } else { "{name(0)}/c{color}" }
    999 => "fade(c998, 3%)"
    else => "mix(c{color - 1}, c{color % 2}, {10 + theme}%)"
  })

  expect_outcome(api.get_json<json.Tree>("/drafts/{id}/repair"), found: false, finished: true)
}

// Each place is tied to the next, through one theme after another.
fn drafted_chain(api: web.Client, theme_count: Int) -> Text {
  drafted(api, (theme_count, 1_000), object(500, i => apart(i, i + 1, 1)), 12, (theme, color) => {
    if theme > 0 and color == 0 { "{name(theme - 1)}/c500" } else { "#888" }
  })
}

fn saves_the_best_so_far(api: web.Client, id: Str) {
  shown = api.get_json<json.Tree>("/drafts/{id}/repair")
  expect_outcome(shown, found: true, finished: false)
  saved = service.post(api, "/drafts/{id}/repair", `{"revision":1,"based_on":0}`, 200)
  if saved.at("adjustments").json() != shown.at("adjustments").json() {
    panic("another repair was saved")
  }

  if not api.get_json<json.Tree>("/drafts/{id}/report").at("passes").bool() {
    panic("the repaired draft fails")
  }
}

// No shades of these ten places mend the check, but it would take all of them to be sure.
fn gives_up_and_serves_others(api: web.Client) {
  id = drafted(api, (1, 20), object(1, _ => apart(18, 19, 90)), 0, (_, color) => {
    if color < 10 { "#888" } else { "mix(c{color - 1}, c{color - 10}, 10%)" }
  })

  (refusal, served_at) = tasks.all(
    () => {
      reply = service.post(api, "/drafts/{id}/repair", `{"revision":1,"based_on":0}`, 422)
      (reply.at("message").text(), Clock.monotonic())
    },
    () => {
      for _ in 0..5 {
        _ = tasks.sleep(20ms)
        _ = api.get_json<json.Tree>("/themes")
        _ = draft(api, "\{}")
      }

      Clock.monotonic()
    },
  )

  if not refusal.0.contains("effort ran out") { panic("the refusal doesn't say why") }
  if served_at > refusal.1 { panic("other requests waited for the search") }
}

fn main() {
  server = service.start()
  api = service.designer()
  finishes_two_places(api)

  // The shorter chain is about as deep as a search can go, and the longer one is at every limit.
  for theme_count in [7, 50] { saves_the_best_so_far(api, drafted_chain(api, theme_count)) }

  gives_up_and_serves_others(api)
  _ = exec.stop(server, :kill, 0s)
}
