// The routes that apps fetch released themes from. They need no account.
import error
import json { Json }
import server/http { Anyone, Request, Response }
import server/verbs { Verbs }
import ./state { database, Draft, State }

pub fn add_routes(edit router: http.Router<Text>) {
  router.any_origin(group => {
    group.read("GET /themes", list)
    group.read("GET /themes/:theme", show_latest)
    group.read("GET /releases/:number/themes/:theme", show_pinned)
  })
}

data ThemeNames is Json { release: Int, themes: List<Text> }

fn list(_: Anyone, request: Request) -> ThemeNames {
  database.read(request, state => latest_names(state))
}

fn latest_names(state: State) -> ThemeNames {
  ThemeNames { release: state.latest(), themes: state.theme_names(state.latest()) }
}

fn show_latest(_: Anyone, request: Request, theme: Str) -> Response {
  table_response(request, database.read(request, state => table_json(state, state.latest(), theme)))
}

fn show_pinned(_: Anyone, request: Request, number: Int, theme: Str) -> Response {
  table_response(request, database.read(request, state => table_json(state, number, theme)))
}

fn table_json(state: State, release: Int, theme: Str) -> Text {
  claim succeeds == (state.tables.row((release, theme)) is not none)
  claim if succeeds {
    state.tables.row((release, theme)) is some(table) and result == json.encode(table)
  }

  json.encode(error.found(state.tables.get((release, theme))))
}

// It has an etag, so that an app can ask whether its copy is still current.
fn table_response(request: Request, body: Str) -> Response {
  var response = http.json(200, body).header("cache-control", "no-cache")
  response.apply_conditions(request)
  response
}

// Saving, editing or discarding a draft changes nothing that an app is sent, even a refusal.
// Nothing calls this, but it's proved. A new route for apps should be added to it.
pub fn hides_drafts(
  edit state: State,
  release: Int,
  theme: Str,
  id: Str,
  take draft: Draft?,
) -> ProofOnly<Bool> fails nothing {
  claim result

  before = sent_to_apps(state, release, theme)
  if draft is some(saved) { state.drafts.put(id, saved) } else { state.drafts.remove(id) }
  after = sent_to_apps(state, release, theme)

  // Two reads of the disk aren't known to agree, but both lists have the same names, in order.
  proof same_members_sorted(before.0.themes, after.0.themes, (a, b) => a < b)
  proof_only(identical(before, after))
}

type Answer = table(Text) | refused(error.Error)

fn sent_to_apps(state: State, release: Int, theme: Str) -> (ThemeNames, Answer, Answer) {
  (latest_names(state), answer(state, state.latest(), theme), answer(state, release, theme))
}

fn answer(state: State, release: Int, theme: Str) -> Answer {
  :table(table_json(state, release, theme) catch e { return :refused(e) })
}
