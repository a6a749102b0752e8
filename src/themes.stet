// The routes that apps fetch released themes from. They need no account.
import error
import json { Json }
import server/http { Anyone, Request, Response }
import server/verbs { Verbs }
import ./state { database, State }

pub fn add_routes(edit router: http.Router<Text>) {
  router.any_origin(group => {
    group.read("GET /themes", list)
    group.read("GET /themes/:theme", show_latest)
    group.read("GET /releases/:number/themes/:theme", show_pinned)
  })
}

data ThemeNames is Json { release: Int, themes: List<Text> }

fn list(_: Anyone, request: Request) -> ThemeNames {
  database.read(request, state => ThemeNames {
    release: state.latest(),
    themes: state.theme_names(),
  })
}

fn show_latest(_: Anyone, request: Request, theme: Str) -> Response {
  table_response(request, database.read(request, state => table_json(state, state.latest(), theme)))
}

fn show_pinned(_: Anyone, request: Request, number: Int, theme: Str) -> Response {
  table_response(request, database.read(request, state => table_json(state, number, theme)))
}

fn table_json(state: State, release: Int, theme: Str) -> Text {
  json.encode(error.found(state.tables.get((release, theme))))
}

// It has an etag, so that an app can ask whether its copy is still current.
fn table_response(request: Request, body: Str) -> Response {
  var response = http.json(200, body).header("cache-control", "no-cache")
  response.apply_conditions(request)
  response
}
