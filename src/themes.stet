// The routes that apps fetch released themes from. They need no account.
import error
import server/http { Anyone, Request, Response }
import server/verbs { Verbs }
import ./state { database }

pub fn add_routes(edit router: http.Router<Text>) {
  router.read("GET /releases/:number/themes/:theme", show_pinned)
}

fn show_pinned(_: Anyone, request: Request, number: Int, theme: Str) -> Response {
  http.json_of(200, database.read(request, state => error.found(state.tables.get((number, theme)))))
}
