// The routes that show a draft as it would be on top of the latest release.
import error
import server/http { Request, Response, SignedIn }
import server/verbs { Verbs }
import ./refusal
import ./report { Focus, Report }
import ./state { database, Reviewed }

pub fn add_routes(edit router: http.Router<Text>) {
  router.read("GET /drafts/:id/report", show_report)
  router.read("GET /drafts/:id/themes/:theme", show_theme)
}

fn show_report(_: SignedIn<Text>, request: Request, id: Str, focus: Focus) -> Response {
  database.read(request, state => {
    draft = error.found(state.drafts.get(id))
    review = state.review(draft.change) catch flaw { return refusal.respond(flaw) }
    reviewed = Reviewed { draft: id, revision: draft.revision, based_on: state.latest() }
    http.json_of(200, Report.of(state, reviewed, review, focus))
  })
}

fn show_theme(_: SignedIn<Text>, request: Request, id: Str, theme: Str) -> Response {
  database.read(request, state => {
    draft = error.found(state.drafts.get(id))
    review = state.review(draft.change) catch flaw { return refusal.respond(flaw) }
    http.json_of(200, error.found(review.tables.get(theme)))
  })
}
