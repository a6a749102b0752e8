// The routes for a draft's repair.
import error
import json { Json }
import server/http { Request, Response, SignedIn }
import server/verbs { Verbs }
import ./adjustable { NotAdjustable }
import ./family { Flaw }
import ./refusal
import ./repair { Adjustment, Repair }
import ./state { database, Reviewed }
import ./vision { Score }

pub fn add_routes(edit router: http.Router<Text>) { router.read("GET /drafts/:id/repair", show) }

data Summary is Json {
  reviewed: Reviewed,
  found: Bool,
  adjustments: List<Adjustment>,
  total: Score,
  search_finished: Bool,
}

fn respond(reviewed: Reviewed, repair: Repair) -> Response {
  http.json_of(200, Summary {
    reviewed,
    found: repair.found,
    adjustments: repair.adjustments,
    total: repair.adjustments.sum(it => it.lightness.abs()),
    search_finished: repair.search_finished,
  })
}

// An empty `adjust` lets nothing move, so it mustn't be read as one that's left out.
data Named { adjust: Text? = none }
Named is http.Query { null_is_none = false }

fn Named.places(self) -> List<Text>? {
  names = try @adjust
  if names.is_empty() { List<Text>() } else { names.split(',').map(name => copy name) }
}

fn show(_: SignedIn<Text>, request: Request, id: Str, named: Named) -> Response {
  database.read(request, state => {
    draft = error.found(state.drafts.get(id))
    repair = Repair.of(state.design(), draft.change, named.places()) catch e {
      return match e {
        Flaw(flaw) => refusal.respond(flaw)
        NotAdjustable(why) => refusal.not_adjustable(why)
      }
    }

    respond(Reviewed { draft: id, revision: draft.revision, based_on: state.latest() }, repair)
  })
}
