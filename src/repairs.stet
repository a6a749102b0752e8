// The routes for a draft's repair.
import error
import json { Json }
import server/http { Request, Response, SignedIn }
import server/verbs { Verbs }
import ./access
import ./adjustable { NotAdjustable }
import ./adjustment { Adjustment }
import ./family { Flaw }
import ./refusal
import ./repair { Repair, merged }
import ./state { database, Draft, Reviewed, Revision, State }
import ./verdict { Refused }
import ./vision { Score }

pub fn add_routes(edit router: http.Router<Text>) {
  router.read("GET /drafts/:id/repair", show)
  router.with(http.Options { max_body: 2 << 20 }, group => {
    group.write("POST /drafts/:id/repair", save)
  })
}

data Summary is Json {
  reviewed: Reviewed,
  found: Bool,
  adjustments: List<Adjustment>,
  total: Score,
  search_finished: Bool,
}

fn respond(reviewed: Reviewed, repair: Repair) -> Response {
  http.json_of(200, Summary {
    reviewed,
    found: repair.found,
    adjustments: repair.adjustments,
    total: repair.adjustments.sum(it => it.lightness.abs()),
    search_finished: repair.search_finished,
  })
}

// An empty `adjust` lets nothing move, so it mustn't be read as one that's left out.
data Named { adjust: Text? = none }
Named is http.Query { null_is_none = false }

fn Named.places(self) -> List<Text>? {
  names = try @adjust
  if names.is_empty() { List<Text>() } else { names.split(',').map(name => copy name) }
}

fn repair_of(state: State, draft: Draft, named: List<Text>?) -> Repair {
  Repair.of(state.design(), draft.change, named) catch e {
    response = match e {
      Flaw(flaw) => refusal.respond(flaw)
      NotAdjustable(why) => refusal.not_adjustable(why)
    }

    fail Refused { response }
  }
}

fn show(_: SignedIn<Text>, request: Request, id: Str, named: Named) -> Response {
  database.read(request, state => {
    draft = error.found(state.drafts.get(id))
    repair = repair_of(state, draft, named.places()) catch refused { return refused.response }
    respond(Reviewed { draft: id, revision: draft.revision, based_on: state.latest() }, repair)
  })
}

data RepairRequest is Json { revision: Revision, based_on: Size, adjust: List<Text>? = none }

fn save(caller: SignedIn<Text>, request: Request, id: Str, sent: RepairRequest) -> Response {
  reviewed = Reviewed { draft: id, revision: sent.revision, based_on: sent.based_on }
  found = database.read(request, state => verdict.reach(() => {
    access.permit_edit(error.found(state.drafts.get(id)), caller.id, caller.role)
    repair_of(state, state.reviewed_draft(reviewed), sent.adjust)
  }))

  database.write(request, caller, (state, tx) => {
    // The draft may have been edited during the search, or another one released.
    _ = access.draft_to_edit(state, tx, id)
    current = state.reviewed_draft(reviewed)
    found.answer(repair => {
      if not repair.found { return refusal.no_repair(repair.search_finished) }
      if repair.adjustments.is_empty() { return respond(reviewed, repair) }

      revision = current.revision + 1
      change = Frozen.of(merged(current.change, repair.adjustments))
      state.drafts.put(id, Draft { ..current, revision, change })
      respond(Reviewed { ..reviewed, revision }, repair)
    })
  })
}
