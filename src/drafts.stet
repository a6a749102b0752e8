// The routes for drafts. A draft may fail checks, but it's refused if it can't be resolved.
import error
import format
import json { Json }
import server/http { Request, Response, SignedIn }
import server/members
import server/verbs { Verbs }
import ./access
import ./design { Change }
import ./family { Flaw }
import ./paging { Paging }
import ./refusal
import ./state { database, Draft, Revision, Title }

pub fn add_routes(edit router: http.Router<Text>) {
  router.read("GET /drafts", list)
  router.read("GET /drafts/:id", show)
  router.write("DELETE /drafts/:id", discard)
  router.with(http.Options { max_body: 2 << 20 }, group => {
    group.write("POST /drafts", create)
    group.write("PUT /drafts/:id", revise)
  })
}

data Summary is Json { id: Text, title: Text, author: Text?, revision: Int }

// The author has no name once they've been removed.
fn summary(everyone: members.Members, id: Str, draft: Draft) -> Summary {
  Summary {
    id,
    title: draft.title,
    author: everyone.get(draft.author)?.name,
    revision: draft.revision,
  }
}

data Drafts is Json { drafts: List<Summary>, next: Text? }

fn list(_: SignedIn<Text>, request: Request, paging: Paging) -> Drafts {
  everyone = database.members()
  database.read(request, state => {
    page = state.drafts.all().page(paging.from, paging.limit, (id, it) => summary(everyone, id, it))
    Drafts { drafts: page.items, next: page.next }
  })
}

data WholeDraft is Json { summary: format.Flat<Summary>, change: Change }

fn show(_: SignedIn<Text>, request: Request, id: Str) -> WholeDraft {
  everyone = database.members()
  database.read(request, state => {
    draft = error.found(state.drafts.get(id))
    WholeDraft { summary: format.Flat(summary(everyone, id, draft)), change: draft.change }
  })
}

// This is too slow to do inside a write. If a release comes between the two, no harm is done,
// since a draft is reviewed again whenever it's used.
fn flaw_in(request: Request, change: Change) -> Flaw? {
  database.read(request, state => {
    _ = state.review(change) catch flaw { return flaw }
    none
  })
}

data NewDraft is Json { title: Title, change: Change }

fn create(caller: SignedIn<Text>, request: Request, sent: NewDraft) -> Response {
  found = flaw_in(request, sent.change)
  database.write(request, caller, (state, tx) => {
    access.permit_change(tx, sent.change, saved: Change {})
    if found is some(flaw) { return refusal.respond(flaw) }

    id = tx.new_id()
    draft = Draft {
      author: tx.user_id,
      title: sent.title,
      revision: 1,
      change: Frozen.of(sent.change),
    }

    state.drafts.insert(id, draft)
    http.json_of(201, summary(tx.members, id, draft))
  })
}

// `revision` is the one that the caller started from, so that nobody's edit is overwritten unseen.
data RevisedDraft is Json { title: Title, revision: Revision, change: Change }

fn revise(caller: SignedIn<Text>, request: Request, id: Str, sent: RevisedDraft) -> Response {
  found = flaw_in(request, sent.change)
  database.write(request, caller, (state, tx) => {
    current = access.draft_to_edit(state, tx, id)

    // This comes first, since an author who's behind may not have seen the designer's checks.
    current.expect_revision(sent.revision)
    access.permit_change(tx, sent.change, saved: current.change)
    if found is some(flaw) { return refusal.respond(flaw) }

    draft = Draft {
      ..current,
      title: sent.title,
      revision: current.revision + 1,
      change: Frozen.of(sent.change),
    }

    state.drafts.put(id, draft)
    http.json_of(200, summary(tx.members, id, draft))
  })
}

fn discard(caller: SignedIn<Text>, request: Request, id: Str) -> Response {
  database.write(request, caller, (state, tx) => {
    _ = access.draft_to_edit(state, tx, id)
    state.drafts.remove(id)
    http.empty(204)
  })
}
