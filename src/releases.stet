// The routes for making or restoring a release, and for reading what each one was made from.
import error
import json { Json }
import server/http { Request, Response, SignedIn, Staff }
import server/verbs { Verbs }
import ./design { Design }
import ./paging { Paging }
import ./refusal
import ./report { Report }
import ./review { Approved, Review }
import ./state { database, Release, Reviewed, State }

pub fn add_routes(edit router: http.Router<Text>) {
  router.write("POST /releases", release)
  router.write("POST /releases/:number/restore", restore)
  router.read("GET /releases", list)
  router.read("GET /releases/:number", show)
  router.read("GET /design", show_design)
}

data Summary is Json { release: Int, title: Text, author: Text?, released_at: Moment }

fn summary(number: Int, it: Release) -> Summary {
  Summary { release: number, title: it.title, author: it.author_name, released_at: it.released_at }
}

type Verdict = approved(Frozen<Approved>) | refused(Response) | stale(error.Error)

fn verdict(state: State, reviewed: Reviewed?, take design: Design) -> Verdict {
  review = Review.of(design) catch flaw { return :refused(refusal.respond(flaw)) }
  if review.approval() is some(approved) { return :approved(Frozen.of(approved)) }
  :refused(refusal.checks_failed(Report.of(state, reviewed, review)))
}

// The checks are made before the write, so that other writers don't wait for them. Every refusal is
// made inside it, so that a retry under an idempotency key gets its first answer.
fn release(designer: Staff<Text>, request: Request, reviewed: Reviewed) -> Response {
  found = database.read(request, state => {
    draft = state.reviewed_draft(reviewed) catch e { return Verdict.stale(e) }
    verdict(state, reviewed, state.design().changed_by(draft.change))
  })

  database.write(request, designer, (state, tx) => match found {
    :approved(approved) => {
      made = state.publish(tx, reviewed, approved)
      http.json_of(201, summary(state.latest(), made))
    }
    :refused(response) => response
    :stale(e) => fail e
  })
}

data Seen is Json { based_on: Size }

// The old themes are held to today's checks and visions, and are refused just as a draft would be.
fn restore(designer: Staff<Text>, request: Request, number: Int, seen: Seen) -> Response {
  found = database.read(request, state => {
    design = state.restored_design(number, seen.based_on) catch e { return Verdict.stale(e) }
    verdict(state, reviewed: none, design)
  })

  database.write(request, designer, (state, tx) => match found {
    :approved(approved) => {
      made = state.restore(tx, number, seen.based_on, approved)
      http.json_of(201, summary(state.latest(), made))
    }
    :refused(response) => response
    :stale(e) => fail e
  })
}

data Releases is Json { releases: List<Summary>, next: Text? }

fn list(_: SignedIn<Text>, request: Request, paging: Paging) -> Releases {
  database.read(request, state => {
    page = state.releases.all().reversed().page(paging.from, paging.limit, summary)
    Releases { releases: page.items, next: page.next }
  })
}

data ReleasedDesign is Json { release: Int, design: Design }

fn show(_: SignedIn<Text>, request: Request, number: Int) -> ReleasedDesign {
  database.read(request, state => {
    ReleasedDesign { release: number, design: error.found(state.releases.get(number)).design }
  })
}

fn show_design(_: SignedIn<Text>, request: Request) -> ReleasedDesign {
  database.read(request, state => ReleasedDesign {
    release: state.latest(),
    design: state.design(),
  })
}
