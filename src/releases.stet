// The routes for making or restoring a release, and for reading what each one was made from.
import error
import json { Json }
import server/http { Request, Response, SignedIn, Staff }
import server/verbs { Verbs }
import ./design { Design }
import ./paging { Paging }
import ./refusal
import ./report { Report }
import ./review { Approved, Review }
import ./state { database, Release, Reviewed, State }
import ./verdict { Refused }

pub fn add_routes(edit router: http.Router<Text>) {
  router.write("POST /releases", release)
  router.write("POST /releases/:number/restore", restore)
  router.read("GET /releases", list)
  router.read("GET /releases/:number", show)
  router.read("GET /design", show_design)
}

data Summary is Json { release: Int, title: Text, author: Text?, released_at: Moment }

fn summary(number: Int, it: Release) -> Summary {
  Summary { release: number, title: it.title, author: it.author_name, released_at: it.released_at }
}

fn release(designer: Staff<Text>, request: Request, reviewed: Reviewed) -> Response {
  review_and_release(designer, request, :draft(reviewed))
}

data Seen is Json { based_on: Size }

// The old themes are held to today's checks and visions, and are refused just as a draft would be.
fn restore(designer: Staff<Text>, request: Request, number: Int, seen: Seen) -> Response {
  review_and_release(designer, request, :earlier_release(number, seen.based_on))
}

// What the next release is made from.
type Source = draft(Reviewed) | earlier_release(number: Int, based_on: Size)

fn review_and_release(designer: Staff<Text>, request: Request, source: Source) -> Response {
  found = database.read(request, state => verdict.reach(() => approve(state, source)))
  database.write(request, designer, (state, tx) => found.answer(approved => {
    made = match source {
      :draft(reviewed) => state.publish(tx, reviewed, approved)
      :earlier_release(number, based_on) => state.restore(tx, number, based_on, approved)
    }

    http.json_of(201, summary(state.latest(), made))
  }))
}

fn approve(state: State, source: Source) -> Approved {
  design = match source {
    :draft(reviewed) => state.drafted_design(reviewed)
    :earlier_release(number, based_on) => state.restored_design(number, based_on)
  }

  review = Review.of(design) catch flaw { fail Refused { response: refusal.respond(flaw) } }
  if review.approval() is some(approved) { return approved }

  reviewed: Reviewed? = if source is :draft(it) { it } else { none }
  fail Refused { response: refusal.checks_failed(Report.of(state, reviewed, review)) }
}

data Releases is Json { releases: List<Summary>, next: Text? }

fn list(_: SignedIn<Text>, request: Request, paging: Paging) -> Releases {
  database.read(request, state => {
    page = state.releases.all().reversed().page(paging.from, paging.limit, summary)
    Releases { releases: page.items, next: page.next }
  })
}

data ReleasedDesign is Json { release: Int, design: Design }

fn show(_: SignedIn<Text>, request: Request, number: Int) -> ReleasedDesign {
  database.read(request, state => {
    ReleasedDesign { release: number, design: error.found(state.releases.get(number)).design }
  })
}

fn show_design(_: SignedIn<Text>, request: Request) -> ReleasedDesign {
  database.read(request, state => ReleasedDesign {
    release: state.latest(),
    design: state.design(),
  })
}
