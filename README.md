# Color themes, checked together

An HTTP service for one family of color themes that inherit from, refer to and blend with one
another. Contributors draft changes. The designer sets contrast limits, pairs that must look
different and simulations of color vision, and can release a draft only if every theme still
passes. Apps fetch the released themes as plain color tables.

## Run it

    stet build
    DESIGNER_NAME=dee DESIGNER_PASSWORD='a long password' tmp/main

It listens on `HOST` (127.0.0.1) and `PORT` (8080), and saves in `DATA` (data/). Drafts and releases
are read from there when they're needed, so they can come to more than its memory. That uses Stet's
tables on disk, which are experimental, and hold up to 350 MB of the disk in reserve. A build that
keeps them in memory can't open `DATA` afterward, so back it up before you move on from one.

The designer's account is made at the first start. Then, in another shell:

```sh
url=http://127.0.0.1:8080
field() { python3 -c "import json, sys; print(json.load(sys.stdin)['$1'])"; }
token=$(curl -s $url/login --json '{"name": "dee", "password": "a long password"}' | field token)
api() { path=$1; shift; curl -s -H "Authorization: Bearer $token" $url$path "$@"; }

# Draft a family with its checks, and release it.
id=$(api /drafts --json '{"title": "First themes", "change": {
  "themes": {
    "base": {"colors": {
      "page": "#fff", "accent": "#1a4fa0", "link": "accent", "panel": "fade(#000, 5%)",
      "good": "#0b6bcb", "bad": "#c62828"}},
    "sepia": {"parent": "base", "colors": {"page": "mix(base/page, #c90, 25%)"}}},
  "visions": {"deuteranopia":
    [[0.367, 0.861, -0.228], [0.280, 0.673, 0.047], [-0.012, 0.043, 0.969]]},
  "checks": {
    "links": {"kind": "contrast", "text": "link", "on": ["panel", "page"], "min": 4.5},
    "signals": {"kind": "difference", "colors": ["good", "bad"], "min": 15}}}}' | field id)
api /releases --json '{"draft": "'$id'", "revision": 1, "based_on": 0}'
curl -s $url/themes/sepia

# A lighter accent suits the base theme, but not sepia.
id=$(api /drafts --json '{"title": "Brighter links", "change":
  {"themes": {"base": {"colors": {"accent": "#2464c8"}}}}}' | field id)
api /drafts/$id/report
```

Among its numbers, that report says:

> In sepia, link (#2464c8, blue) is too hard to read on panel (#e6dab5, light yellow). The contrast
> is 4.03 with typical vision and 4.37 with deuteranopia, and needs to be at least 4.50.
>
> Darken accent in base by 2.52 points, from #2464c8 to #1c5cc0.

Each suggestion has a `change`, to merge into the draft's own, theme by theme and color by color. It
adjusts a color that the check compares, a layer that shows through, or a plain color that one of
those is made from. Colors that refer to the adjusted one, or blend it, follow. A suggestion is left
out if a theme that would inherit its `to` doesn't have its `from`.

The names of colors are approximate, so a brown may be called "dark red". On Oklab's scale of 100, a
color whose lightness is at least 94 is named by its hue if its chroma is at least 1. Any other needs
a chroma of 2.5. With less, it's called black, gray or white.

A report also names what apps would gain or lose, which shows up a slip such as "brnad".
`added_themes` and `removed_themes` list the themes. For those that stay, `added_colors` and
`removed_colors` give the names that each table gains or loses, inherited ones included, as in
`{"base": ["badge"]}`. A theme with no such names is left out. None of this stops a release.

**An old draft can undo a newer check, unreported.** A draft applies to the latest release, so a check
that it sets replaces one that has been tightened since. Compare it with `GET /design` first.

## Repair a whole draft

A suggestion mends one failure. A repair is one set of adjustments with which nothing fails, and
which moves the colors as few points as it can in all. To go on from above:

```sh
api /drafts/$id/repair
api /drafts/$id/repair --json '{"revision": 1, "based_on": 1}'
api /releases --json '{"draft": "'$id'", "revision": 2, "based_on": 1}'
```

The first call saves nothing, and gives:

```json
{"reviewed": {"draft": "…", "revision": 1, "based_on": 1}, "found": true,
 "adjustments": [{"theme": "base", "color": "accent", "from": "#2464c8", "to": "#1c5cc0",
   "lightness": -2.52, "message": "Darken accent in base by 2.52 points, from #2464c8 to #1c5cc0."}],
 "total": 2.52, "search_finished": true}
```

The second merges those adjustments into the draft, and gives the same with the new revision. With
no adjustments, the revision stays. If nothing is found, it gets 422 `no_repair`.

A place, such as `base/accent`, can move only if that theme itself defines it as a plain `#` value.
Colors that refer to it or blend it follow. By default, those that the draft sets may move. To name
the places instead, add `?adjust=base/accent,base/page`, or post `adjust` as a list. An empty one
lets nothing move, and a name that can't move gets 422 `not_adjustable`. A GET's address and headers
have 32 KiB in all, and a POST's body 2 MiB.

**A repair may turn a light page dark,** if that's the least total. To keep a page as it is, pass an
`adjust` that leaves it out.

`search_finished` is true only if no repair has a smaller total or, when none is found, none exists.
The search has a fixed effort, which takes up to about five seconds, even at every limit.

- It tries the same shades as a suggestion, which come to 400 or so for each place.
- It finishes for two places in a family of five themes, 15 checks and three visions.
- Places that no checks tie together are searched separately, so hundreds of them finish, alone or
  in pairs. Some 15,000 different colors that all have to move use up the effort.
- Three places that are tied together usually finish, and four or more often don't. A page that may
  move ties together all that's checked on it.
- If the effort runs out, you get the best repair so far, which may be far from the least, or none.
  Naming fewer places then helps.

## Go back to an earlier release

If a release looks wrong in the apps, the designer restores an earlier one. `based_on` is the latest
release as they last saw it. To go on from above, and undo release 2:

```sh
api /releases/1/restore --json '{"based_on": 2}'
```

```json
{"release": 3, "title": "Back to release 1", "author": "dee", "released_at": "…"}
```

Release 3 has just the themes of release 1, with their parents and formulas, so apps get the same
tables as they did then. Checks and visions stay as they were in release 2. Open drafts stay too,
and now apply to release 3. A number that no release has gets 404, and a `based_on` that isn't the
latest gets 409 `family_changed`.

The old colors have to pass today's checks, with today's visions, or nothing is saved:

- If one fails, or needs a color that would go, you get 422 `checks_failed`. Its `report` is about
  the old themes, suggestions included, and has no `reviewed`.
- If one is for a theme that would go, you get 422 `unknown_reference`.

To go back anyway, first release a draft that loosens or removes that check or vision.

**A restore can lift a check from a theme, unreported.** It brings back the old parents, so a theme may
no longer descend from the one that a check is for.

## If a designer's password is lost or stolen

Stop the server, and start it on the same data with a name that no account has had:

    DESIGNER_NAME=eve DESIGNER_PASSWORD='another long password' tmp/main

That adds a designer, and removes nobody. A name that's taken, or that an earlier designer had, only
logs a warning, and no password is reset. Then sign in, and remove the old account:

```sh
token=$(curl -s $url/login --json '{"name": "eve", "password": "another long password"}' | field token)
api /people                      # Find dee's id.
api /people/THAT_ID -X DELETE
```

Their tokens and password stop working, even after a start with their name. Their drafts stay, and
their releases keep their author. A designer can remove any whose account was made before their own,
and gets 403 `outranked` for themselves or a later one.

After a theft, also remove anyone in `/people` whom you don't know, even if they haven't joined, since
the thief's invitations still work. Then look over the recent releases, checks and drafts.

## Themes and checks

A draft's `change` names only the themes, colors, visions and checks that it sets. A null removes
one. A theme has every color of its `parent` that it doesn't define itself.

| A color | Is |
|-|-|
| `#rgb`, `#rrggbb`, `#rgba`, `#rrggbbaa` | That color |
| `accent` | This theme's accent, even if the formula is inherited |
| `base/accent` | The accent of the theme base |
| `mix(a, b, 20%)` | a, moved 20% toward b in sRGB |
| `fade(a, 60%)` | a, with 60% of its opacity |
| `over(a, b)` | a, painted on b |

Here a and b take one of the first three forms. To nest formulas, give the inner one a name.

- A `contrast` check holds its `text` to a WCAG 2 ratio, from 1 to 21.
- A `difference` check holds two `colors` apart in Oklab, where black to white is 100 and about 2 is
  just noticeable.
- `on` lists the layers behind the colors, from the top down, and has to reach an opaque one. A
  difference between opaque colors needs none.
- A check covers every theme. With `"theme": "print"`, it covers that theme and its descendants.
- Each check is made with typical vision and with every matrix, which multiplies linear RGB.

## Routes

| Route | For | Does |
|-|-|-|
| `GET /themes` | Anyone | Gives the latest release's number and themes |
| `GET /themes/:theme` | Anyone | Gives its table, as in `{"page": "#ffffff"}`, with an ETag |
| `GET /releases/:number/themes/:theme` | Anyone | The same, from one release |
| `POST /join` | The invited | Takes a `code` and a new `password` |
| `POST /login` | Anyone | Takes a `name` and `password`, and gives a bearer `token` |
| `POST /logout`, `PUT /password` | Signed in | The second takes `old_password` and `new_password` |
| `GET /design`, `GET /releases/:number` | Signed in | Gives a release's formulas, visions and checks |
| `GET /releases`, `GET /drafts` | Signed in | Lists `limit` of them. Pass `next` as `from` for more |
| `POST /drafts`, `GET /drafts/:id` | Signed in | Saves or gives a `title` and a `change` |
| `PUT /drafts/:id` | Author, designer | Replaces them. Send the `revision` that you started from |
| `DELETE /drafts/:id` | Author, designer | Discards the draft |
| `GET /drafts/:id/themes/:theme` | Signed in | Previews a table |
| `GET /drafts/:id/report` | Signed in | Describes failures. Narrow them by `?theme=` and `?check=` |
| `GET /drafts/:id/repair` | Signed in | Shows a repair. Name its places by `?adjust=` |
| `POST /drafts/:id/repair` | Author, designer | Saves it. Takes `revision`, `based_on` and any `adjust` |
| `POST /releases` | Designer | Takes a report's `reviewed`, and releases that draft |
| `POST /releases/:number/restore` | Designer | Takes `based_on`, and releases those themes again |
| `POST /people` | Designer | Invites a contributor by `name`, and gives the `code` |
| `GET /people`, `DELETE /people/:id` | Designer | Lists people, or removes a contributor or an earlier designer |

Only the designer puts checks or visions in a draft. A contributor who then edits it sends them back
with the same values, nulls included, and gets 403 `designer_only` for adding, altering or dropping
any.

A refusal has an `error` and a `message`. With 422, `circular_reference` has the whole `loop` too,
and `checks_failed` has the `report`. With 409, `draft_changed` and `family_changed` mean that you
should look again. A write can be retried under an `Idempotency-Key`.

## What's proved, and what isn't

A *design* is a family's themes, checks and visions. To *review* one is to work out its tables and
make all of its checks.

**Proved**
- In every release, every theme meets every check that covers it, with typical vision and each
  simulation. That includes which themes a check covers, and which layers it paints in which order.
  Only opaque colors are measured, and a check that can't be measured isn't met.
- A release has all of its design's tables and no others. Releases are numbered with no gaps, and
  never change.
- A theme's table has just its own and inherited colors, each with the value of its formula.
- A change sets or removes what it names, and leaves all else alone.
- A family with a loop of parents or of colors is never released. A refusal's `loop` is a real one,
  with every step, once round. A parent or a color that's called unknown really is.
- A draft's release is refused unless its revision and the latest release are the ones that the
  designer named, and an edited draft always has a new revision.
- A restore is refused unless the latest release is the one that the designer named. It changes no
  draft or earlier release.
- Only the designer releases or restores. A contributor changes only their own drafts, starts none
  with a check or a vision, and never adds, alters or drops one by an edit.
- A report's `passes` is true exactly when nothing fails, and each check that it lists as failed in
  a theme really fails there.
- However it's narrowed, a report names exactly the themes that apps would gain or lose, and the
  colors that they'd gain or lose in the themes that stay.
- Every theme that would get a suggestion's `to`, as its own or by inheritance, has its `from` there
  in the draft.
- A repair adjusts only plain values, at places that were named or else that the draft sets. Merging
  it gives those places the colors that it shows, and leaves every other color's definition, and
  every parent, check and vision, as the draft had it. One that isn't found has no adjustments.
- The table that's looked up for an app is the saved one. No draft makes a difference to it, to the
  list of themes or to a refusal.

**Where the proofs stop**
- They don't show that the formulas for a blend, a simulation, a contrast and a difference are right.
- They leave out reading a request, signing in and sending the reply. They trust the libraries for
  the store, Maps and JSON.
- Whatever the route, a saved release passes its checks and never changes, and nobody does more than
  they may. The rest is proved of the code that the routes call. That a route hands it the right
  draft, release and numbers is only tested.
- They cover calls that return. None says that a request won't panic or run out of time, or that a
  good one is accepted.
- The proof about every saved release starts from an empty store. Releases that are already on the
  disk aren't reviewed again, even if a later version of the program measures differently.

**Checked on every call**
- A draft is reviewed before the write that releases it. That write applies the draft to the latest
  release again, and saves nothing unless it gets the design that passed.
- A restore is reviewed before its write too. That write saves nothing unless the design that passed
  has the restored release's themes and tables, and the latest one's checks and visions. It's proved
  that the new release then has just those, and that every release comes from a draft or a restore.
- A suggestion's `change` is applied in whole values, and the whole family is reviewed with it. It's
  proved that a suggestion is only shown if its check then passes, along with every check that
  passed before. Its `change`, `to` and `message` are proved to agree on one color for one place.
- A repair is merged into its draft, and the whole family is reviewed with it. It's proved that none
  is called found unless that review has no failure.
- A write is refused if it would give anyone over 100 drafts. That limit isn't proved.

**Only tested**
- Reading a request and its formulas, writing a color as text, and the numbers for blends,
  simulations, contrast and difference. Drawn families are compared with a model that's written from
  this page and shares no code with the program: their tables, loops, verdicts and measurements.
- That each route passes on the right values and accepts what it should. Drawn histories of drafts,
  releases, restores and power failures are compared with that model, and an app's replies are
  compared with and without a draft.
- A restore's title and author, which refusal it gets first, and that a retry makes it just once.
- That a contributor's edit is accepted with the saved checks and visions, however they're spelled,
  and which refusal an edit gets first.
- That a report counts and describes the failures that it should, and the rest of it: its words and
  numbers, `changed_themes`, `lifted_checks` and the order of its names.
- That merging a suggestion into its draft has the effect that was checked, that one is found for
  each place that could mend the check, their order, and a suggestion's direction and points. Also
  that it's the nearest of the shades that are tried, how a report shares its effort, and
  `search_finished`.
- That shades keep a color's hue and opacity, and as much of its vividness as a screen can show.
- The search for a repair: that it finds one, that its colors are shades, that its total is the
  least, `search_finished` and its limits. Drawn families are compared with trying every combination
  of a few shades. The order and wording of the adjustments are only tested too, and so is that the
  POST saves what the GET shows, or gives the right refusal.
- That a draft with a loop or an unknown reference can't be saved. That a check for an unknown theme
  is refused, and so is a family that's over a limit.
- Signing in, and that only the designer invites or removes people. That only a later designer
  removes one, and that a removed one can do nothing more.
- That a release is whole and is kept, through races, crashes and disk faults.
- That drafts and releases are still saved and read once they come to more than the server's memory.
- One family at every limit in NOTES.md. A release or a restore of it takes under a second, and a
  report with suggestions takes a few. Chains of thousands of references can make a report time out.
