# Color themes, checked together

This is an HTTP service that keeps one family of color themes readable. It's made for a colorblind
designer whose themes inherit from, refer to and blend with one another, so that a change to one
color can spoil a theme that nobody was looking at.

Contributors draft changes. The designer sets contrast limits, pairs that must look different and
simulations of color vision, and can release a draft only if every theme still passes. When one
doesn't, the service says why in words and numbers, and suggests a lighter or darker color. Apps
fetch the released themes as plain color tables.

## Themes, checks and drafts

A *theme* gives each of its colors a name and a *formula*. It also has every color of its `parent`
that it doesn't define itself. One color of one theme, such as `base/accent`, is called a *place*.

| A formula | Means |
|-|-|
| `#rgb`, `#rrggbb`, `#rgba`, `#rrggbbaa` | That color, which is called a *plain* value |
| `accent` | This theme's accent, even if the formula is inherited |
| `base/accent` | The accent of the theme base |
| `mix(a, b, 20%)` | a, moved 20% toward b in sRGB |
| `fade(a, 60%)` | a, with 60% of its opacity |
| `over(a, b)` | a, painted on b |

Here a and b take one of the first three forms. To nest formulas, give the inner one a name.

A *check* says how far apart two colors have to be, and gives that limit as its `min`.

- A `contrast` check holds its `text` to a WCAG 2 ratio, from 1 to 21.
- A `difference` check holds two `colors` apart in Oklab, where black to white is 100 and about 2 is
  just noticeable.
- `on` lists the layers behind the colors, from the top down, and has to reach an opaque one. A
  difference between opaque colors needs none.
- A check covers every theme. With `"theme": "print"`, it covers that theme and its descendants.

A *vision* is a matrix that simulates a kind of color vision, and each check is made with typical
vision and with every matrix. A matrix multiplies linear RGB, so one that was made for gamma-encoded
sRGB gives other numbers than its author meant.

A *draft* has a `change`, which names only the themes, colors, visions and checks that it sets. A
null removes one. Releasing a draft applies its change to the latest *release*, and makes the next.

## Run it

Build the server and start it. The first start makes the designer's account.

    stet build
    DESIGNER_NAME=dee DESIGNER_PASSWORD='a long password' tmp/main

Then run this in another shell, where you need curl and Python 3:

```sh
url=http://127.0.0.1:8080
field() { python3 -c "import json, sys; print(json.load(sys.stdin)['$1'])"; }
token=$(curl -s $url/login --json '{"name": "dee", "password": "a long password"}' | field token)
api() { route=$1; shift; curl -s -w '\n' -H "Authorization: Bearer $token" "$url$route" "$@"; }

# Draft a family with its checks, release it, and fetch a theme as an app would.
id=$(api /drafts --json '{"title": "First themes", "change": {
  "themes": {
    "base": {"colors": {
      "page": "#fff", "accent": "#1a4fa0", "link": "accent", "panel": "fade(#000, 5%)",
      "good": "#0b6bcb", "bad": "#c62828"}},
    "sepia": {"parent": "base", "colors": {"page": "mix(base/page, #c90, 25%)"}}},
  "visions": {"deuteranopia":
    [[0.367, 0.861, -0.228], [0.280, 0.673, 0.047], [-0.012, 0.043, 0.969]]},
  "checks": {
    "links": {"kind": "contrast", "text": "link", "on": ["panel", "page"], "min": 4.5},
    "signals": {"kind": "difference", "colors": ["good", "bad"], "min": 15}}}}' | field id)
api /releases --json '{"draft": "'$id'", "revision": 1, "based_on": 0}'
curl -s -w '\n' $url/themes/sepia

# A lighter accent suits the base theme, but not sepia.
id=$(api /drafts --json '{"title": "Brighter links", "change":
  {"themes": {"base": {"colors": {"accent": "#2464c8"}}}}}' | field id)
api /drafts/$id/report
```

The second draft can't be released as it is. Among its numbers, its report says:

> In sepia, link (#2464c8, blue) is too hard to read on panel (#e6dab5, light yellow). The contrast
> is 4.03 with typical vision and 4.37 with deuteranopia, and needs to be at least 4.50.
>
> Darken accent in base by 2.52 points, from #2464c8 to #1c5cc0.

## Read a report

A *suggestion* mends one failure by moving one place to a lighter or darker *shade*. There are 100
points from black to white. A suggestion adjusts a color that the check compares, a layer that shows
through, or a plain color that one of those is made from. Colors that refer to the adjusted one, or
blend it, follow, even in other themes. A suggestion is left out if a theme that would inherit its
`to` doesn't have its `from`.

To take a suggestion, merge its `change` into the draft's own, theme by theme and color by color.
Each is checked alone, so ask for a new report afterward.

The words for colors are approximate, so a brown may be called "dark red". On Oklab's scale of 100, a
color whose lightness is at least 94 is named by its hue if its chroma is at least 1. Any other needs
a chroma of 2.5. With less, it's called black, gray or white.

A report also names what apps would gain or lose, which shows up a slip such as "brnad".
`added_themes` and `removed_themes` list the themes. For those that stay, `added_colors` and
`removed_colors` give the names that each table gains or loses, inherited ones included, as in
`{"base": ["badge"]}`. A theme with no such names is left out. `lifted_checks` lists the checks that
a theme would no longer be held to, as when a contributor gives it a new parent. None of this stops
a release.

**An old draft can undo a newer check, unreported.** A draft applies to the latest release, so a check
that it sets replaces one that has been tightened since. Compare it with `GET /design` first.

## Repair a whole draft

A *repair* is one set of adjustments with which nothing fails, and which moves the colors as few
points as it can in all. These calls go on from the example above:

```sh
api /drafts/$id/repair
api /drafts/$id/repair --json '{"revision": 1, "based_on": 1}'
api /releases --json '{"draft": "'$id'", "revision": 2, "based_on": 1}'
```

The first call saves nothing, and gives:

```json
{"reviewed": {"draft": "…", "revision": 1, "based_on": 1}, "found": true,
 "adjustments": [{"theme": "base", "color": "accent", "from": "#2464c8", "to": "#1c5cc0",
   "lightness": -2.52, "message": "Darken accent in base by 2.52 points, from #2464c8 to #1c5cc0."}],
 "total": 2.52, "search_finished": true}
```

The second merges those adjustments into the draft, and gives the same with the new revision. With
no adjustments, the revision stays. If nothing is found, it gets 422 `no_repair`. The third releases
the repaired draft.

A place can move only if its own theme defines it as a plain value. Colors that refer to it or blend
it follow. By default, those that the draft sets may move. To name the places instead, add
`?adjust=base/accent,base/page`, or post `adjust` as a list. An empty one lets nothing move, and a
name that can't move gets 422 `not_adjustable`.

**A repair may turn a light page dark,** if that's the least total. To keep a page as it is, pass an
`adjust` that leaves it out.

`search_finished` is true only if no repair has a smaller total or, when none is found, none exists.
The search has a fixed effort, which takes up to about five seconds, even at every limit.

- It tries the same shades as a suggestion, which come to 400 or so for each place.
- It finishes for two places in a family of five themes, 15 checks and three visions.
- Places that no checks tie together are searched separately, so hundreds of them finish, alone or
  in pairs. Some 15,000 different colors that all have to move use up the effort.
- Three places that are tied together usually finish, and four or more often don't. A page that may
  move ties together all that's checked on it.
- If the effort runs out, you get the best repair so far, which may be far from the least, or none.
  Naming fewer places then helps.

## Go back to an earlier release

If a release looks wrong in the apps, the designer restores an earlier one. `based_on` is the latest
release as they last saw it. This goes on from the example above, and undoes release 2:

```sh
api /releases/1/restore --json '{"based_on": 2}'
```

```json
{"release": 3, "title": "Back to release 1", "author": "dee", "released_at": "…"}
```

Release 3 has just the themes of release 1, with their parents and formulas, so apps get the same
tables as they did then. Checks and visions stay as they were in release 2. Open drafts stay too,
and now apply to release 3. A number that no release has gets 404, and a `based_on` that isn't the
latest gets 409 `family_changed`.

The old colors have to pass today's checks, with today's visions, or nothing is saved:

- If one fails, or needs a color that would go, you get 422 `checks_failed`. Its `report` is about
  the old themes, suggestions included, and has no `reviewed`.
- If one is for a theme that would go, you get 422 `unknown_reference`.

To go back anyway, first release a draft that loosens or removes that check or vision.

**A restore can lift a check from a theme, unreported.** It brings back the old parents, so a theme may
no longer descend from the one that a check is for.

## Routes

Nobody signs up. The designer invites contributors, and apps need no account.

| Route | For | Does |
|-|-|-|
| `GET /themes` | Anyone | Gives the latest release's number and themes |
| `GET /themes/:theme` | Anyone | Gives its table, as in `{"page": "#ffffff"}`, with an ETag |
| `GET /releases/:number/themes/:theme` | Anyone | The same, from one release |
| `POST /join` | The invited | Takes a `code` and a new `password` |
| `POST /login` | Anyone | Takes a `name` and `password`, and gives a bearer `token` |
| `POST /logout`, `PUT /password` | Signed in | The second takes `old_password` and `new_password` |
| `GET /design`, `GET /releases/:number` | Signed in | Gives a release's formulas, visions and checks |
| `GET /releases`, `GET /drafts` | Signed in | Lists `limit` of them. Pass `next` as `from` for more |
| `POST /drafts`, `GET /drafts/:id` | Signed in | Saves or gives a `title` and a `change` |
| `PUT /drafts/:id` | Author, designer | Replaces them. Send the `revision` that you started from |
| `DELETE /drafts/:id` | Author, designer | Discards the draft |
| `GET /drafts/:id/themes/:theme` | Signed in | Previews a table |
| `GET /drafts/:id/report` | Signed in | Describes failures. Narrow them by `?theme=` and `?check=` |
| `GET /drafts/:id/repair` | Signed in | Shows a repair. Name its places by `?adjust=` |
| `POST /drafts/:id/repair` | Author, designer | Saves it. Takes `revision`, `based_on` and any `adjust` |
| `POST /releases` | Designer | Takes a report's `reviewed`, and releases that draft |
| `POST /releases/:number/restore` | Designer | Takes `based_on`, and releases those themes again |
| `POST /people` | Designer | Invites a contributor by `name`, and gives the `code` |
| `GET /people`, `DELETE /people/:id` | Designer | Lists people, or removes a contributor or an earlier designer |

Only the designer puts checks or visions in a draft. A contributor who then edits it sends them back
with the same values, nulls included, and gets 403 `designer_only` for adding, altering or dropping
any.

A refusal has an `error` and a `message`. With 422, `circular_reference` has the whole `loop` too,
and `checks_failed` has the `report`. With 409, `draft_changed` and `family_changed` mean that you
should look again. A write can be retried under an `Idempotency-Key`, and gets its first answer. But a
retried invitation gets 409 `already_done`, and so does a repair whose answer was over 1 MiB.

## Limits

- A family has at most 50 themes, 1,000 color names, 500 checks and 12 visions, and a check has at
  most 16 layers.
- A name is a letter, then up to 63 ASCII letters, digits, dots, hyphens or underscores. Case
  matters, and no vision may be named "typical".
- A percentage is whole, a check's limit has at most two decimal places, and a matrix's numbers are
  from -100 to 100.
- Each person may have 100 drafts, and a title may have 500 bytes.
- The body for a draft or a repair may have 2 MiB. An address and its headers may have 32 KiB in all.

At all of those limits, a release or a restore takes under a second, and a report with suggestions
takes a few. Chains of thousands of references can make a report time out.

## Settings and data

The server listens on `HOST` (127.0.0.1) and `PORT` (8080), and saves in `DATA` (data/). Every release
is kept for good, with all of its formulas and tables, so the disk grows by the size of the family
each time.

Drafts and releases are read from the disk when they're needed, so they can come to more than the
server's memory. That uses Stet's tables on disk, which are experimental, and hold up to 350 MB of the
disk in reserve. An older build that kept them in memory can't open `DATA` afterward, so back it up
before you move on from one.

## If a designer's password is lost or stolen

Stop the server, and start it on the same data with a name that no account has had:

    DESIGNER_NAME=eve DESIGNER_PASSWORD='another long password' tmp/main

That adds a designer, and removes nobody. A name that's taken, even by an invitation, or that an
earlier designer had, only logs a warning, and no password is reset. Then sign in, and remove the old
account:

```sh
token=$(curl -s $url/login --json '{"name": "eve", "password": "another long password"}' | field token)
dee=$(api /people | python3 -c "import json, sys
print(*(it['id'] for it in json.load(sys.stdin)['people'] if it['name'] == 'dee'))")
api /people/$dee -X DELETE
```

Their tokens and password stop working, even after a start with their name. Their drafts stay, and
their releases keep their author. A designer can remove any whose account was made before their own,
and gets 403 `outranked` for themselves or a later one.

After a theft, also remove anyone in `/people` whom you don't know, even if they haven't joined, since
the thief's invitations still work. Then look over the recent releases, checks and drafts.

## What's proved, and what's only tested

**These rules are proved.**
- In every release, every theme meets every check that covers it, on its layers and with every
  vision. A check that can't be measured isn't met.
- A release has a table for each of its themes, with just that theme's own and inherited colors, each
  with the value of its formula. Releases are numbered with no gaps, and never change.
- The table that's looked up for an app is the saved one, and no open draft affects an app's answers.
- A change sets or removes what it names, and leaves all else alone.
- A loop of parents or of colors is never released. A refusal's `loop` is real and whole, and a parent
  or a color that's called unknown really is.
- Only a designer releases or restores, and only on top of the release that they named. A draft is
  released only at the revision that they named, and every edit makes a new one. A restore changes
  no draft.
- A contributor changes only their own drafts, starts none with a check or a vision, and never adds,
  alters or drops one by an edit.
- A report passes exactly when nothing fails, and each check that it lists as failed really fails. It
  names exactly the themes that apps would gain or lose, and the colors in the themes that stay.
- A suggestion's `change`, `to` and `message` agree on one color for one place, and every theme that
  would get its `to` has its `from`.
- A repair moves only plain values that were allowed to move. Merging it gives them the colors that
  it shows, and leaves every other formula, parent, check and vision alone.

**These are checked on every call,** and it's proved that nothing gets past those checks.
- A release saves just the themes, checks and visions that passed. For a restore, those are the old
  themes and tables, with the latest checks and visions.
- With a suggestion's color, in whole values, its check passes, and so does each that passed before.
- With a repair that's found merged into its draft, no check fails.

The limit of 100 drafts is checked on every write too, but isn't proved.

**The proofs have limits.** They trust the libraries for the store, Maps and JSON. They don't say that
a good request is accepted, or that it won't panic or run out of time. That a saved release passes and
never changes, and who may change drafts and releases, are proved for every route. The rest is proved
of the code that the routes call. The proofs start from an empty store, and releases on the disk
aren't checked again, even if a later version of the program measures differently.

**Everything else is only tested.**
- The arithmetic of blends, simulations, contrast and difference is compared, for random families,
  with a model that shares no code with the program. So are reading formulas and writing colors.
- Random histories of drafts, releases, restores and power failures are compared with that model, to
  test that routes read requests, pass on the right values and send the right replies.
- Tests check that a suggestion is found wherever one could be, in the right order and with the
  nearest shade, and that shades keep their hue, their opacity and as much vividness as they can.
- A repair's search is compared with trying every combination of a few shades. How both searches
  spend their effort, and what `search_finished` says, are tested too.
- Examples cover the rest of what reports and repairs say, saving the repair that was shown, the order
  of refusals, and refusing a draft that has a loop or an unknown reference, or is over a limit.
- Simulated servers test signing in, inviting and removing people, and retries. They also test that a
  release is whole and is kept through races, crashes and disk faults.
- Scripts give the built server a family at every limit, and more data than its memory holds.
