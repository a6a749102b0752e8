# Reviews

## 2027-01-08, after restores were added

### Bugs
**1. A pure blue that has to be darker gets a much duller color than it needs, and moves too far.**
On a new server, the designer drafts a browser's default link color:

```json
{"title": "Links", "change": {
  "themes": {"base": {"colors": {"link": "#0000ee", "page": "#ddd"}}},
  "checks": {"links": {"kind": "contrast", "text": "link", "on": ["page"], "min": 7}}}}
```

The contrast is 6.91, and the report's suggestion for link should be #0000eb. That passes, has the
same hue in Oklab, is 0.41 points darker, and keeps nearly all of the vividness (a chroma of 29.4,
from 29.7). NOTES.md says that a suggestion "loses vividness only where a screen can't show it".

The report says "Darken link in base by 1.52 points, from #0000ee to #002acc", whose chroma is 24.3.
That passes too, but it's a visibly different blue. A repair with `adjust` of `base/link` saves the
same color, with `search_finished` true. Other pure blues do the same, and #ee0000 and #008000 don't:

| Link | Page | Limit | Got | The same hue passes at |
|-|-|-|-|-|
| #0000ff | #f4ecd8 | 7.5 | #002dd8, 2.01 points | #0000f9, 0.81 points |
| #000080 | #888 | 4.6 | #001068, 1.83 points | #00007b, 0.76 points |

### For the owner to decide
- **A restore can lift a check from a theme without a word.** Release `sepia` with the parent base,
  beside a theme `hc`. Then give sepia the parent hc, and add a check of link on page at 7 for hc.
  Restoring the earlier release gets 201, and sepia's link is back at 6.68. A contributor's draft can
  do the same, but its report has `lifted_checks`. A restore has no preview, and its 201 doesn't say.
- **Today's checks can block going back.** Add a color with a check on it, and a restore of any release
  from before gets 422. It takes a release that drops the check first, though the ticket wants one
  call, and wants checks kept. This is the open question in NOTES.md.
- **An old draft can undo newer checks unseen.** The designer drafts `links` at 4.5, releases another
  draft that raises it to 6, and comes back to the first. Its report passes and lists nothing, though
  releasing it would lower the limit again. A report doesn't show that a vision would go, either.
- **A designer's account can never be removed or reset.** Starting with a new `DESIGNER_NAME` makes a
  second designer, which gets round a lost password, though README.md doesn't say so. But removing the
  first gets 403 `outranked`, and its token still restores releases. So a stolen account stays.
- **A report's time isn't bounded by the limits.** Take 50 themes, each the parent of the next. The
  first has c0 #8888, page #fff, and c1 to c998 that each refer to the one before. In each other
  theme, c0 refers to its parent's c998. With 100 failing checks, each on 15 of those colors and the
  page, the report gets 504 after 30 seconds, and the release gets 503 in place of 422. A report
  that's narrowed to one failure takes 4 seconds. No real family has a chain of 50,000 references,
  so this isn't counted as a bug.

### Tried, with nothing else found
- 2,260 drawn families against a new model: tables, failures, 9,220 suggestions, and repairs. Some
  400 repairs were compared with every combination of shades, and the other finished ones with a
  sample.
- Repairs of chart palettes of up to eight colors, of 300 pairs and of 10,000 places. Apps were still
  served at once during 12 searches.
- Odd formulas, numbers, names, queries and repeated keys. A contrast of 21 and a difference of 100.
- Strangers, other contributors and removed ones. ETags, requests from another site, and paging.
- Retries under one key, at once and across a restart. Releases, restores and edits that race.
- Eight kills during restores, a second server on the same data, and a journal cut short. No
  acknowledged release was lost, and in the last two cases the server refuses to start.
- A family at every limit, with the longest names and a 17 MB design, through 71 releases. Listing 50
  of those takes over 3 seconds.

## 2027-01-08, a second look at the same program

### Bugs
**1. A suggestion to darken one theme's color turns another theme's from red to blue, without a word.**
Release this:

```json
{"themes": {
  "base": {"colors": {"page": "#fff", "brand": "#1a4fa0", "link": "mix(brand, page, 10%)"}},
  "red": {"parent": "base", "colors": {"brand": "#b00020"}}},
 "checks": {"links": {"kind": "contrast", "text": "link", "on": ["page"], "min": 4.5}}}
```

Red's link is #b81a36. Then draft brand #2f6fd6 in base. Only base changes, and only base fails.

Whatever is suggested, red's link should stay red, or else the suggestion should say that it won't.
SPEC.md asks for lightness adjustments, and NOTES.md says that a suggestion keeps a color's hue and is
"for the theme that fails". It does let one replace a formula there, but says nothing of recoloring
other themes, and a colorblind designer may not see that it has.

The report's only suggestion is "Darken link in base by 2.58 points, from #447dda to #3d75d1." With
its `change` merged, the draft is released, and `GET /themes/red` has brand #b00020 and link #3d75d1,
which is blue. With a plain `"link": "brand"` and brand #3b78e0, the second of two suggestions does the
same, though both read "by 1.58 points, from #3b78e0 to #3673db". The only hint is that the next
report has red in `changed_themes`.

### For the owner to decide
- **A blend that fails may get no suggestion, though a small one would mend it.** `light` has accent
  #0550ae, label #fff and hover `mix(accent, label, 15%)`. Its child `dark` has accent #79c0ff and label
  #0d1117, and a check holds label on hover to 4.5. A draft of accent #0969da in light fails, with no
  suggestions and `search_finished` true. Darkening that accent by 3.46 points mends it, as a repair
  finds. NOTES.md lets a suggestion move only the colors that the check names.
- **A repair can turn a light theme dark.** Draft a theme with page #fff, and #4caf50, #ff9800, #03a9f4,
  #9e9e9e and #ffc107 each held to 4.5 on it. The repair makes the page #363636, since its total of 67.64
  points is less than the 86.65 for darkening the five. A POST saves that, unless `adjust` leaves it out.
- **Pale reds and greens are called gray.** A report says "error (#ffebee, light gray) looks too much
  like ok (#e8f5e9, light gray)" of two common alert backgrounds. #fef2f2 and #f0fdf4 are both "white",
  and the browns #5d4037 and #6d4c41 are "dark red". The designer may have only these words to go by.
- **An old draft can bring back a removed theme with one color, and unchecked.** Give every check
  `"theme": "base"`, draft a new page for its child sepia, and release sepia's removal. The draft now
  passes, and its sepia has only a page. The report shows just that sepia is in `added_themes`.
- **A lost password costs a contributor their drafts.** Once they're removed and invited again, as
  NOTES.md says to do, editing their earlier draft gets 403 `not_yours`. Its release has no author.
- **A contributor can delete the designer's checks with their draft,** though an edit can't drop them.
  The discard gets 204, and nothing brings them back.
- **Two retries don't get their first answer.** Under the same `Idempotency-Key`, an invitation gets 409
  `already_done` with no code, and so does a saved repair whose answer is over 1 MiB (8,000 places).
  Inviting the name again gives a new code.

### Tried, with nothing else found
- Upgrading the data of two earlier builds, from before and after the tables went on disk. Releases,
  drafts, sessions, ETags, retries and the quota carried over, and restores and repairs worked.
- Changing bytes in the store's files, cutting them short and deleting them, with 121 releases. The
  server refused to start, gave 500 for the damaged rows, or was unharmed, and never gave wrong colors.
- Files that can't grow, and a data folder that's a link or is replaced in use. Nothing that was
  acknowledged was lost.
- Reports and repairs for design systems of 4 to 50 themes. With 10 themes and 141 checks, about half
  of the failures that are described need narrowing to get suggestions, which then come.
- 709 drawn repairs of up to 20 places. Where the searches finished, renaming and reordering the colors
  changed no verdict or total, and no subset of the places did better. An unfinished repair was the
  same after a restart, on one core, and with its places in another order.
- 60 searches of three seconds at once. All got 504 after 30 seconds, but apps and drafts were served.
- Old invitation codes, six joins at once, and a contributor removed while their repair was searched.
- Misspelled fields, themes named like files, a contributor sending back extreme matrices, the ETags of
  720 tables with the same colors in other orders, and a list of 200 of the largest releases (9 seconds).
