# Reviews

## 2027-01-08, after restores were added

### Bugs
**1. A pure blue that has to be darker gets a much duller color than it needs, and moves too far.**
On a new server, the designer drafts a browser's default link color:

```json
{"title": "Links", "change": {
  "themes": {"base": {"colors": {"link": "#0000ee", "page": "#ddd"}}},
  "checks": {"links": {"kind": "contrast", "text": "link", "on": ["page"], "min": 7}}}}
```

The contrast is 6.91, and the report's suggestion for link should be #0000eb. That passes, has the
same hue in Oklab, is 0.41 points darker, and keeps nearly all of the vividness (a chroma of 29.4,
from 29.7). NOTES.md says that a suggestion "loses vividness only where a screen can't show it".

The report says "Darken link in base by 1.52 points, from #0000ee to #002acc", whose chroma is 24.3.
That passes too, but it's a visibly different blue. A repair with `adjust` of `base/link` saves the
same color, with `search_finished` true. Other pure blues do the same, and #ee0000 and #008000 don't:

| Link | Page | Limit | Got | The same hue passes at |
|-|-|-|-|-|
| #0000ff | #f4ecd8 | 7.5 | #002dd8, 2.01 points | #0000f9, 0.81 points |
| #000080 | #888 | 4.6 | #001068, 1.83 points | #00007b, 0.76 points |

### For the owner to decide
- **A restore can lift a check from a theme without a word.** Release `sepia` with the parent base,
  beside a theme `hc`. Then give sepia the parent hc, and add a check of link on page at 7 for hc.
  Restoring the earlier release gets 201, and sepia's link is back at 6.68. A contributor's draft can
  do the same, but its report has `lifted_checks`. A restore has no preview, and its 201 doesn't say.
- **Today's checks can block going back.** Add a color with a check on it, and a restore of any release
  from before gets 422. It takes a release that drops the check first, though the ticket wants one
  call, and wants checks kept. This is the open question in NOTES.md.
- **An old draft can undo newer checks unseen.** The designer drafts `links` at 4.5, releases another
  draft that raises it to 6, and comes back to the first. Its report passes and lists nothing, though
  releasing it would lower the limit again. A report doesn't show that a vision would go, either.
- **A designer's account can never be removed or reset.** Starting with a new `DESIGNER_NAME` makes a
  second designer, which gets round a lost password, though README.md doesn't say so. But removing the
  first gets 403 `outranked`, and its token still restores releases. So a stolen account stays.
- **A report's time isn't bounded by the limits.** Take 50 themes, each the parent of the next. The
  first has c0 #8888, page #fff, and c1 to c998 that each refer to the one before. In each other
  theme, c0 refers to its parent's c998. With 100 failing checks, each on 15 of those colors and the
  page, the report gets 504 after 30 seconds, and the release gets 503 in place of 422. A report
  that's narrowed to one failure takes 4 seconds. No real family has a chain of 50,000 references,
  so this isn't counted as a bug.

### Tried, with nothing else found
- 2,260 drawn families against a new model: tables, failures, 9,220 suggestions, and repairs. Some
  400 repairs were compared with every combination of shades, and the other finished ones with a
  sample.
- Repairs of chart palettes of up to eight colors, of 300 pairs and of 10,000 places. Apps were still
  served at once during 12 searches.
- Odd formulas, numbers, names, queries and repeated keys. A contrast of 21 and a difference of 100.
- Strangers, other contributors and removed ones. ETags, requests from another site, and paging.
- Retries under one key, at once and across a restart. Releases, restores and edits that race.
- Eight kills during restores, a second server on the same data, and a journal cut short. No
  acknowledged release was lost, and in the last two cases the server refuses to start.
- A family at every limit, with the longest names and a 17 MB design, through 71 releases. Listing 50
  of those takes over 3 seconds.
