// Which places a failure's suggestions may be for, and in what order. The direct ones come first,
// and then the blended ones. Of both, only those that pass `may_set` are searched.
import ./family { Family, Place }
import ./review { Review, Trial }
import ./suggestion_costs

// Each color that's shown may be adjusted where it's written, for all that use it, or in the theme
// that fails.
pub fn direct(review: Review, trial: Trial) -> List<Place> {
  with_sources(review.family, shown_in(review, trial))
}

// Where the other plain values are written that the shown colors are made from. Returns none if
// there's no effort left to trace them.
pub fn blended(review: Review, trial: Trial, edit effort: Int) -> List<Place>? {
  shown = shown_in(review, trial)
  if effort <= 0 and not shown.is_empty() { return none }
  formulas = review.family.formulas_for(shown)
  effort -= suggestion_costs.resolve_color * formulas.size

  sources = formulas.filter_map(((place, formula)) => {
    if formula is :plain(:literal(_)) { review.family.source(place) } else { none }
  })

  Set.of(sources).difference(Set.of(with_sources(review.family, shown))).keys().sorted()
}

// A place is left alone if another theme makes its own color of the formula that a shade would
// replace. This looks at every theme, so it's only asked once a place's turn has come.
pub fn may_set(review: Review, place: Place) -> Bool {
  review.family.heirs_all_have(review.tables, place, review.tables[place.theme][place.color])
}

// The colors that a trial compares, and the layers that show through. There are none unless it can
// be measured.
fn shown_in(review: Review, trial: Trial) -> List<Place> {
  wanted = review.design.checks[trial.check]
  table = review.tables[trial.theme]
  if wanted.sample(table) is not :pair(_, _) { return [] }
  wanted.visible_colors(table).map(color => Place { theme: trial.theme, color })
}

fn with_sources(family: Family, shown: [Place]) -> List<Place> {
  var places = List<Place>()
  for own in shown {
    if family.source(own) is some(source) { places.push_unique(source) }
    places.push_unique(own)
  }

  places
}
