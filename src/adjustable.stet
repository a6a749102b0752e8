// Which places a repair may move.
import ./color { Color }
import ./design { Change }
import ./family { Place, Themes }
import ./review { Review }

pub data NotAdjustable { message: Text }

// Returns none unless the place's own theme defines it as a plain value.
pub fn plain_value(themes: Themes, place: Place) -> Color? {
  :plain(:literal(color)) =
    try (try themes.get(place.theme)).colors.get(place.color) else return none
  color
}

// The places that are named, or else the adjustable ones that the draft sets. They're sorted, and
// each is listed once. `review` has the draft applied.
pub fn places(review: Review, draft: Change, named: List<Text>?) -> List<Place> {
  claim if succeeds {
    every place in result { is_asked_for(draft, named, place) }
  }

  found = match named {
    some(names) => Set.of(names).keys().sorted().map(name => place_named(review, name))
    none => set_by(draft).filter(place => plain_value(review.design.themes, place) is not none)
  }

  found.sorted()
}

pub spec fn is_asked_for(draft: Change, named: List<Text>?, place: Place) -> Bool {
  match named {
    some(names) => any name in names { is_name_of(name, place) }
    none => draft.themes.get(place.theme) is some(some(theme)) and theme.colors.has(place.color)
  }
}

spec fn is_name_of(name: Str, place: Place) -> Bool {
  name.cut('/') is (theme, some(color)) and theme == place.theme and color == place.color
}

fn set_by(draft: Change) -> List<Place> {
  claim every place in result { is_asked_for(draft, none, place) }

  var found = List<Place>()
  for theme, wanted in draft.themes {
    for color, _ in (wanted else continue).colors { found.push(Place { theme, color }) }
  }

  found
}

fn place_named(review: Review, name: Str) -> Place {
  claim if succeeds { is_name_of(name, result) }

  (theme, some(color)) = name.cut('/') else fail refused(name, "a place is written theme/color")
  place = Place { theme, color }
  if plain_value(review.design.themes, place) is none { fail refused(name, reason(review, place)) }
  place
}

fn reason(review: Review, place: Place) -> Text {
  Place { theme, color } = place
  own = review.design.themes.get(theme) else return "there's no such theme"
  match own.colors.get(color) {
    some(formula) => "it's defined as {formula}, and not as a plain # value"
    none if review.tables[theme].has(color) => "{theme} inherits it, and doesn't define it"
    none => "{theme} has no such color"
  }
}

fn refused(name: Str, why: Str) -> NotAdjustable {
  NotAdjustable { message: "\"{name}\" can't be adjusted, because {why}." }
}
