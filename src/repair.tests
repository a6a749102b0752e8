import random
import ./drawn
import ./family { Flaw }
import ./model { Model }
import ./samples { design_of, hex, place_at, setting }
import ./shades
import ./vision { Score }

fn repair_of(draft: Str, named: List<Text>?) -> Repair? {
  Repair.of(design_of(drawn.first_change), json.decode<Change>(draft), named) catch Flaw(_) {
    return none
  }
}

// Tries every shade of one place in the model, nearest first.
fn nearest_that_passes(model: Model, name: Str) -> Score? {
  Place { theme, color } = place_at(name)
  from = hex(model.tables()[theme][color])
  to = try ([from] + shades.of(from)).first_where(shade => {
    model.changed_by(setting(theme, color, shade.text())).failures().is_empty()
  })

  shades.points_between(from, to).abs()
}

test "in the model, a repair passes, moves only shades, and is as short as any one move" (
  seed: u64,
) {
  set_time_limit(120s)
  var rng = random.new(seed)
  draft = drawn.tied_colors(edit rng)
  var named: List<Text> = ["base/ink", "base/page", "base/spare", "dark/ink", "dark/page"]
  rng.shuffle(edit named)
  named.truncate(rng.between(1, 2))

  repair = repair_of(draft, named) else return
  released = Model {}.changed_by(drawn.first_change)
  drafted = released.changed_by(draft)
  var shown = copy drafted
  for it in repair.adjustments {
    expect named.has("{it.theme}/{it.color}") and shades.of(it.from).has(it.to)
    expect drafted.tables()[it.theme][it.color] == it.from.text()
    shown = shown.changed_by(setting(it.theme, it.color, it.to.text()))
  }

  expect repair.search_finished and repair.found == shown.failures().is_empty()
  saved = merged(json.decode<Change>(draft), repair.adjustments)
  expect released.changed_by(json.encode(saved)).tables() == shown.tables()
  expect repair_of(draft, named.reversed() + named) == repair

  total = repair.adjustments.sum(it => it.lightness.abs())
  match named.filter_map(name => nearest_that_passes(drafted, name)).min() {
    some(alone) => expect repair.found and (total == alone or (named.size == 2 and total < alone))
    none => expect not repair.found or repair.adjustments.size == 2
  }
}
