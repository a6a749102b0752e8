// A family that's cut down to what some places can change, so that a repair's search can try
// their shades quickly.
import ./blends { Blends, Paint, Slot }
import ./checks { Check }
import ./color { Color }
import ./repair_costs
import ./family { Place, target }
import ./formula { Formula, Operand }
import ./review { Review, Trial, applies }
import ./vision { Matrix }

// Two colors that a check compares. It stands for every theme in which they're made the same way.
data Pair {
  check: Int,
  slots: (Slot, Slot),
  measured: (Color, Color)? = none,
  passed: Bool = false,
  weakest_vision: Int = 0,  // The last to fail it, which is the likeliest to do so again.
}

pub type Sketch {
  checks: List<Check>,
  eyes: List<Eye>,
  blends: Blends = Blends.new(),
  pairs: List<Pair> = [],
  pairs_by_slot: Map<Slot, List<u32>> = Map(),
}

// Returns none if there's a failure that no shades of these places can make a difference to.
pub fn Sketch.of(review: Review, places: [Place]) -> Sketch? {
  design = review.design
  var sketch = Sketch {
    checks: design.checks.values(),
    eyes: ([vision.typical] + design.visions.values()).map(matrix => Eye { matrix }),
  }

  paints = paint_all(edit sketch.blends, review, places)
  failed = Set.of(review.failed)
  var seen = Set<(Int, (Slot, Slot))>()
  for theme, _ in review.tables {
    for number, name in design.checks.keys() {
      wanted = design.checks[name]
      if not applies(wanted, review.family, theme) { continue }

      (a, b) = try compared(edit sketch.blends, paints, theme, wanted)
      if a.slot is none and b.slot is none {
        if failed.has(Trial { theme, check: name }) { return none }
        continue
      }

      slots = (sketch.blends.slot_of(a), sketch.blends.slot_of(b))
      if seen.add((number, slots)) { sketch.add(Pair { check: number, slots }) }
    }
  }

  sketch
}

fn Sketch.add(edit self, pair: Pair) {
  for slot in [pair.slots.0, pair.slots.1] {
    @pairs_by_slot.get_or_insert(slot, []).push(u32(@pairs.size))
  }

  @pairs.push(pair)
}

type Paints = Map<Place, Paint>

// Each of the places gets its own position as its slot.
fn paint_all(edit blends: Blends, review: Review, places: [Place]) -> Paints {
  var paints = Paints()
  for place in places {
    color = review.tables[place.theme][place.color]
    paints[place] = Paint { color, slot: blends.input(color) }
  }

  for (place, formula) in review.family.formulas_for(checked_places(review)) {
    paints[place] = match formula {
      :plain(:literal(color)) => {
        source = review.family.source(place) else panic("a plain value is written somewhere")
        paints.get(source) else Paint { color }
      }
      :plain(a) => paint_of(a, place, paints)
      :fade(a, amount) => paint_of(a, place, paints).faded_to(amount)
      :mix(a, b, amount) => {
        blends.mix(paint_of(a, place, paints), paint_of(b, place, paints), amount)
      }
      :over(a, b) => blends.over(paint_of(a, place, paints), paint_of(b, place, paints))
    }
  }

  paints
}

fn paint_of(operand: Operand, from: Place, paints: Paints) -> Paint {
  match operand {
    :literal(color) => Paint { color }
    :reference(reference) => paints[target(reference, from)]
  }
}

fn checked_places(review: Review) -> List<Place> {
  review.tables.keys().flat_map(theme => {
    var names = Set<Text>()
    for _, wanted in review.design.checks {
      if applies(wanted, review.family, theme) { names.extend(wanted.subjects() + wanted.layers()) }
    }

    names.map(color => Place { theme, color })
  })
}

// Like `Check.sample`. A shade keeps its opacity, so none can let a check be measured.
fn compared(edit blends: Blends, paints: Paints, theme: Str, wanted: Check) -> (Paint, Paint)? {
  var named = List<Paint>()
  for color in wanted.subjects() + wanted.layers() {
    named.push(try paints.get(Place { theme, color }))
  }

  layers = named[2..]
  second = match wanted {
    :contrast(_) => layers
    :difference(_) => named[1..]
  }

  (try flatten(edit blends, [named[0]] + layers), try flatten(edit blends, second))
}

fn flatten(edit blends: Blends, layers: [Paint]) -> Paint? {
  bottom = try layers.find_where(layer => layer.color.is_opaque())
  var seen = layers[bottom]
  for layer in reverse layers[..bottom] { seen = blends.over(layer, seen) }
  seen
}

pub fn Sketch.pair_count(self) -> Int { @pairs.size }

// All that one place makes a difference to.
pub data Reach { slots: List<Slot>, pairs: List<u32> }

// `place` is a position in the list that the sketch was made from.
pub fn Sketch.reach(self, place: u32) -> Reach {
  slots = @blends.reach(place)
  var pairs = Set<u32>()
  for slot in slots { pairs.extend(@pairs_by_slot.get(slot) else continue) }
  Reach { slots, pairs: pairs.keys() }
}

pub fn Sketch.move(edit self, reach: Reach, shade: Color, edit effort: Int) {
  effort -= repair_costs.blend(@blends.slot_count()) * reach.slots.size
  @blends.set(reach.slots, shade)
}

pub fn Sketch.passes(edit self, number: u32, edit effort: Int) -> Bool {
  edit pair = @pairs[number]
  (a, b) = (@blends.color(pair.slots.0), @blends.color(pair.slots.1))
  if pair.measured == (a, b) { return pair.passed }

  wanted = @checks[pair.check]
  pair.measured = (a, b)
  for turn in 0..@eyes.size {
    at = (pair.weakest_vision + turn) % @eyes.size
    (first, second) = (@eyes[at].see(a, edit effort), @eyes[at].see(b, edit effort))
    (score, cost) = match wanted {
      :contrast(_) => (vision.contrast(first, second), repair_costs.contrast)
      :difference(_) => (vision.difference(first, second), repair_costs.difference)
    }

    effort -= cost
    pair.passed = score >= wanted.min()
    if not pair.passed {
      pair.weakest_vision = at
      break
    }
  }

  pair.passed
}

// One kind of vision. Simulating it is most of a measurement's work, and the same colors recur.
data Eye { matrix: Matrix, recent: Map<Color, Color> = Map() }

const max_recent = 4_096

fn Eye.see(edit self, color: Color, edit effort: Int) -> Color {
  if @recent.get(color) is some(seen) { return seen }
  if @recent.size == max_recent { @recent.clear() }

  effort -= repair_costs.simulate
  seen = vision.seen_with(@matrix, color)
  @recent[color] = seen
  seen
}
