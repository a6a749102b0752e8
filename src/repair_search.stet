// A repair's search, for shades of its places that pass every check and move them least in all.
//
// Each place first moves to its nearest shade that passes the checks that are up to it alone. If a
// check still fails, one place is held at each of its shades in turn, and the rest are searched in
// the same way. Places that aren't tied together, or only by held ones, are searched separately.
import ./color { Color }
import ./repair_costs
import ./family { Place }
import ./review { Review }
import ./shades
import ./sketch { Reach, Sketch }

// `colors` has one for each place, moved or not. It's none if no repair was found.
pub data Outcome { colors: List<Color>?, is_finished: Bool = true }

pub fn least_moves(review: Review, places: [Place], effort: Int) -> Outcome {
  var colors = places.map(place => review.tables[place.theme][place.color])
  if review.failed.is_empty() { return Outcome { colors } }

  sketch = Sketch.of(review, places) else return Outcome { colors: none }
  var search = Search.of(sketch, colors, effort)
    else return Outcome { colors: none, is_finished: false }

  // Until all of the effort is gone, only the search for a smaller total is ever cut short.
  moves = search.mend_all() else return Outcome { colors: none, is_finished: search.effort > 0 }
  for (id, shade) in moves.shades { colors[id] = shade }
  Outcome { colors, is_finished: not search.is_cut_short }
}

// A position in the list of places.
type Id = u32

// Lightness, and every distance and total, is in hundredths of a point.
data Shade { color: Color, lightness: i32 = 0 }

fn Shade.distance(self) -> Int { Int(@lightness).abs() }

// `rank` is how many shades come before `shade`, nearest first, starting with `from` itself.
data Movable { from: Color, reach: Reach, shade: Shade, rank: Int = 0, is_held: Bool = false }

// The places that make a difference to one of the sketch's pairs, and how many aren't held. A pair
// is waived while it waits for its turn in `mend_greedily`.
data Tie { places: List<Id> = [], free_count: Int = 0, is_waived: Bool = false }

data Moves { total: Int = 0, shades: List<(Id, Color)> = [] }

fn Moves.add(edit self, more: Moves) {
  @total += more.total
  @shades.extend(more.shades)
}

// A total has to be under `limit`. With a fallback, there's already a way to mend these places.
// A place that's held moves on by `stride` shades at a time.
data Goal { limit: Int = Int.max_value(), has_fallback: Bool = false, stride: Int = 1 }

fn Goal.to_beat(self, best: Moves?) -> Goal {
  Goal { ..self, limit: best?.total else return self, has_fallback: true }
}

type Search {
  sketch: Sketch,
  places: List<Movable>,
  ties: List<Tie>,
  effort: Int,
  reserve: Int,
  known_shades: Map<Color, List<Shade>> = Map(),
  is_cut_short: Bool = false,
}

// Returns none if the effort runs out.
fn Search.of(take sketch: Sketch, colors: [Color], effort: Int) -> Search? {
  var places = List<Movable>(), ties = List.filled(sketch.pair_count(), Tie {}), left = effort
  for id, from in colors {
    reach = sketch.reach(u32(id))
    left -= repair_costs.keep * (reach.slots.size + reach.pairs.size)
    if left <= 0 { return none }

    for pair in reach.pairs {
      ties[pair].places.push(u32(id))
      ties[pair].free_count += 1
    }

    places.push(Movable { from, reach, shade: Shade { color: from } })
  }

  Search { sketch, places, ties, effort: left, reserve: repair_costs.reserve(effort) }
}

fn Search.mend_all(edit self) -> Moves? {
  ids = List.filled_by(@places.size, id => u32(id))
  if not @settle(ids, Goal {}) { return none }

  var moves = Moves {}
  for group in @groups(ids) {
    var best = @mend_greedily(group)
    for stride in strides(group) {
      best = @mend_group(group, Goal { stride }.to_beat(best)) else best
    }

    moves.add(try best)
  }

  moves
}

// A large group may never be finished, so its first rounds skip most shades, to look widely. The
// last round skips none.
fn strides(group: [Id]) -> List<Int> {
  if group.size > 2 { [625, 125, 25, 5, 1] } else { [1] }
}

// Mends one failure at a time, as a person would from suggestions. That may go too far, or miss a
// repair, but it's quick even where too many places are tied together for a full search.
fn Search.mend_greedily(edit self, group: [Id]) -> Moves? {
  ranks = group.map(id => @places[id].rank)
  failing = @failing_pairs(group)
  for pair in failing { @ties[pair].is_waived = true }
  for id in group { @set_held(id, true) }

  var is_mended = true
  for pair in failing {
    @ties[pair].is_waived = false
    is_mended = is_mended and (@sketch.passes(pair, edit @effort) or @mend_by_one_move(pair))
  }

  moves = @moves(group)
  for at, id in group {
    @set_held(id, false)
    @move(id, ranks[at])
  }

  if is_mended { moves } else { none }
}

fn Search.mend_by_one_move(edit self, pair: u32) -> Bool {
  var best: (Id, Int)? = none, shortest: Int? = none
  for id in copy @ties[pair].places {
    (rank, distance) = (@places[id].rank, @total([id]))
    if @settle([id], if shortest is some(it) { Goal { limit: distance + it } } else { Goal {} }) {
      best = (id, @places[id].rank)
      shortest = @total([id]) - distance
    }

    @move(id, rank)
  }

  (id, rank) = best else return false
  @move(id, rank)
  true
}

// Finds the least moves for these places, which are all that's tied to them and isn't held. Each is
// left where it was, and no nearer shade of it is tried, since those have been ruled out.
fn Search.mend(edit self, ids: [Id], goal: Goal) -> Moves? {
  ranks = ids.map(id => @places[id].rank)

  // allow(may-not-terminate): each level holds one more place, and the effort covers a few thousand.
  found = if @settle(ids, goal) { @mend_groups(ids, goal) } else { none }
  for at, id in ids { @move(id, ranks[at]) }
  found
}

// Moves each place on until it passes the checks that are up to it alone. No repair moves it less.
fn Search.settle(edit self, ids: [Id], goal: Goal) -> Bool {
  @effort -= repair_costs.glance * ids.size
  var total = @total(ids)
  for id in ids {
    if @must_stop(goal) { return false }
    total -= @places[id].shade.distance()
    while not @passes_alone(id) {
      rank = @places[id].rank + 1
      shade = @shade(id, rank) else return false
      if total + shade.distance() >= goal.limit or @must_stop(goal) { return false }
      @move(id, rank)
    }

    total += @places[id].shade.distance()
  }

  true
}

fn Search.mend_groups(edit self, ids: [Id], goal: Goal) -> Moves? {
  var moves = Moves {}, slack = goal.limit - @total(ids)
  for group in @groups(ids) {
    least = @total(group)
    found = try @mend_group(group, Goal { ..goal, limit: least + slack })
    slack -= found.total - least
    moves.add(found)
  }

  moves
}

fn Search.mend_group(edit self, group: [Id], wanted: Goal) -> Moves? {
  id = @place_to_hold(group) else return @moves(group)
  others = group.filter(other => other != id)
  (least, first) = (@total(others), @places[id].rank)
  var best: Moves? = none, rank = first, goal = wanted
  @set_held(id, true)
  while @shade(id, rank) is some(shade) and least + shade.distance() < goal.limit {
    if @must_stop(goal) { break }
    @move(id, rank)
    passes = @passes_alone(id)
    rank += if passes { goal.stride } else { 1 }
    if not passes { continue }

    var found = @mend(others, Goal { ..goal, limit: goal.limit - shade.distance() }) else continue
    found.add(@moves([id]))
    best = found
    goal = goal.to_beat(best)
  }

  @set_held(id, false)
  @move(id, first)
  best
}

// Splits the places into those that checks tie together, with the smallest group first.
fn Search.groups(edit self, ids: [Id]) -> List<List<Id>> {
  var groups = List<List<Id>>(), seen = Set<Id>(), seen_pairs = Set<u32>()
  @effort -= 2 * repair_costs.keep * ids.size
  for first in ids {
    if not seen.add(first) { continue }

    var group: List<Id> = [first], done = 0
    while done < group.size {
      for pair in @places[group[done]].reach.pairs {
        @effort -= repair_costs.visit
        if @ties[pair].free_count < 2 or not seen_pairs.add(pair) { continue }
        for id in @ties[pair].places {
          @effort -= repair_costs.visit
          if not @places[id].is_held and seen.add(id) { group.push(id) }
        }
      }

      done += 1
    }

    groups.push(group)
  }

  groups.sort_by(group => group.size)
  groups
}

// Returns none if the group passes as it is. Otherwise it's the place with the most ties to those
// that have a part in a failure, since holding it is likeliest to split them up.
fn Search.place_to_hold(edit self, group: [Id]) -> Id? {
  var troubled = Set<Id>(), counts = Map<Id, Int>()
  for pair in @failing_pairs(group) { troubled.extend(@free_places(pair)) }
  for pair in @shared_pairs(troubled.keys()) {
    for id in @free_places(pair) { counts.increment(id) }
  }

  counts.entry_list().max_by(it => it.value)?.key
}

// The group has to be settled, so that each place passes the pairs that it doesn't share.
fn Search.failing_pairs(edit self, group: [Id]) -> List<u32> {
  @shared_pairs(group).keys().filter(pair => not @sketch.passes(pair, edit @effort))
}

// The pairs that tie any of these places to another that isn't held.
fn Search.shared_pairs(self, ids: [Id]) -> Set<u32> {
  var pairs = Set<u32>()
  for id in ids {
    for pair in @places[id].reach.pairs {
      if @ties[pair].free_count > 1 { pairs.add(pair) }
    }
  }

  pairs
}

fn Search.free_places(self, pair: u32) -> List<Id> {
  @ties[pair].places.filter(id => not @places[id].is_held)
}

// Whether it passes the checks whose other places are all held.
fn Search.passes_alone(edit self, id: Id) -> Bool {
  edit place = @places[id]
  for at in 0..place.reach.pairs.size {
    pair = place.reach.pairs[at]
    @effort -= repair_costs.glance
    if @ties[pair].is_waived or @ties[pair].free_count > Int(not place.is_held) { continue }
    if not @sketch.passes(pair, edit @effort) {
      // It's likely to stop the next shades too, so it goes to the front.
      for later in reverse 1..=at { place.reach.pairs.swap(later - 1, later) }
      return false
    }
  }

  true
}

fn Search.set_held(edit self, id: Id, is_held: Bool) {
  @places[id].is_held = is_held
  for pair in @places[id].reach.pairs {
    @ties[pair].free_count += if is_held { -1 } else { 1 }
  }
}

fn Search.total(self, ids: [Id]) -> Int { ids.sum(id => @places[id].shade.distance()) }

fn Search.moves(self, ids: [Id]) -> Moves {
  Moves { total: @total(ids), shades: ids.map(id => (id, @places[id].shade.color)) }
}

fn Search.move(edit self, id: Id, rank: Int) {
  if @places[id].rank == rank { return }
  shade = @shade(id, rank) else panic("it has that many shades")
  edit place = @places[id]
  (place.rank, place.shade) = (rank, shade)
  @sketch.move(place.reach, shade.color, edit @effort)
}

// Returns none past the last. Most places never move, so their shades are never listed.
fn Search.shade(edit self, id: Id, rank: Int) -> Shade? {
  from = @places[id].from
  if rank == 0 { return Shade { color: from } }

  @effort -= if @known_shades.has(from) { repair_costs.visit } else { repair_costs.list_shades }
  @known_shades.get_or_insert_by(from, () => shades_of(from)).get(rank - 1)
}

fn shades_of(from: Color) -> List<Shade> {
  shades.of(from)
    .map(to => Shade { color: to, lightness: i32(shades.points_between(from, to).units) })
}

// The reserve is only for places that can't be mended yet, since a partial repair is no use.
fn Search.must_stop(edit self, goal: Goal) -> Bool {
  is_spent = @effort <= if goal.has_fallback { @reserve } else { 0 }
  if is_spent { @is_cut_short = true }
  is_spent
}
