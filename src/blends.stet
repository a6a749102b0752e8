// Colors that follow a few inputs, kept so that they're quick to work out again when one moves.
//
// An input keeps its opacity, and so does all that follows it. Each blend therefore stays the same
// share of the way between two colors, and only red, green and blue have to be worked out again.
import ./color { Color, Percent }

// Where a color is kept. A blend's slot comes after those that it's made from.
pub type Slot = u32

// A color as it is before any input moves. It has a slot if an input can change it.
pub data Paint { color: Color, slot: Slot? = none }

data Step { from: Slot, to: Slot, share: Share }

// This is fine enough to round as a Color's own blends do, which take twice as long.
const share_bits = 30
type Share = u32 where it <= 1 << share_bits

pub type Blends {
  colors: List<Color> = [],
  steps: List<Step> = [],
  users: List<List<Slot>> = [],

  // Equal colors and blends share a slot, so themes that are alike cost no more than one.
  fixed_slots: Map<Color, Slot> = Map(),
  step_slots: Map<Step, Slot> = Map(),
}

pub fn Blends.new() -> Blends { Blends {} }

pub fn Blends.slot_count(self) -> Int { @colors.size }

pub fn Blends.input(edit self, color: Color) -> Slot {
  slot = u32(@colors.size)
  @colors.push(Color { ..color, alpha: 255 })
  @steps.push(Step { from: slot, to: slot, share: 0 })
  @users.push([])
  slot
}

pub fn Blends.slot_of(edit self, paint: Paint) -> Slot {
  if (paint.slot else @fixed_slots.get(paint.color)) is some(slot) { return slot }
  slot = @input(paint.color)
  @fixed_slots[paint.color] = slot
  slot
}

pub fn Paint.faded_to(self, amount: Percent) -> Paint {
  Paint { ..self, color: @color.faded_to(amount) }
}

pub fn Blends.mix(edit self, a: Paint, b: Paint, amount: Percent) -> Paint {
  slot = @blend(a, Int(a.color.alpha) * (100 - amount), b, Int(b.color.alpha) * amount)
  Paint { color: a.color.mixed_with(b.color, amount), slot }
}

pub fn Blends.over(edit self, top: Paint, below: Paint) -> Paint {
  alpha = Int(top.color.alpha)
  slot = @blend(top, alpha * 255, below, Int(below.color.alpha) * (255 - alpha))
  Paint { color: top.color.over(below.color), slot }
}

fn Blends.blend(edit self, a: Paint, a_weight: Int, b: Paint, b_weight: Int) -> Slot? {
  if a_weight + b_weight == 0 { return none }
  if a_weight == 0 { return b.slot }
  if b_weight == 0 or a.slot == b.slot { return a.slot }

  share = u32((b_weight << share_bits) / (a_weight + b_weight))
  step = Step { from: @slot_of(a), to: @slot_of(b), share }
  if @step_slots.get(step) is some(slot) { return slot }

  slot = @input(step.color(@colors))
  @steps[slot] = step
  @step_slots[step] = slot
  for used in [step.from, step.to] { @users[used].push(slot) }
  slot
}

fn Step.color(self, colors: [Color]) -> Color {
  (from, to) = (colors[@from], colors[@to])
  Color {
    red: between(from.red, to.red, @share),
    green: between(from.green, to.green, @share),
    blue: between(from.blue, to.blue, @share),
  }
}

// The share was rounded down. The 256 makes up for that, so that an exact half still goes upward.
fn between(from: u8, to: u8, share: Share) -> u8 {
  u8(from + (((Int(to) - from) * share + (1 << (share_bits - 1)) + 256) >> share_bits))
}

// An input, and then every blend that follows it, in the order that they're worked out.
pub fn Blends.reach(self, input: Slot) -> List<Slot> {
  var found: List<Slot> = [input], seen = Set<Slot>(), done = 0
  while done < found.size {
    for user in @users[found[done]] {
      if seen.add(user) { found.push(user) }
    }

    done += 1
  }

  found.sorted()
}

// Moves the input that has this reach.
pub fn Blends.set(edit self, reach: [Slot], color: Color) {
  @colors[reach[0]] = Color { ..color, alpha: 255 }
  for slot in reach[1..] { @colors[slot] = @steps[slot].color(@colors) }
}

// A slot's red, green and blue now, as an opaque color.
pub fn Blends.color(self, slot: Slot) -> Color { @colors[slot] }
