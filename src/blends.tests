import ./samples { hex }

fn Blends.movable(edit self, color: Color) -> Paint { Paint { color, slot: @input(color) } }

test "once an input moves, a blend is what a Color's own would be" (
  a: Color,
  b: Color,
  shade: Color,
  amount: Percent,
) {
  var blends = Blends.new()
  (first, second) = (blends.movable(a), Paint { color: b })
  mixed = blends.mix(first, second, amount)
  under = blends.over(second, first)
  paints = [mixed, under, blends.over(first, second), blends.over(mixed.faded_to(amount), under)]
  slots = paints.map(it => blends.slot_of(it))

  // Every distance between two reds comes up, and so does any that lands on a half.
  for red in 0..256 {
    moved = Color { ..shade, red: u8(red), alpha: a.alpha }
    blends.set(blends.reach(0), moved)
    (mix, below) = (moved.mixed_with(b, amount), b.over(moved))
    expected = [mix, below, moved.over(b), mix.faded_to(amount).over(below)]
    expect slots.map(it => blends.color(it)) == expected.map(it => Color { ..it, alpha: 255 })
  }
}

test "a color that can't be seen in a blend isn't followed" {
  var blends = Blends.new()
  (hidden, white) = (blends.movable(hex("#123")), Paint { color: hex("#fff") })
  expect blends.over(white, hidden) == white and blends.mix(white, hidden, 0) == white
  expect blends.over(hidden.faded_to(0), white) == white
  expect blends.reach(0) == [0]
}

test "equal blends share a slot" {
  var blends = Blends.new()
  (input, white) = (blends.movable(hex("#123")), Paint { color: hex("#fff") })
  first = blends.mix(input, white, 20)
  expect blends.mix(input, white, 20) == first and blends.reach(0).size == 2
}
