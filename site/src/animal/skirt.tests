// The skirt this many ticks after one beat of the head, with neither side favored.
fn after_one_beat(ticks: Int) -> Skirt {
  var skirt = Skirt(), nerves = Ring()
  nerves.excite(ring.head)
  for _ in 0..ticks {
    skirt.whim = 0.0
    skirt.tick(nerves)
    nerves.tick()
  }

  skirt
}

test "the skirt's edge is over four times as long as the body, even without its frills" {
  skirt = Skirt()
  var length = 0.0
  for spot in 0..ring.size {
    length += (skirt.tip(ring.clockwise_of(spot)) - skirt.tip(spot)).length()
  }

  expect length > 4.0 * 2.0 * shape.half_length
}

test "a pulse curls the edge behind it, and not ahead of it" {
  skirt = after_one_beat(30)
  expect skirt.curls[24] > 0.5 and skirt.curls[96] > 0.5
  expect skirt.curls[30..=90].all(curl => curl == 0.0)
}

test "ripples that run to the tail push the animal straight ahead" {
  pushes = after_one_beat(40).pushes(shape.up)
  expect pushes.sum(push => push.force.x) > 0.001
  expect pushes.sum(push => push.force.y).abs() < 0.000001
}

test "a flinch clenches only the skirt nearby, and wears off" {
  var skirt = Skirt()
  skirt.flinch(30, 1.0)
  for _ in 0..8 { skirt.tick(Ring()) }
  expect skirt.curls[30] > 1.5 and skirt.curls[90] == 0.0
  for _ in 0..120 { skirt.tick(Ring()) }
  expect skirt.curls[30] < 0.01
}
