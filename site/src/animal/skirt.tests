import vectors { vec3 }

// The skirt this many ticks after one beat of the head, with neither side favored.
fn after_one_beat(ticks: Int) -> Skirt {
  var skirt = Skirt(), nerves = Ring()
  nerves.excite(ring.head)
  for _ in 0..ticks {
    skirt.whim = 0.0
    skirt.tick(nerves)
    nerves.tick()
  }

  skirt
}

test "the skirt's edge is over four times as long as the body, even without its frills" {
  skirt = Skirt()
  var length = 0.0
  for spot in 0..ring.size {
    length += (skirt.tip(ring.clockwise_of(spot)) - skirt.tip(spot)).length()
  }

  expect length > 4.0 * 2.0 * shape.half_length
}

test "a pulse curls the edge behind it, and not ahead of it" {
  skirt = after_one_beat(30)
  expect skirt.curls[24] > 0.5 and skirt.curls[96] > 0.5
  expect skirt.curls[30..=90].all(curl => curl == 0.0)
}

test "ripples that run to the tail push the animal straight ahead" {
  pushes = after_one_beat(40).pushes(shape.up)
  expect pushes.sum(push => push.force.x) > 0.001
  expect pushes.sum(push => push.force.y).abs() < 0.000001
}

test "a flinch clenches only the skirt nearby, and wears off" {
  var skirt = Skirt()
  skirt.flinch(30, 1.0)
  for _ in 0..8 { skirt.tick(Ring()) }
  expect skirt.curls[30] > 1.5 and skirt.curls[90] == 0.0
  for _ in 0..120 { skirt.tick(Ring()) }
  expect skirt.curls[30] < 0.01
}

test "without a pulse it stays flat, and a cell that fires curls its own rib first" {
  var skirt = Skirt(), nerves = Ring()
  for _ in 0..30 { skirt.tick(nerves) }
  expect skirt.curls.all(curl => curl == 0.0) and skirt.pushes(shape.up).is_empty()

  fired = each(0..ring.size)
  nerves.excite(fired)
  skirt.tick(nerves)
  expect ring.all_spots.filter(spot => skirt.curls[spot] != 0.0) == [fired]
  expect skirt.curls[fired] > 0.1
}

test "once the pulses stop, the ripples and their pushes die away" {
  skirt = after_one_beat(300)
  expect skirt.curls.all(curl => curl.abs() < 1e-8)
  expect skirt.pushes(shape.up).sum(push => push.force.length()) < 1e-18
}

// This is much tighter than the proved limit, and goes by the curls and not by the tips. The
// longest rib is 0.9, so its tip moves by at most 0.45 for each radian.
test "water only resists a rib, and by the square of how far it has curled" (
  steps: List<(Spot, u8)>,
  is_frightened: Bool,
  roll: u8,
) {
  var skirt = Skirt(), nerves = Ring()
  skyward = vec3(0.0, F64(roll).sin(), F64(roll).cos())
  firmest_grip = if is_frightened { 22.7 } else { 1.9 }
  for (touched, ticks) in steps {
    nerves.excite(touched)
    if is_frightened { skirt.flinch(touched, 1.0) }
    for _ in 0..ticks % 16 {
      before = copy skirt.curls
      skirt.tick(nerves)
      nerves.tick()
      moved = ring.all_spots.filter(spot => skirt.curls[spot] != before[spot])
      for i, push in skirt.pushes(skyward) {
        spot = moved[i]
        farthest = 0.45 * (skirt.curls[spot] - before[spot]).abs() + 1e-6
        expect push.force.length() <= firmest_grip * farthest * farthest
        expect push.force.dot(push.at - ribs[spot].tip(before[spot])) <= 1e-20
      }
    }
  }
}
