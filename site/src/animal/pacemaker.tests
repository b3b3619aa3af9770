import ./circling

// Runs the ring with its pacemaker, and returns the ticks on which the head tried to fire.
fn run(edit pacemaker: Pacemaker, edit nerves: Ring, ticks: Int) -> List<Int> {
  var beats = List<Int>()
  for tick in 0..ticks {
    nerves.tick()
    if pacemaker.tick(nerves) {
      nerves.excite(head)
      beats.push(tick)
    }
  }

  beats
}

// A ring with one pulse to spare, if the spot is just behind a wake.
fn circling_from(spot: ring.Spot) -> Ring {
  var nerves = Ring()
  nerves.excite(head)
  for _ in 0..circling.ticks_before_touch { nerves.tick() }
  nerves.excite(spot)
  nerves
}

test "left alone, the head beats every 24 ticks" {
  var pacemaker = Pacemaker(), nerves = Ring()
  expect run(edit pacemaker, edit nerves, 100) == [0, 24, 48, 72, 96]
  expect nerves.pulses() == Pulses { clockwise: 3, counterclockwise: 3 }
}

test "a pulse circles for three minutes, and then the head stops it and beats again" {
  spot = each(circling.behind_wake, circling.behind_other_wake)
  var pacemaker = Pacemaker(), nerves = circling_from(spot)
  expect run(edit pacemaker, edit nerves, 179 * 30).is_empty()
  expect nerves.pulses().surplus().abs() == 1
  _ = run(edit pacemaker, edit nerves, 10 * 30)
  expect nerves.pulses().surplus() == 0
  expect run(edit pacemaker, edit nerves, 240).size == 10
}

fn cancels_all_after(touches: [(ring.Spot, u8)]) -> Bool {
  var pacemaker = Pacemaker(), nerves = Ring()
  for (spot, pause) in touches {
    _ = run(edit pacemaker, edit nerves, pause % 16)
    nerves.excite(spot, reach: 3)
  }

  pacemaker.lose_patience()
  _ = run(edit pacemaker, edit nerves, 5 * ring.size)
  nerves.pulses().surplus() == 0 and not pacemaker.has_lost_patience
}

test "after any touches, a head that loses patience leaves nothing circling" (
  touches: List<(ring.Spot, u8)>,
) {
  expect cancels_all_after(touches)
}

test "a pulse that's about to die doesn't bring its patience back too soon" {
  expect cancels_all_after([(0, 9), (5, 8), (0, 7), (0, 3)])
}

test "the head skips a beat that could only go one way" {
  var pacemaker = Pacemaker(), nerves = Ring()
  nerves.excite(each(2, 118))
  expect run(edit pacemaker, edit nerves, 25) == [24]
}

// Each cell is within one tick of its neighbors, so no pulse can die against a resting cell.
fn is_settled(nerves: Ring) -> Bool {
  ring.all_spots.all(spot => {
    (one, other) = (nerves.cells[spot], nerves.cells[ring.clockwise_of(spot)])
    one == other or one == other.next(true) or other == one.next(true)
  })
}

test "wherever the pulses are when it's due, a beat never leaves one circling" (
  touches: List<(ring.Spot, u8)>,
) {
  // Firing each spot twice sends pulses in close pairs, which leave a beat the least room.
  var nerves = Ring()
  for (spot, gap) in touches {
    nerves.excite(spot)
    for _ in 0..10 + gap % 4 { nerves.tick() }
    nerves.excite(spot, reach: gap / 4 % 3)
    while not is_settled(nerves) { nerves.tick() }

    var later = copy nerves
    for _ in 0..ring.size / 2 {
      var pacemaker = Pacemaker(), beaten = copy later
      _ = run(edit pacemaker, edit beaten, 11)
      expect beaten.pulses().surplus() == nerves.pulses().surplus()
      later.tick()
    }
  }
}
