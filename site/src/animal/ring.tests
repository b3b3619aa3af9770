import ./cell

fn run(edit ring: Ring, ticks: Int) {
  for _ in 0..ticks { ring.tick() }
}

expect distance(2, 118) == 4 and distance(10, 70) == 60

test "a fired cell sends a pulse each way, at one cell a tick" {
  var ring = Ring()
  ring.excite(2)
  run(edit ring, 5)
  expect ring.firing_spots() == [7, 117]
  expect ring.pulses() == Pulses { clockwise: 1, counterclockwise: 1 }
}

test "a cell can't be fired for nine ticks, and can on the tenth" {
  var ring = Ring()
  ring.excite(40)
  for tick in 1..=10 {
    ring.tick()
    ring.excite(40)
    expect ring.is_firing(40) == (tick == 10)
  }
}

test "pulses that meet cancel, whether the gap between them is odd or even" {
  var ring = Ring(), met = List<Spot>()
  ring.excite(10)
  ring.excite(each(30, 31))
  for _ in 0..size {
    met.extend(ring.collisions())
    ring.tick()
  }

  expect met == [20, 80]
  expect ring == Ring()
}

test "a cell fired just behind a wake sends one pulse, which is left over and circles" {
  var ring = Ring()
  ring.excite(head)
  run(edit ring, 30)
  ring.excite(30 - cell.rest_ticks - 1)
  run(edit ring, 20 * size)
  expect ring.pulses() == Pulses { counterclockwise: 1 }
  expect ring.firing_spots() == [20]
}

test "however many cells of a quiet ring are fired at once, all of their pulses cancel" (
  fired: List<(Spot, u8)>,
) {
  var ring = Ring()
  for (spot, reach) in fired { ring.excite(spot, reach: reach % 3) }
  run(edit ring, size / 2 + cell.rest_ticks + 1)
  expect ring == Ring()
}
