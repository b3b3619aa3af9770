// Why pulses that leave a cell both ways never end up circling.
part of ring

// How many more pulses are going clockwise than counterclockwise.
pub spec fn Ring.surplus(self) -> Int { @surplus_below(size) }

spec fn Ring.surplus_below(self, count: Size) -> Int {
  require count <= size

  if count == 0 { 0 } else { @surplus_below(count - 1) + @surplus_at(count - 1) }
}

spec fn Ring.surplus_at(self, spot: Spot) -> Int {
  @passes(spot, clockwise_of(spot)) - @passes(spot, counterclockwise_of(spot))
}

spec fn Ring.passes(self, from: Spot, to: Spot) -> Int {
  if @is_firing(from) and @is_ready(to) { 1 } else { 0 }
}

// Each cell is within one tick of its neighbors, so no pulse can die against a resting cell.
pub spec fn Ring.is_settled(self) -> Bool {
  opaque
  every spot in 0..size { are_in_step(@cells[spot], @cells[clockwise_of(spot)]) }
}

spec fn are_in_step(one: Cell, other: Cell) -> Bool {
  one == other or one == other.next(true) or other == one.next(true)
}

pub spec fn Ring.is_clear_round(self, spot: Spot) -> Bool {
  @cells[counterclockwise_of(spot)] is not :resting(_)
    and @cells[clockwise_of(spot)] is not :resting(_)
}

pub spec fn Ring.is_silent(self) -> Bool {
  every spot in 0..size { not @is_firing(spot) }
}

// No cell is firing, and each will be ready after this many ticks.
pub spec fn Ring.is_ready_within(self, ticks: Int) -> Bool {
  every spot in 0..size {
    match @cells[spot] {
      :ready => true
      :firing => false
      :resting(left) => left <= ticks
    }
  }
}

pub proof fn silence_leaves_nothing_over(nerves: Ring) {
  claim if nerves.is_silent() { nerves.surplus() == 0 }
  claim if nerves.is_ready_within(0) { nerves.is_settled() }

  if nerves.is_silent() { silence_adds_nothing(nerves, size) }
}

proof fn silence_adds_nothing(nerves: Ring, count: Size) {
  require nerves.is_silent(), count <= size
  claim nerves.surplus_below(count) == 0

  if count > 0 { silence_adds_nothing(nerves, count - 1) }
}

spec fn has_moved_on(before: Ring, after: Ring) -> Bool {
  every spot in 0..size {
    after.cells[spot] == before.cells[spot].next(before.has_firing_neighbor(spot))
  }
}

// What crosses from a spot to its clockwise neighbor in a tick. One's loss is the other's gain.
spec fn crossing(before: Ring, after: Ring, spot: Spot) -> Int {
  next = clockwise_of(spot)
  meeting = if after.is_firing(spot) and after.is_firing(next) { 1 } else { 0 }
  before.passes(spot, next) + before.passes(next, spot) + meeting
}

proof fn pulses_cancel_in_pairs(before: Ring, after: Ring) {
  require has_moved_on(before, after)
  claim if before.is_settled() { after.is_settled() and after.surplus() == before.surplus() }

  if before.is_settled() {
    crossings_add_up(before, after, size)
    prove every spot in 0..size {
      are_in_step(after.cells[spot], after.cells[clockwise_of(spot)])
    }
  }
}

// Along any stretch of the ring, the surplus changes only by what crosses its two ends.
proof fn crossings_add_up(before: Ring, after: Ring, count: Size) {
  require has_moved_on(before, after), before.is_settled(), 1 <= count <= size
  claim after.surplus_below(count) - before.surplus_below(count)
    == crossing(before, after, size - 1) - crossing(before, after, count - 1)

  if count > 1 { crossings_add_up(before, after, count - 1) }
}

spec fn has_fired_only(before: Ring, after: Ring, center: Spot) -> Bool {
  every spot in 0..size {
    after.cells[spot]
      == if spot == center and before.is_ready(spot) { Cell.firing } else { before.cells[spot] }
  }
}

proof fn pulses_leave_in_pairs(before: Ring, after: Ring, center: Spot) {
  claim if has_fired_only(before, after, center) and before.is_clear_round(center) {
    after.surplus() == before.surplus() and (after.is_settled() or not before.is_settled())
  }

  if has_fired_only(before, after, center) { firing_is_local(before, after, center, size) }
}

// Firing a cell changes the surplus only there and at its two neighbors.
proof fn firing_is_local(before: Ring, after: Ring, center: Spot, count: Size) {
  require has_fired_only(before, after, center), count <= size
  claim after.surplus_below(count) - before.surplus_below(count)
    == gain_below(before, after, counterclockwise_of(center), count)
      + gain_below(before, after, center, count)
      + gain_below(before, after, clockwise_of(center), count)

  if count > 0 { firing_is_local(before, after, center, count - 1) }
}

spec fn gain_below(before: Ring, after: Ring, spot: Spot, count: Size) -> Int {
  if spot < count { after.surplus_at(spot) - before.surplus_at(spot) } else { 0 }
}
