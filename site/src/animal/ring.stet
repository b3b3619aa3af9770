// The ring of nerve cells that runs round the skirt. Its spots are numbered clockwise from the
// head, as seen from above.
import math { tau }
import ./cell { Cell }

part proofs/ring

pub const size = 120

pub type Spot = Int where 0 <= it < size

pub const head: Spot = 0
pub const all_spots = List.filled_by(size, spot => Spot(spot))

pub fn clockwise_of(spot: Spot) -> Spot {
  claim result == (spot + 1) % size

  if spot == size - 1 { 0 } else { spot + 1 }
}

pub fn counterclockwise_of(spot: Spot) -> Spot {
  claim clockwise_of(result) == spot

  if spot == 0 { size - 1 } else { spot - 1 }
}

// How many steps apart two spots are, by the shorter way round.
pub fn distance(a: Spot, b: Spot) -> Int {
  claim 0 <= result <= size / 2
  claim (a + result) % size == b or (b + result) % size == a

  min((a - b).abs(), size - (a - b).abs())
}

// The spot that lies in this direction from the ring's middle. `aside` is to the animal's right.
pub fn spot_toward(ahead: F64, aside: F64) -> Spot {
  (aside.atan2(ahead) / tau * F64(size)).round().to_int_clamped().floor_mod(size)
}

pub type Ring { pub readonly cells: List<Cell> }
  claim @cells.size == size

pub fn Ring.new() -> Ring {
  claim result.is_settled() and result.surplus() == 0

  Ring { cells: List.filled(size, Cell.ready) }
}

pub fn Ring.is_firing(self, spot: Spot) -> Bool { @cells[spot] == :firing }
pub fn Ring.is_ready(self, spot: Spot) -> Bool { @cells[spot] == :ready }

pub fn Ring.has_firing_neighbor(self, spot: Spot) -> Bool {
  claim result
    == (@cells[(spot + 1) % size] == :firing or @cells[(spot + size - 1) % size] == :firing)

  @is_firing(clockwise_of(spot)) or @is_firing(counterclockwise_of(spot))
}

// Whether this cell is ready, and so are the two on each side of it.
pub fn Ring.is_quiet_at(self, spot: Spot) -> Bool {
  (before, after) = (counterclockwise_of(spot), clockwise_of(spot))
  @is_ready(counterclockwise_of(before))
    and @is_ready(before)
    and @is_ready(spot)
    and @is_ready(after)
    and @is_ready(clockwise_of(after))
}

// Whether no cell is resting, so that there's nothing to block a pulse.
pub fn Ring.is_rested(self) -> Bool { @cells.all(state => state is not :resting(_)) }

pub fn Ring.firing_spots(self) -> List<Spot> { all_spots.filter(spot => @is_firing(spot)) }

// Moves every pulse on by one cell.
pub fn Ring.tick(edit self) {
  claim every spot in 0..size {
    @cells[spot] == (old self).cells[spot].next((old self).has_firing_neighbor(spot))
  }

  // No pulse comes from nowhere.
  claim if not (old @cells).has(:firing) { not @cells.has(:firing) }

  // A pulse that has nothing to meet goes on circling, whichever way it's going.
  claim every front in 0..size {
    if has_lone_pulse(old self, front, :clockwise) {
      has_lone_pulse(self, clockwise_of(front), :clockwise)
    }
  }

  claim every front in 0..size {
    if has_lone_pulse(old self, front, :counterclockwise) {
      has_lone_pulse(self, counterclockwise_of(front), :counterclockwise)
    }
  }

  // Unless a pulse can die against a resting cell, pulses only cancel in pairs.
  claim if (old self).is_settled() { @is_settled() and @surplus() == (old self).surplus() }

  spec before = self
  @cells = List.filled_by(size, spot => @cells[spot].next(@has_firing_neighbor(spot)))
  proof pulses_cancel_in_pairs(before, self)
}

// A tick in which no cell passes its pulse on, so that they all stop. Rests run on as usual.
pub fn Ring.hush(edit self) {
  claim every spot, before in old @cells { @cells[spot] == before.next(false) }

  @cells = List.filled_by(size, spot => @cells[spot].next(false))
}

// Fires the cells within `reach` of `center`, apart from those that are resting.
pub fn Ring.excite(edit self, center: Spot, reach: Int = 0) {
  claim every spot, before in old @cells {
    @cells[spot]
      == if before == :ready and distance(spot, center) <= reach { :firing } else { before }
  }

  // Firing one cell leaves no pulse over, unless there's a resting cell beside it.
  claim if reach == 0 and (old self).is_clear_round(center) {
    @surplus() == (old self).surplus() and (@is_settled() or not (old self).is_settled())
  }

  spec earlier = self
  @cells = List.filled_by(size, spot => {
    if @is_ready(spot) and distance(spot, center) <= reach { Cell.firing } else { @cells[spot] }
  })

  proof pulses_leave_in_pairs(earlier, self, center)
}

pub data Pulses { clockwise: Int = 0, counterclockwise: Int = 0 }

// Pulses cancel in pairs, so this many will be left to circle. It's negative for counterclockwise.
pub fn Pulses.surplus(self) -> Int { @clockwise - @counterclockwise }

// The pulses that leave this spot if it fires, which is one toward each ready neighbor.
pub fn Ring.pulses_from(self, spot: Spot) -> Pulses {
  Pulses {
    clockwise: if @is_ready(clockwise_of(spot)) { 1 } else { 0 },
    counterclockwise: if @is_ready(counterclockwise_of(spot)) { 1 } else { 0 },
  }
}

pub fn Ring.pulses(self) -> Pulses {
  claim result.clockwise - result.counterclockwise == @surplus()
  claim 0 <= result.clockwise <= size and 0 <= result.counterclockwise <= size

  var total = Pulses {}
  for spot in 0..size {
    if not @is_firing(spot) { continue }
    leaving = @pulses_from(spot)
    total.clockwise += leaving.clockwise
    total.counterclockwise += leaving.counterclockwise
  }

  total
}

// The spots where two pulses will meet and cancel at the next tick. They have either one ready cell
// left between them, or two.
pub fn Ring.collisions(self) -> List<Spot> {
  var spots = List<Spot>()
  for spot in 0..size {
    if not (@is_ready(spot) and @is_firing(counterclockwise_of(spot))) { continue }
    ahead = clockwise_of(spot)
    if @is_firing(ahead) or (@is_ready(ahead) and @is_firing(clockwise_of(ahead))) {
      spots.push(spot)
    }
  }

  spots
}

// The spots where a touch at the next tick would send a pulse clockwise only. Each is at the very
// end of a counterclockwise pulse's wake.
pub fn Ring.clockwise_openings(self) -> List<Spot> {
  all_spots.filter(spot => {
    ahead = clockwise_of(spot)
    @cells[spot] == :resting(1)
      and @cells[counterclockwise_of(spot)] == :resting(2)
      and @is_ready(ahead)
      and not @has_firing_neighbor(ahead)
  })
}

type Way = clockwise | counterclockwise

// The ring holds just one pulse, at `front`, with its wake of resting cells behind it.
spec fn has_lone_pulse(ring: Ring, front: Spot, way: Way) -> Bool {
  every spot in 0..size {
    gap = if way == :clockwise { front - spot } else { spot - front }
    behind = if gap >= 0 { gap } else { gap + size }
    match ring.cells[spot] {
      :firing => behind == 0
      :resting(left) => behind == cell.rest_ticks + 1 - left
      :ready => behind > cell.rest_ticks
    }
  }
}
