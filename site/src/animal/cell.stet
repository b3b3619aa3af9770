// One nerve cell, and the rule about its rest.

pub const rest_ticks = 9

pub type TicksLeft = Int where 1 <= it <= rest_ticks
pub type Cell = ready | firing | resting(TicksLeft)

// The cell one tick later.
pub fn Cell.next(self, has_firing_neighbor: Bool) -> Cell {
  match self {
    :ready => if has_firing_neighbor { :firing } else { :ready }
    :firing => :resting(rest_ticks)
    :resting(left) => if left > 1 { :resting(left - 1) } else { :ready }
  }
}

// What the rule allows from one tick to the next, whatever is done to the cell. Firing begins a
// full rest, and a rest counts down to its end.
pub spec fn keeps_rest(before: Cell, after: Cell) -> Bool {
  match before {
    :firing => after == :resting(rest_ticks)
    :resting(left) if left > 1 => after == :resting(left - 1)
    else => after == :ready or after == :firing
  }
}

// In any history that keeps the rule, a cell that fires is resting for each of the next
// `rest_ticks` ticks, and so doesn't fire in them.
pub proof fn never_fires_early(history: [Cell], fired: Size, later: Size) {
  require every tick in 1..history.size { keeps_rest(history[tick - 1], history[tick]) }
  require fired < later < history.size and later <= fired + rest_ticks
  require history[fired] == :firing
  claim history[later] == :resting(rest_ticks + 1 - (later - fired))
  claim history[later] != :firing

  if later > fired + 1 { never_fires_early(history, fired, later - 1) }
}
