// The cell at the head fires on a steady beat. Each beat sends a pulse down both sides, and the two
// cancel at the tail.
import ./cell
import ./ring { Pulses, Ring, head }

pub const ticks_per_second = 30
pub const beat_ticks = 24

// How long the head lets pulses circle before it puts a stop to them.
pub const patience_ticks = 3 * 60 * ticks_per_second

pub type Pacemaker {
  pub readonly until_beat: Int = 0,
  // How long there have been more pulses going one way than the other.
  pub readonly circling_ticks: Int = 0,
  // They've circled for too long, so it's firing to cancel them. Calm it is another matter.
  pub readonly has_lost_patience: Bool = false,
}
  claim @circling_ticks >= 0

pub fn Pacemaker.new() -> Pacemaker { Pacemaker {} }

// A head that starts afresh as the ring is hushed. It beats on the first tick that's sure to find
// every cell rested, since a resting one could block half of the beat.
pub const afresh = Pacemaker { until_beat: cell.rest_ticks + 1 }

// Has the head stop the circling pulses, by sending one to meet each.
fn Pacemaker.lose_patience(edit self) {
  claim self == Pacemaker { ..old self, has_lost_patience: true }

  @has_lost_patience = true
}

// Returns whether the head tries to fire on this tick. It holds its beat while pulses circle.
pub fn Pacemaker.tick(edit self, nerves: Ring) -> Bool {
  claim keeps_time(old self, self, result)

  // With nothing circling, it beats whenever that's due and the cells on both sides are ready.
  spec is_circling = nerves.pulses().surplus() != 0
  spec is_clear = nerves.is_ready(1) and nerves.is_ready(ring.size - 1)
  claim @circling_ticks == if is_circling { old @circling_ticks + 1 } else { 0 }
  claim if not is_circling { result == (old @until_beat <= 1 and is_clear) }

  surplus = nerves.pulses().surplus()
  if surplus != 0 {
    @circling_ticks += 1
    @until_beat = beat_ticks
    if @circling_ticks >= patience_ticks { @lose_patience() }
    return @has_lost_patience and nerves.pulses_from(head).surplus() * surplus < 0
  }

  @circling_ticks = 0
  @until_beat -= 1
  if @until_beat > 0 { return false }
  @until_beat = beat_ticks

  // The count can be even for a moment when one pulse is about to die against a resting cell, so
  // its patience only comes back once the count has stayed even for a whole beat.
  @has_lost_patience = false

  // Any other beat could go just one way, or block a pulse that's arriving, and leave one circling.
  nerves.pulses_from(head) == Pulses { clockwise: 1, counterclockwise: 1 }
}

// What the head may do in one tick. While pulses circle it holds its beat, and only fires to cancel
// them, once it has lost patience.
pub spec fn keeps_time(before: Pacemaker, after: Pacemaker, fires: Bool) -> Bool {
  if after.circling_ticks > 0 {
    after.circling_ticks == before.circling_ticks + 1
      and after.until_beat == beat_ticks
      and after.has_lost_patience
        == (before.has_lost_patience or after.circling_ticks >= patience_ticks)
      and (after.has_lost_patience or not fires)
  } else if before.until_beat > 1 {
    after.until_beat == before.until_beat - 1
      and after.has_lost_patience == before.has_lost_patience
      and not fires
  } else {
    after.until_beat == beat_ticks and not after.has_lost_patience
  }
}
