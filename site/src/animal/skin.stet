// What each spot of the skirt remembers about being touched, and whether a touch makes it flinch.
import ./pacemaker
import ./ring { Spot }

pub type Strength = Int where 1 <= it <= 100
pub data Touch { spot: Spot, strength: Strength }

// A spot with no history flinches at anything stronger than this.
pub const ticklish_limit = 15

// Anything stronger than this is rough, and no spot ever gets used to it.
pub const gentle_limit = 60

// Trust fades by one each tick, and this much of it lets a spot bear one more point of strength.
const trust_per_strength = 120
pub const full_trust = (gentle_limit - ticklish_limit) * trust_per_strength

// A touch is remembered by the spots that are this close to it.
pub const memory_reach = 9

// What a gentle touch earns at the edge of that reach. Each step nearer earns as much again.
const trust_per_step = 36

pub type Trust = Int where 0 <= it <= full_trust

pub type Skin { pub readonly trust: List<Trust> }
  claim @trust.size == ring.size

pub fn Skin.new() -> Skin {
  claim every spot in 0..ring.size { result.tolerance(spot) == ticklish_limit }

  Skin { trust: List.filled(ring.size, Trust(0)) }
}

// The strongest touch that this spot takes without flinching.
pub fn Skin.tolerance(self, spot: Spot) -> Int {
  claim result == tolerance_for(@trust[spot])
  claim ticklish_limit <= result <= gentle_limit

  ticklish_limit + @trust[spot].ceil_div(trust_per_strength)
}

// Remembers a touch, and returns whether it causes a flinch.
pub fn Skin.feel(edit self, touch: Touch) -> Bool {
  claim result == (touch.strength > (old self).tolerance(touch.spot))
  claim every spot, before in old @trust { @trust[spot] == remembering(before, spot, touch) }

  // It's never numb to a rough touch, and never startled by the faintest.
  claim if touch.strength > gentle_limit { result }
  claim if touch.strength <= ticklish_limit { not result }

  // Between those, the same touch startles a fresh spot and not a trusting one.
  claim if touch.strength > ticklish_limit and (old @trust)[touch.spot] == 0 { result }
  claim if touch.strength <= gentle_limit and (old @trust)[touch.spot] == full_trust { not result }

  // Gentleness earns trust nearby, roughness loses it, and other spots stay as they were.
  claim every spot, before in old @trust {
    if ring.distance(spot, touch.spot) > memory_reach {
      @trust[spot] == before
    } else if touch.strength > gentle_limit {
      @trust[spot] == 0
    } else {
      @trust[spot] > before or @trust[spot] == full_trust
    }
  }

  flinches = touch.strength > @tolerance(touch.spot)
  @trust = List.filled_by(ring.size, spot => trust_once_touched(touch, spot, @trust[spot]))
  flinches
}

fn trust_once_touched(touch: Touch, spot: Spot, trust: Trust) -> Trust {
  nearness = memory_reach + 1 - ring.distance(spot, touch.spot)
  if nearness <= 0 { return trust }
  if touch.strength > gentle_limit { return 0 }
  min(trust + nearness * trust_per_step, full_trust)
}

// Only recent history counts, so every spot forgets a little on each tick.
pub fn Skin.tick(edit self) {
  claim every spot, before in old @trust { @trust[spot] == max(before - 1, 0) }

  for edit trust in @trust { trust = max(trust - 1, 0) }
}

// Each point of strength past the ticklish limit takes the same amount of trust.
pub spec fn tolerance_for(trust: Int) -> Int {
  ticklish_limit + (trust + trust_per_strength - 1) / trust_per_strength
}

// What becomes of a spot's trust when it feels these touches, in order.
pub spec fn remembering_all(trust: Int, spot: Spot, touches: [Touch]) -> Int {
  claim if touches.all(touch => ring.distance(spot, touch.spot) > memory_reach) { result == trust }

  last = touches.last() else return trust
  remembering(remembering_all(trust, spot, touches[..touches.size - 1]), spot, last)
}

spec fn remembering(trust: Int, spot: Spot, touch: Touch) -> Int {
  steps = ring.distance(spot, touch.spot)
  if steps > memory_reach {
    trust
  } else if touch.strength <= gentle_limit {
    min(trust + (memory_reach + 1 - steps) * trust_per_step, full_trust)
  } else {
    0
  }
}

// Only recent history counts. However it was stroked, three quiet minutes leave no trace.
// Nothing calls this. It's an ordinary function only because a lemma can't call `tick`.
pub fn forgets_within_three_minutes(take skin: Skin) -> Bool {
  claim result

  for ticks in 0..3 * 60 * pacemaker.ticks_per_second {
    invariant every trust in skin.trust { trust <= max(full_trust - ticks, 0) }

    skin.tick()
  }

  skin.trust.all(trust => trust == 0)
}
