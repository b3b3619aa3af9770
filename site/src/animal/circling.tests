// The tests' way to set one pulse circling.
//
// A new head beats on the first tick, and each pulse goes one cell a tick. So on tick 31 the
// clockwise one is at spot 30, with the nine cells behind it resting, and spot 20 is only just
// ready. A touch there can't send a pulse clockwise, into that wake. It sends just one the other
// way, which has no partner to cancel with.
import ./ring { Spot }
import ./skin { Touch }
import ./slug { Slug }

pub const ticks_before_touch = 30

// A touch here leaves a counterclockwise pulse, and one at its mirror image a clockwise one.
pub const behind_wake: Spot = 20
pub const behind_other_wake: Spot = 100

// It's too light to cause a flinch.
pub const light_touch = Touch { spot: behind_wake, strength: 5 }

// A slug on the tick of that touch.
pub fn just_set_circling(spot: Spot = behind_wake) -> Slug {
  var slug = Slug()
  for _ in 0..ticks_before_touch { _ = slug.tick([]) }
  _ = slug.tick([Touch { ..light_touch, spot }])
  slug
}
