// The pointers and fingers that are down, and the touches that they give.
import ./animal/pacemaker { ticks_per_second }
import ./animal/ring { Spot }
import ./animal/skin { Strength, Touch }
import ./picture/camera { Point }

// A tool is at its `lightest` when it's held still, and touches again every `interval` ticks.
pub table Tool | label: Str  | lightest: Strength | hardest: Strength | interval: Int {
  feather      | "Feather"   | 5                  | 15                | 6
  fingertip    | "Fingertip" | 30                 | 75                | 6
  poke         | "Poke"      | 90                 | 100               | 30
}

// A stroke is at its hardest at this speed, in the sea's units a second.
const briskest = 12.0

pub fn Tool.strength(self, speed: F64) -> Strength {
  // A feather never causes a flinch, and a poke always does.
  claim if self == :feather { result <= skin.ticklish_limit }
  claim if self == :poke { result > skin.gentle_limit }

  range = @hardest - @lightest
  @lightest + (F64(range) * speed / briskest).to_int_clamped(0, range)
}

spec fn Tool.allows(self, strength: Strength) -> Bool {
  match self {
    :feather => strength <= skin.ticklish_limit
    :fingertip => strength > skin.ticklish_limit
    :poke => strength > skin.gentle_limit
  }
}

// A hand is over a pixel of a canvas that has this size, or else right on a spot.
pub type Aim = canvas(pixel: Point, size: Point) | spot(Spot)

// `traveled` is how far it has moved in the `ticks` since it last tried to touch.
data Hand {
  id: Int,
  tool: Tool,
  aim: Aim,
  traveled: F64 = 0.0,
  ticks: Int = 0,
  due_at: Int = 1,
  is_new: Bool = true,
  is_lifted: Bool = false,
}

pub type Hands { down: List<Hand> = [] }

pub fn Hands.new() -> Hands { Hands {} }

pub fn Hands.press(edit self, id: Int, tool: Tool, aim: Aim) {
  @lift(id)
  @down.push(Hand { id, tool, aim })
}

// It does nothing for a pointer that's only hovering.
pub fn Hands.move(edit self, id: Int, aim: Aim, distance: F64) {
  for edit hand in @down {
    if hand.id != id or hand.is_lifted { continue }
    hand.aim = aim
    hand.traveled += distance
  }
}

pub fn Hands.lift(edit self, id: Int) {
  for edit hand in @down {
    if hand.id == id { hand.is_lifted = true }
  }
}

// This tick's touches. `spot_under` says which spot of the animal is at an aim, if any.
pub fn Hands.tick(edit self, spot_under: fn(Aim) -> Spot?) -> List<Touch> {
  // No touch comes from nowhere, and each is as gentle or as rough as its tool promises.
  claim result.size <= (old @down).count(hand => hand.is_new or not hand.is_lifted)
  claim every touch in result {
    any hand in old @down { hand.tool.allows(touch.strength) }
  }

  // A tap can be over before a tick comes, and it still has to be felt.
  @down.retain(hand => hand.is_new or not hand.is_lifted)

  var touches = List<Touch>()
  for edit hand in @down {
    hand.is_new = false
    hand.ticks += 1
    if hand.ticks < hand.due_at { continue }

    speed = hand.traveled * F64(ticks_per_second) / F64(hand.ticks)
    hand.traveled = 0.0
    hand.ticks = 0
    hand.due_at = 1
    spot = spot_under(hand.aim) else continue
    touches.push(Touch { spot, strength: hand.tool.strength(speed) })
    hand.due_at = hand.tool.interval
  }

  touches
}
