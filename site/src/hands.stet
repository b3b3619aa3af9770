// The pointers and fingers that are down, and the touches that they give.
import ./animal/ring { Spot }
import ./animal/skin { Strength, Touch }
import ./picture/camera { Clearing, Point }

// A tool is at its `lightest` when it's held still, and touches again every `interval` ticks.
pub table Tool | label: Str  | lightest: Strength | hardest: Strength | interval: Int {
  feather      | "Feather"   | 5                  | 15                | 6
  fingertip    | "Fingertip" | 30                 | 75                | 6
  poke         | "Poke"      | 90                 | 100               | 30
}

// A stroke is at its hardest at this speed, in the sea's units a second.
const briskest = 12.0

pub fn Tool.strength(self, speed: F64) -> Strength {
  // A feather never causes a flinch, and a poke always does.
  claim if self == :feather { result <= skin.ticklish_limit }
  claim if self == :poke { result > skin.gentle_limit }

  range = @hardest - @lightest
  @lightest + (F64(range) * speed / briskest).to_int_clamped(0, range)
}

spec fn Tool.allows(self, strength: Strength) -> Bool {
  match self {
    :feather => strength <= skin.ticklish_limit
    :fingertip => strength > skin.ticklish_limit
    :poke => strength > skin.gentle_limit
  }
}

// A hand is over a pixel of a canvas that has this clearing, or right on a spot, or else it has
// strayed from the diagram.
pub type Aim = canvas(pixel: Point, clearing: Clearing) | spot(Spot) | astray

data Hand {
  id: Int,
  tool: Tool,
  aim: Aim,
  // It has `traveled` this far in the `seconds` since its `speed` was last measured.
  traveled: F64 = 0.0,
  seconds: F64 = 0.0,
  speed: F64 = 0.0,
  ticks_to_wait: Int = 0,
  is_new: Bool = true,
  is_lifted: Bool = false,
  // It had been lifted when Calm it was chosen.
  is_set_aside: Bool = false,
}

// One frame can run several ticks, and the later ones have nothing new to measure.
fn Hand.measure_speed(edit self) {
  if @seconds <= 0.0 { return }
  @speed = @traveled / @seconds
  @traveled = 0.0
  @seconds = 0.0
}

pub type Hands { down: List<Hand> = [] }
  claim every hand in @down { hand.is_lifted or not hand.is_set_aside }
  // Only a press gives them something new to be felt.
  claim every pub method except [press] {
    if (old self).are_idle() { @are_idle() }
  }
  claim every pub method except [press] {
    if (old self).are_set_aside() { @are_set_aside() }
  }

pub fn Hands.new() -> Hands { Hands {} }

pub spec fn Hands.are_lifted(self) -> Bool {
  every hand in @down { hand.is_lifted }
}

pub spec fn Hands.are_set_aside(self) -> Bool {
  every hand in @down { hand.is_set_aside }
}

pub spec fn Hands.has_tap_aside(self) -> Bool {
  any hand in @down { hand.is_set_aside and hand.is_new }
}

// They're the same hands, whichever are set aside.
pub spec fn Hands.is_same_as(self, other: Hands) -> Bool {
  @down.size == other.down.size and every i, hand in other.down {
    identical(hand, Hand { ..@down[i], is_set_aside: hand.is_set_aside })
  }
}

// No hand is pressed, and no tap is waiting to be felt.
pub spec fn Hands.are_idle(self) -> Bool {
  every hand in @down { hand.is_lifted and not hand.is_new }
}

pub fn Hands.press(edit self, id: Int, tool: Tool, aim: Aim) {
  @lift(id)
  @down.push(Hand { id, tool, aim })
}

// It does nothing for a pointer that's only hovering.
pub fn Hands.move(edit self, id: Int, aim: Aim, distance: F64) {
  for edit hand in @down {
    if hand.id != id or hand.is_lifted { continue }

    // The way out and the way back aren't part of the stroke, however far they go.
    if hand.aim is not :astray and aim is not :astray { hand.traveled += distance }
    hand.aim = aim
  }
}

pub fn Hands.lift(edit self, id: Int) {
  for edit hand in @down {
    if hand.id == id { hand.is_lifted = true }
  }
}

// Marks the taps that are over by now, to tell them from any that end later.
pub fn Hands.set_taps_aside(edit self) {
  for edit hand in @down { hand.is_set_aside = hand.is_lifted }
}

pub fn Hands.take_those_aside(edit self) -> Hands {
  aside = @down.filter(hand => hand.is_set_aside)
  @down.retain(hand => not hand.is_set_aside)
  Hands { down: aside }
}

// Hands move in our time, not the animal's, so a stroke feels the same at any pace or frame rate.
pub fn Hands.pass_time(edit self, seconds: F64) {
  for edit hand in @down { hand.seconds += seconds }
}

// This tick's touches. `spot_under` says which spot of the animal is at an aim, if any.
pub fn Hands.tick(edit self, spot_under: fn(Aim) -> Spot?) -> List<Touch> {
  // No touch comes from nowhere, and each is as gentle or as rough as its tool promises.
  claim result.size <= (old @down).count(hand => hand.is_new or not hand.is_lifted)
  claim every touch in result {
    any hand in old @down { hand.tool.allows(touch.strength) }
  }

  claim if (old self).are_idle() { result.is_empty() }

  // A tap can be over before a tick comes, and it still has to be felt.
  @down.retain(hand => hand.is_new or not hand.is_lifted)

  var touches = List<Touch>()
  for edit hand in @down {
    hand.is_new = false
    hand.ticks_to_wait = max(hand.ticks_to_wait - 1, 0)
    if hand.ticks_to_wait > 0 { continue }

    hand.measure_speed()
    spot = spot_under(hand.aim) else continue
    touches.push(Touch { spot, strength: hand.tool.strength(hand.speed) })
    hand.ticks_to_wait = hand.tool.interval
  }

  touches
}
