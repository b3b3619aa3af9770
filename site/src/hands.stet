// The pointers and fingers that are down, and the touches that they give.
import ./animal/ring { Spot }
import ./animal/skin { Strength, Touch }
import ./picture/camera { Clearing, Point }

// A tool is at its `lightest` when it's held still, and touches again every `interval` ticks.
pub table Tool | label: Str  | lightest: Strength | hardest: Strength | interval: Int {
  feather      | "Feather"   | 5                  | 15                | 6
  fingertip    | "Fingertip" | 30                 | 75                | 6
  poke         | "Poke"      | 90                 | 100               | 30
}

// A stroke is at its hardest at this speed, in the sea's units a second.
const briskest = 12.0

pub fn Tool.strength(self, speed: F64) -> Strength {
  // A feather never causes a flinch, and a poke always does.
  claim if self == :feather { result <= skin.ticklish_limit }
  claim if self == :poke { result > skin.gentle_limit }

  range = @hardest - @lightest
  @lightest + (F64(range) * speed / briskest).to_int_clamped(0, range)
}

spec fn Tool.allows(self, strength: Strength) -> Bool {
  match self {
    :feather => strength <= skin.ticklish_limit
    :fingertip => strength > skin.ticklish_limit
    :poke => strength > skin.gentle_limit
  }
}

// A hand is over a pixel of a canvas that has this clearing, or right on a spot, or else it has
// strayed from the diagram.
pub type Aim = canvas(pixel: Point, clearing: Clearing) | spot(Spot) | astray

// A hand is `pressed` until it lifts. If no tick has come by then, it stays as a `tap`, since it
// still has to be felt. A tap that's waiting when Calm it is chosen becomes a `late_tap`.
pub type Stage = pressed | tap | late_tap

data Hand {
  id: Int,
  tool: Tool,
  aim: Aim,
  // It has `traveled` this far in the `seconds` since its `speed` was last measured.
  traveled: F64 = 0.0,
  seconds: F64 = 0.0,
  speed: F64 = 0.0,
  ticks_to_wait: Int = 0,
  // No tick has come since it was pressed.
  is_new: Bool = true,
  stage: Stage = :pressed,
}

// One frame can run several ticks, and the later ones have nothing new to measure.
fn Hand.measure_speed(edit self) {
  if @seconds <= 0.0 { return }
  @speed = @traveled / @seconds
  @traveled = 0.0
  @seconds = 0.0
}

pub type Hands { down: List<Hand> = [] }
  // A hand that has lifted is only kept until it's felt.
  claim every hand in @down { hand.stage == :pressed or hand.is_new }
  // Only a press gives them something new to be felt.
  claim every pub method except [press] {
    if (old self).stages().is_empty() { @stages().is_empty() }
  }
  claim every pub method except [press] {
    if (old self).stages().all(it => it == :late_tap) { @stages().all(it => it == :late_tap) }
  }

pub fn Hands.new() -> Hands { Hands {} }

// The stage of each hand that's still to be felt.
pub spec fn Hands.stages(self) -> [Stage] { @down.map(hand => hand.stage) }

// No hand has come, gone or changed, except that a tap may have become a late one.
pub spec fn keeps_every_hand(before: Hands, after: Hands) -> Bool {
  after.down.size == before.down.size and every i, hand in before.down {
    identical(after.down[i], hand)
      or (hand.stage == :tap and identical(after.down[i], Hand { ..hand, stage: :late_tap }))
  }
}

pub fn Hands.press(edit self, id: Int, tool: Tool, aim: Aim) {
  @lift(id)
  @down.push(Hand { id, tool, aim })
}

// It does nothing for a pointer that's only hovering.
pub fn Hands.move(edit self, id: Int, aim: Aim, distance: F64) {
  for edit hand in @down {
    if hand.id != id or hand.stage != :pressed { continue }

    // The way out and the way back aren't part of the stroke, however far they go.
    if hand.aim is not :astray and aim is not :astray { hand.traveled += distance }
    hand.aim = aim
  }
}

pub fn Hands.lift(edit self, id: Int) {
  @down.retain(hand => hand.id != id or hand.is_new)
  for edit hand in @down {
    if hand.id == id and hand.stage == :pressed { hand.stage = :tap }
  }
}

// This tells the taps that are over by now from any that end later.
pub fn Hands.mark_late_taps(edit self) {
  claim keeps_every_hand(old self, self)
  claim if not (old self).stages().has(:pressed) { @stages().all(it => it == :late_tap) }

  for edit hand in @down {
    if hand.stage == :tap { hand.stage = :late_tap }
  }
}

// Removes the late taps, and returns them.
pub fn Hands.take_late_taps(edit self) -> Hands {
  late = @down.filter(hand => hand.stage == :late_tap)
  @down.retain(hand => hand.stage != :late_tap)
  Hands { down: late }
}

// Hands move in our time, not the animal's, so a stroke feels the same at any pace or frame rate.
pub fn Hands.pass_time(edit self, seconds: F64) {
  for edit hand in @down { hand.seconds += seconds }
}

// This tick's touches. `spot_under` says which spot of the animal is at an aim, if any.
pub fn Hands.tick(edit self, spot_under: fn(Aim) -> Spot?) -> List<Touch> {
  // No touch comes from nowhere, and each is as gentle or as rough as its tool promises.
  claim result.size <= (old @down).size
  claim every touch in result {
    any hand in old @down { hand.tool.allows(touch.strength) }
  }

  claim if (old self).stages().is_empty() { result.is_empty() }

  var touches = List<Touch>()
  for edit hand in @down {
    hand.is_new = false
    hand.ticks_to_wait = max(hand.ticks_to_wait - 1, 0)
    if hand.ticks_to_wait > 0 { continue }

    hand.measure_speed()
    spot = spot_under(hand.aim) else continue
    touches.push(Touch { spot, strength: hand.tool.strength(hand.speed) })
    hand.ticks_to_wait = hand.tool.interval
  }

  @down.retain(hand => hand.stage == :pressed)
  touches
}
