// Which cell a smell fires. Ripples run away from where they start, and so draw the animal that
// way.
import ./body { Body, Pose }
import ./ring { Spot }
import ./shape { Vector }

// It's slow to move sideways, so it makes more of how far the food is to one side.
const sideways_emphasis = 1.75

// It aims from where this many ticks of gliding would take it, or it would overshoot.
const foresight_ticks = 20.0

// Which way a place lies from the mouth, as a spot of the ring.
pub fn bearing(pose: Pose, place: Vector) -> Spot {
  way = from_mouth(pose, place)
  ring.spot_toward(way.x, way.y)
}

// The cell whose pulses will bring the mouth to a place.
pub fn steer(body: Body, place: Vector) -> Spot {
  way = from_mouth(body.pose, place - body.velocity * foresight_ticks)
  ring.spot_toward(way.x, way.y * sideways_emphasis)
}

// The result is in the animal's own axes.
fn from_mouth(pose: Pose, place: Vector) -> Vector {
  pose.attitude.inverse().rotate(place - pose.position) - shape.mouth
}
