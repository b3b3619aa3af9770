// Where the animal is, and how the skirt's pushes move it. Nothing else can, since `after` is the
// only way to get a Body that has moved.
import vectors { vec3 }
import extra/space
import ./ring
import ./shape { Vector, is_within, up, zero }
import ./skirt { Push }

part proofs/body

// How readily it's moved, and how readily it's turned about each of its own axes.
const lightness = 0.01
const agility: Vector = vec3(0.036, 0.04, 0.018)

// The share of its speed that the water leaves it after a tick.
const glide = 0.965

// The water won't let it go or turn faster than this in a tick.
const top_speed = 0.06
const fastest_spin = 0.19

pub data Pose { position: Vector, attitude: space.Quat<F64> }

// The pose that's this `share` of the way to another.
pub fn Pose.toward(self, other: Pose, share: F64) -> Pose {
  Pose {
    position: @position.mix(other.position, share),
    attitude: @attitude.slerp(other.attitude, share),
  }
}

// Which way is up, in the animal's own axes. Its z is 1 when level, and -1 when on its back.
pub fn Pose.skyward(self) -> Vector { @attitude.inverse().rotate(up) }

// Where a point of the animal is in the sea.
pub fn Pose.locate(self, point: Vector) -> Vector { @position + @attitude.rotate(point) }

// `velocity` is in the sea's axes and `spin` is in the animal's. Both are per tick.
pub type Body { pub readonly pose: Pose, pub readonly velocity: Vector, pub readonly spin: Vector }

pub fn Body.new(heading: F64) -> Body {
  claim result.is_at_rest()

  attitude = space.Quat.from_rotation_vector(up * heading)
  Body { pose: Pose { position: zero, attitude }, velocity: zero, spin: zero }
}

pub fn Body.is_at_rest(self) -> Bool { @velocity == zero and @spin == zero }

// The body one tick later.
pub fn Body.after(self, pushes: [Push]) -> Body {
  // At rest it stays put until it's pushed. Otherwise it glides, and only the pushes drive it.
  claim if pushes.is_empty() and @velocity == zero and @spin == zero {
    identical(result, self)
  } else {
    identical(result.velocity, driven_velocity(self, pushes))
      and identical(result.spin, driven_spin(self, pushes))
      and has_glided(@pose, result)
  }

  if pushes.is_empty() and @is_at_rest() { return self }

  var force = zero, torque = zero
  for done, push in pushes {
    invariant identical(force, net_force(pushes[..done]))
    invariant identical(torque, net_torque(pushes[..done]))

    force += push.force
    torque += push.at.cross(push.force)
  }

  // It stays at one depth, within reach of whoever is stroking it.
  thrust = @pose.attitude.rotate(force)
  velocity = limited(@velocity * glide + vec3(thrust.x, thrust.y, 0.0) * lightness, top_speed)
  spin = limited(@spin * glide + torque * agility, fastest_spin)
  turned = @pose.attitude.times(space.Quat.from_rotation_vector(spin))
  attitude = turned.normalize() else panic("the animal's attitude isn't a rotation")
  Body { pose: Pose { position: @pose.position + velocity, attitude }, velocity, spin }
}

fn limited(vector: Vector, limit: F64) -> Vector {
  claim if vector.length() <= limit { identical(result, vector) }

  // Apart from rounding, it keeps to the limit and never adds speed.
  claim if is_within(vector, 1e9) and 0.01 <= limit <= 1.0 {
    result.length() <= limit * 1.000001
      and result.x.abs() <= vector.x.abs() * 1.000001 + 1e-30
      and result.y.abs() <= vector.y.abs() * 1.000001 + 1e-30
      and result.z.abs() <= vector.z.abs() * 1.000001 + 1e-30
  }

  if vector.length() > limit { vector * (limit / vector.length()) } else { vector }
}

// What the water leaves of its velocity, plus what the pushes add, up to the limit.
spec fn driven_velocity(body: Body, pushes: [Push]) -> Vector {
  limited(body.velocity * glide + level_thrust(body.pose.attitude, net_force(pushes)), top_speed)
}

spec fn level_thrust(attitude: space.Quat<F64>, force: Vector) -> Vector {
  thrust = attitude.rotate(force)
  vec3(thrust.x, thrust.y, 0.0) * lightness
}

spec fn driven_spin(body: Body, pushes: [Push]) -> Vector {
  limited(body.spin * glide + net_torque(pushes) * agility, fastest_spin)
}

// It has moved by just its velocity, and turned by just its spin.
spec fn has_glided(from: Pose, body: Body) -> Bool {
  turned = from.attitude.times(space.Quat.from_rotation_vector(body.spin))
  identical(body.pose.position, from.position + body.velocity)
    and identical(some(body.pose.attitude), turned.normalize())
}

spec fn net_force(pushes: [Push]) -> Vector {
  last = pushes.last() else return zero
  net_force(pushes[..pushes.size - 1]) + last.force
}

spec fn net_torque(pushes: [Push]) -> Vector {
  last = pushes.last() else return zero
  net_torque(pushes[..pushes.size - 1]) + last.at.cross(last.force)
}
