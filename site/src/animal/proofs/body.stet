// The body has no motor of its own. `Body.after` claims a formula, which could have a motor written
// into it too, so this says the same without one, and with numbers of its own.
part of body

// On each tick it loses at least 3% of its speed and spin, and gains no more than the pushes can
// account for. So the fainter they are, the nearer it comes to just gliding to a stop.
pub proof fn has_no_motor(body: Body, pushes: [Push], hardest: F64) {
  require body.is_in_range(), are_no_harder_than(pushes, hardest)
  claim if body.after(pushes) returns later {
    gains_at_most(body.velocity, later.velocity, 30.0 * hardest)
      and gains_at_most(body.spin, later.spin, 30.0 * hardest)
  }

  net_force_is_small(pushes, hardest)
  net_torque_is_small(pushes, hardest)
  prove is_within(net_force(pushes), 125.0 * hardest)
  prove is_within(net_torque(pushes), 500.0 * hardest)
  thrust_is_small(body.pose.attitude, net_force(pushes), hardest)
  water_slows(
    body.velocity,
    level_thrust(body.pose.attitude, net_force(pushes)),
    top_speed,
    hardest,
  )
  water_slows(body.spin, net_torque(pushes) * agility, fastest_spin, hardest)
}

// That a real body's numbers stay in these ranges is only tested.
pub fn Body.is_in_range(self) -> Bool {
  is_within(@velocity, 1.0)
    and is_within(@spin, 1.0)
    and @pose.attitude.parts.all(part => part.abs() <= 1.01)
}

// There's at most one push for each cell, and each lands within the skirt's reach.
pub fn are_no_harder_than(pushes: [Push], hardest: F64) -> Bool {
  pushes.size <= ring.size
    and 1e-20 <= hardest <= 1e4
    and pushes.all(push => is_within(push.force, hardest) and is_within(push.at, 2.0))
}

spec fn gains_at_most(before: Vector, after: Vector, gain: F64) -> Bool {
  after.x.abs() <= 0.97 * before.x.abs() + gain
    and after.y.abs() <= 0.97 * before.y.abs() + gain
    and after.z.abs() <= 0.97 * before.z.abs() + gain
}

proof fn net_force_is_small(pushes: [Push], hardest: F64) {
  require are_no_harder_than(pushes, hardest)
  claim is_within(net_force(pushes), F64(pushes.size) * hardest * 1.01)

  if pushes.size > 0 { net_force_is_small(pushes[..pushes.size - 1], hardest) }
}

proof fn net_torque_is_small(pushes: [Push], hardest: F64) {
  require are_no_harder_than(pushes, hardest)
  claim is_within(net_torque(pushes), F64(pushes.size) * hardest * 4.1)

  if pushes.last() is some(last) {
    net_torque_is_small(pushes[..pushes.size - 1], hardest)
    prove is_within(last.at.cross(last.force), 4.01 * hardest)
  }
}

proof fn thrust_is_small(attitude: space.Quat<F64>, force: Vector, hardest: F64) {
  require 1e-20 <= hardest <= 1e4, is_within(force, 125.0 * hardest)
  require every part in attitude.parts { part.abs() <= 1.01 }
  claim is_within(level_thrust(attitude, force), 27.0 * hardest)
}

proof fn water_slows(speed: Vector, added: Vector, limit: F64, hardest: F64) {
  require is_within(speed, 1.0), 0.01 <= limit <= 1.0
  require 1e-20 <= hardest <= 1e4, is_within(added, 27.0 * hardest)
  claim gains_at_most(speed, limited(speed * glide + added, limit), 30.0 * hardest)

  spec unlimited = speed * glide + added
  prove is_within(unlimited, 1e9)
  spec slowed = limited(unlimited, limit)
  slows_along_axis(speed.x, added.x, slowed.x, hardest)
  slows_along_axis(speed.y, added.y, slowed.y, hardest)
  slows_along_axis(speed.z, added.z, slowed.z, hardest)
}

proof fn slows_along_axis(speed: F64, added: F64, slowed: F64, hardest: F64) {
  require speed.abs() <= 1.0, 1e-20 <= hardest <= 1e4, added.abs() <= 27.0 * hardest
  require slowed.abs() <= (speed * glide + added).abs() * 1.000001 + 1e-30
  claim slowed.abs() <= 0.97 * speed.abs() + 30.0 * hardest
}
