// Why a rib's push is limited by the square of its travel.
part of skirt

proof fn drag_is_small(travel: Vector, facing: Vector, grip: F64) {
  spec speed = travel.dot(facing)
  claim if is_within(travel, 2.0) and is_within(facing, 1.01) and not (grip.abs() > 23.0) {
    is_drag_of(travel, facing * (-grip * speed * speed.abs()))
  }

  if is_within(travel, 2.0) and is_within(facing, 1.01) and grip.abs() <= 23.0 {
    spec distance = travel.x.abs() + travel.y.abs() + travel.z.abs() + 1e-12

    // Only the part of its travel that's face on counts, and that's no more than the whole.
    prove speed.abs() <= 1.02 * distance
    square_is_small(facing, grip, speed, distance)
  }
}

proof fn square_is_small(facing: Vector, grip: F64, speed: F64, distance: F64) {
  require is_within(facing, 1.01), grip.abs() <= 23.0
  require 1e-13 <= distance <= 7.0, speed.abs() <= 1.02 * distance
  claim is_within(facing * (-grip * speed * speed.abs()), 25.0 * distance * distance)
}
