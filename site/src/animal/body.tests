import math { pi }

fn is_near(vector: Vector, x: F64, y: F64, z: F64) -> Bool {
  (vector - vec3(x, y, z)).length() < 1e-12
}

fn shove(x: F64, y: F64, z: F64, at: Vector = zero) -> Push { Push { at, force: vec3(x, y, z) } }

test "pushes add up, and move it the way that it's facing, at one depth" {
  pushed = Body(pi / 2.0).after([shove(1.0, 0.0, 5.0), shove(2.0, 1.0, 0.0)])
  expect is_near(pushed.velocity, -0.01, 0.03, 0.0) and pushed.spin == zero
  expect is_near(pushed.pose.position, -0.01, 0.03, 0.0)

  gliding = pushed.after([])
  expect is_near(gliding.velocity, -0.00965, 0.02895, 0.0)
  expect is_near(gliding.pose.position, -0.01965, 0.05895, 0.0)
}

test "pushes that cancel get it nowhere" {
  var body = Body(0.3)
  for _ in 0..300 {
    body = body.after([shove(1.0, 2.0, 3.0), shove(-1.0, -2.0, -3.0)])
  }

  expect body.pose.position == zero and body.velocity == zero and body.spin == zero
}

test "a push forward on its right side turns it to the left, and one upward lifts that side" {
  right = vec3(0.0, 1.0, 0.0)
  turned = Body(0.0).after([shove(1.0, 0.0, 0.0, at: right)])
  expect is_near(turned.pose.attitude.rotate(right), 0.018.sin(), 0.018.cos(), 0.0)

  rolled = Body(each(0.0, 2.0)).after([shove(0.0, 0.0, 1.0, at: right)])
  expect is_near(rolled.pose.skyward(), 0.0, 0.036.sin(), 0.036.cos())
}

test "the water limits its speed and spin, and keeps their directions" {
  body = Body(0.0).after([shove(300.0, -400.0, 0.0, at: vec3(1.0, 0.0, 0.0))])
  expect is_near(body.velocity, 0.036, -0.048, 0.0) and is_near(body.spin, 0.0, 0.0, -0.19)
}
