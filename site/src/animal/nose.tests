import vectors { vec3 }

test "a bearing is from the mouth, and turns with the animal" {
  body = Body(each(0.0, 2.0))
  (x, y, spot) = each((2.0, 0.0, 0), (0.92, 1.0, 30), (0.5, 0.0, 60), (1.92, -1.0, 105))
  expect bearing(body.pose, body.pose.locate(vec3(x, y, 0.0))) == spot
}

test "at rest it steers straight for food that's ahead or behind, and wide for food to one side" {
  (x, y, spot) = each((2.0, 0.0, 0), (-2.0, 0.0, 60), (1.92, 1.0, 20), (-0.08, -1.0, 80))
  expect steer(Body(0.0), vec3(x, y, 0.0)) == spot
}
