import vectors { vec2 }

test "a touch on the drawn skirt finds the cell that's there" {
  figure =
    Figure(Tank(), Clearing { corner: vec2(20.0, 70.0), size: vec2(each(1280.0, 390.0), 800.0) })
  for spot in 0..ring.size {
    pixel = figure.project(figure.pleat(F64(spot)).point(0.8)).xy()
    found = figure.spot_under(pixel) else panic("the touch missed")
    expect ring.distance(found, spot) <= 3
  }
}

test "the back can be touched, and the water can't" {
  figure = Figure(Tank(), Clearing { corner: vec2(0.0, 0.0), size: vec2(1280.0, 800.0) })
  expect figure.spot_under(figure.project(shape.zero).xy()) is not none
  expect figure.spot_under(vec2(200.0, 400.0)) is none
}
