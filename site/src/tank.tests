test "the animal does the same at any frame rate" {
  var coarse = Tank(), fine = Tank()
  for _ in 0..8 { coarse.advance(1.0 / 4.0) }
  for _ in 0..256 { fine.advance(1.0 / 128.0) }
  expect coarse.ticks == Tank().ticks + 60
  expect coarse.slug == fine.slug
}

test "the view keeps up with the animal" {
  var tank = Tank()
  for _ in 0..1200 { tank.advance(1.0 / 60.0) }
  expect tank.pose().position.length() > 10.0
  expect (tank.pose().position - tank.focus).length() < 0.25
}

test "it can be set twirling at any moment of its beat, and again just after it's calmed" {
  var tank = Tank()
  for _ in 0..each(0..24) { tank.tick() }
  for _ in 0..2 {
    tank.twirl()
    tank.advance(6.0)
    expect (tank.circling()?.surplus else 0) > 0
    tank.calm()
    for _ in 0..300 {
      if tank.circling() is not none { tank.tick() }
    }

    expect tank.circling() is none
  }
}
