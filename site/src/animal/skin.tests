const stroke = Touch { spot: 2, strength: 30 }

fn stroked(times: Int) -> Skin {
  var skin = Skin()
  for _ in 0..times { _ = skin.feel(stroke) }
  skin
}

test "a spot flinches at the first five strokes, and not after that" {
  var skin = Skin()
  for count in 1..=30 { expect skin.feel(stroke) == (count <= 5) }
}

test "trust tapers off on both sides, across the head too" {
  skin = stroked(10)
  spots: List<Spot> = [112, 113, 117, 2, 7, 11, 12]
  expect spots.map(spot => skin.tolerance(spot)) == [15, 18, 30, 45, 30, 18, 15]
}

test "it stays ticklish elsewhere" {
  var skin = stroked(30)
  expect skin.feel(Touch { ..stroke, spot: 40 })
}

test "one rough touch undoes the stroking" {
  var skin = stroked(30)
  expect not skin.feel(Touch { ..stroke, strength: 60 })
  expect skin.feel(Touch { ..stroke, strength: 61 })
  expect skin.feel(stroke)
}

test "full trust is half gone in a minute and a half, and all gone in three minutes" {
  var skin = stroked(30)
  for _ in 0..90 * 30 { skin.tick() }
  expect skin.tolerance(2) == 38
  for _ in 0..90 * 30 { skin.tick() }
  expect skin == Skin()
}
