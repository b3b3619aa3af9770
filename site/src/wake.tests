test "plain swimming sends water backward, and its pulses flash only at the tail" {
  var slug = Slug(), wake = Wake(), flashed = List<Spot>()
  for _ in 0..300 {
    _ = slug.tick([])
    wake.tick(slug, [], [])
    flashed.extend(wake.flashes.filter(flash => flash.age == 0).map(flash => flash.spot))
  }

  expect flashed.size == 11 and flashed.all(spot => spot == 60)
  expect 50 < wake.glints.size < 400
  expect wake.glints.sum(glint => glint.velocity.x) < 0.0
}
