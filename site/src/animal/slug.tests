import ./circling { just_set_circling }
import ./ring { Spot }

fn swim(edit slug: Slug, ticks: Int) {
  for _ in 0..ticks { _ = slug.tick([]) }
}

// Whether it ends up on its back at any time in the next three seconds.
fn turns_over(edit slug: Slug) -> Bool {
  var lowest = 1.0
  for _ in 0..90 {
    swim(edit slug, 1)
    lowest = min(lowest, slug.body.pose.skyward().z)
  }

  lowest < -0.5
}

test "left alone, it swims head first and stays level" {
  var slug = Slug()
  swim(edit slug, 300)
  position = slug.body.pose.position
  expect position.x > 4.0 and position.y.abs() < position.x / 2.0
  expect 5.7 < position.length() < 6.1
  expect slug.body.pose.skyward().z > 0.95
}

test "without the skirt's pushes, it glides to a stop" {
  var slug = Slug()
  swim(edit slug, 150)
  var gliding = slug.body
  for _ in 0..300 {
    later = gliding.after([])
    expect later.velocity.length() < gliding.velocity.length()
    expect later.spin.length() < gliding.spin.length()
    gliding = later
  }

  expect gliding.velocity.length() < 0.00001
}

test "a poke anywhere turns it over, and it rights itself" {
  var slug = Slug()
  swim(edit slug, each(120, 136))
  _ = slug.tick([Touch { spot: each(0, 15, 30, 45, 60, 80, 100), strength: 90 }])
  expect turns_over(edit slug)
  swim(edit slug, 240)
  expect slug.body.pose.skyward().z > 0.85
}

test "a gentle touch gets a twitch, and no somersault" {
  var slug = Slug()
  swim(edit slug, 120)
  touch = Touch { spot: each(0, 30, 60), strength: 30 }
  expect slug.tick([touch]) == [Reaction { touch, tolerance: 15, flinched: true }]
  expect not turns_over(edit slug)
}

test "a circling pulse turns it the other way" {
  (spot, surplus) = each((circling.behind_wake, -1), (circling.behind_other_wake, 1))
  var slug = just_set_circling(spot: spot)
  swim(edit slug, 600)
  expect slug.nerves.pulses().surplus() == surplus
  expect slug.body.spin.z * F64(surplus) < -0.005
}

test "however it's handled, no cell fires twice in ten ticks and the body stays finite" (
  steps: List<(List<Touch>, Spot?, u8)>,
) {
  var slug = Slug(), now = 0, fired_at = List.filled(ring.size, -10)
  for (touches, smell, ticks) in steps {
    for _ in 0..ticks % 12 {
      _ = slug.tick(touches, smell: smell)
      for spot in 0..ring.size {
        if not slug.nerves.is_firing(spot) { continue }
        expect now - fired_at[spot] >= 10
        fired_at[spot] = now
      }

      now += 1
    }
  }

  expect slug.body.pose.position.is_finite() and slug.body.pose.skyward().is_finite()
}

// A bunch of circling pulses paddles on one side at a time, so it may bank until it's calmed.
test "after any handling it turns right side up, and swims level once it's calm" (
  steps: List<(Touch, u8)>,
) {
  set_time_limit(2m)
  var slug = Slug()
  for (touch, ticks) in steps {
    _ = slug.tick([touch])
    swim(edit slug, ticks % 32)
  }

  swim(edit slug, 900)
  expect slug.body.pose.skyward().z > 0.0
  slug.calm()
  swim(edit slug, 900)
  expect slug.body.pose.skyward().z > 0.95
}

// The proofs about floats hold for numbers in these ranges.
fn expect_in_range(slug: Slug) {
  expect slug.body.is_in_range() and ring.all_spots.all(spot => slug.skirt.is_in_range(spot))
  expect body.are_no_harder_than(slug.skirt.pushes(slug.body.pose.skyward()), 1e4)
}

test "however it's handled, its numbers stay in the ranges that the proofs cover" (
  steps: List<(List<Touch>, Spot?, u8)>,
) {
  var slug = Slug()
  for (touches, smell, ticks) in steps {
    for _ in 0..ticks % 12 {
      _ = slug.tick(touches, smell: smell)
      expect_in_range(slug)
    }
  }
}

test "they stay in range through ten minutes of the hardest pokes" {
  set_time_limit(2m)
  var slug = Slug()
  for tick in 0..10 * 60 * 30 {
    spots = if tick % 900 < 30 { ring.all_spots[..] } else { ring.all_spots[tick / 150..][..1] }
    _ = slug.tick(spots.map(spot => Touch { spot, strength: 100 }))
    expect_in_range(slug)
  }
}

test "a calm touch fires one cell, and a flinch fires five" {
  var slug = Slug()
  _ = slug.tick([Touch { spot: 30, strength: 15 }, Touch { spot: 90, strength: 16 }])
  expect slug.nerves.firing_spots() == [ring.head, 30, 88, 89, 90, 91, 92]
}

test "touches in one tick are felt in order, each by its own spot's history" {
  var slug = Slug()
  (stroke, poke) = (Touch { spot: 30, strength: 17 }, Touch { spot: 39, strength: 61 })
  reactions = slug.tick([stroke, stroke, Touch { ..stroke, spot: 40 }, stroke, poke, stroke])
  expect reactions.map(it => it.tolerance) == [15, 18, 15, 21, 19, 15]
  expect reactions.map(it => it.flinched) == [true, false, true, false, true, true]
}

test "a flinch clenches the touched side, more for a stronger touch and less with trust" {
  var clenches = List<F64>()
  for (strokes, strength) in [(0, 15), (0, 16), (15, 70), (0, 70), (0, 100)] {
    var slug = Slug()
    feathers = List.filled(strokes, Touch { spot: 40, strength: 1 })
    _ = slug.tick(feathers + [Touch { spot: 40, strength }])
    swim(edit slug, 5)
    expect slug.skirt.curls[80] == 0.0

    // No pulse has come this far yet.
    clenches.push(slug.skirt.curls[48])
  }

  expect clenches[0] == 0.0
  for i in 1..clenches.size { expect clenches[i] > clenches[i - 1] }
}

// Touches it after each pause. A strength of 90 causes a flinch, and 5 doesn't.
fn touch_in_turn(edit slug: Slug, touches: [(Int, Spot, Strength)]) {
  for (pause, spot, strength) in touches {
    swim(edit slug, pause - 1)
    _ = slug.tick([Touch { spot, strength }])
  }
}

test "the beat that comes as the head's patience returns doesn't set a pulse circling again" {
  var slug = Slug()
  swim(edit slug, 90)
  touch_in_turn(edit slug, [(24, 63, 90), (24, 63, 5), (25, 62, 90), (11, 63, 90)])
  touch_in_turn(edit slug, [(11, 64, 5), (11, 62, 90), (11, 65, 5)])
  swim(edit slug, 11)
  expect slug.pacemaker.circling_ticks > cell.rest_ticks
  swim(edit slug, pacemaker.patience_ticks + 900)
  expect slug.nerves.pulses().surplus() == 0
}

expect (shape.length - 3.18).abs() < 1e-12

test "its mouth is the front tip of its body, whichever way it faces" {
  mouth = Slug(heading: 2.0).mouth()
  expect (mouth.x - 0.92 * 2.0.cos()).abs() < 1e-12 and (mouth.y - 0.92 * 2.0.sin()).abs() < 1e-12
}

test "it's startled for five seconds after its latest flinch, and not by a touch that it bears" {
  var slug = Slug()
  touch_in_turn(edit slug, [(1, 0, 15)])
  expect slug.has_appetite()
  touch_in_turn(edit slug, [(24, 0, 90), (48, 0, 16), (149, 0, 5)])
  expect slug.is_startled() and not slug.has_appetite()
  swim(edit slug, 1)
  expect slug.has_appetite()
}

test "it's dizzy once a pulse has circled for longer than a rest, until it's calmed" {
  var slug = just_set_circling()
  swim(edit slug, 9)
  expect slug.has_appetite()
  swim(edit slug, 1)
  expect slug.is_dizzy() and not slug.has_appetite()
  slug.calm()
  swim(edit slug, 1)
  expect slug.has_appetite()
}

// Returns the ticks on which the smell fired its cell.
fn sniff_for(edit slug: Slug, spot: Spot, ticks: Int) -> List<Int> {
  var fired = List<Int>()
  for tick in 0..ticks {
    expect slug.tick([], smell: spot) == []
    if slug.fired_by_smell == spot and slug.nerves.is_firing(spot) { fired.push(tick) }
  }

  fired
}

test "a smell fires its cell every 12 ticks, and draws the animal that way" {
  (spot, x, y) = each((30, 0.0, 1.0), (60, -1.0, 0.0), (90, 0.0, -1.0))
  var slug = Slug()
  expect sniff_for(edit slug, spot, 150) == List.filled_by(13, i => 12 * i)
  expect slug.body.pose.position.x * x + slug.body.pose.position.y * y > 1.0
}

test "a smell fires nothing for five seconds after a flinch, or while pulses circle" {
  var startled = Slug()
  _ = startled.tick([Touch { spot: 0, strength: 16 }], smell: 60)
  expect startled.fired_by_smell is none and startled.nerves.is_ready(60)
  expect sniff_for(edit startled, 60, 149) == [] and sniff_for(edit startled, 60, 24) != []

  var dizzy = just_set_circling()
  swim(edit dizzy, 9)

  // This goes on until the head has lost patience and stopped the pulse.
  var twin = copy dizzy
  loop {
    _ = dizzy.tick([], smell: 60)
    swim(edit twin, 1)
    if not twin.is_dizzy() { break }
    expect dizzy == twin
  }
}

test "wherever smells come from, they leave nothing circling and earn no trust" (
  smells: List<(Spot, u8)>,
) {
  var slug = Slug()
  for (spot, ticks) in smells {
    for _ in 0..ticks % 32 {
      _ = slug.tick([], smell: spot)
      expect slug.nerves.pulses().surplus() == 0 and slug.pacemaker.circling_ticks == 0
    }
  }

  expect slug.skin == Skin() and not slug.is_startled()
}

// A slug with one pulse circling, which has got this many cells farther.
fn dizzy_slug(ticks: Int) -> Slug {
  var slug = just_set_circling()
  swim(edit slug, 10 + ticks)
  expect slug.is_dizzy()
  slug
}

// Calms it, and follows it until its second beat has crossed the ring.
fn expect_fresh_start(take slug: Slug) {
  slug.calm()
  for tick in 1..=100 {
    expect slug.is_calming() == (tick <= 15)
    swim(edit slug, 1)
    beats = [10, 34, 58, 82].filter(beat => beat <= tick)
    fired = ring.all_spots.filter(spot => beats.has(tick - ring.distance(spot, ring.head)))
    expect slug.nerves.firing_spots() == fired and not slug.is_dizzy()
  }
}

test "calming stops every pulse on the next tick, and the head beats on the tenth, then as usual" (
  steps: List<(Touch, u8)>,
) {
  set_time_limit(2m)
  var slug = dizzy_slug(0)
  for (touch, ticks) in steps {
    _ = slug.tick([touch])
    swim(edit slug, ticks % 16)
  }

  expect_fresh_start(slug)
}

test "calming takes over from a head that has lost patience" {
  var slug = dizzy_slug(0)
  while not slug.pacemaker.has_lost_patience { swim(edit slug, 1) }
  expect slug.is_dizzy() and not slug.is_calming()
  expect_fresh_start(slug)

  // A pulse that's set circling straight afterward gets its own three minutes.
  slug.calm()
  touch_in_turn(edit slug, [(21, 1, 5)])
  swim(edit slug, 600)
  expect slug.is_dizzy() and slug.pacemaker.circling_ticks == 600
}

test "after calming, a smell at any cell fires with the head's first beat, and nothing circles" {
  set_time_limit(2m)
  dizzy = dizzy_slug(each(0, 10, 75))
  for spot in ring.all_spots {
    var slug = copy dizzy
    slug.calm()
    expect sniff_for(edit slug, spot, 10) == [9] and slug.nerves.is_firing(ring.head)
    for _ in 0..90 {
      _ = slug.tick([], smell: spot)
      expect slug.nerves.pulses().surplus() == 0
    }
  }
}

test "calming changes nothing that it feels, and a touch still fires a rested cell" (
  steps: List<(List<Touch>, Bool)>,
) {
  var slug = dizzy_slug(0), twin = dizzy_slug(0)
  for (touches, is_calmed) in steps {
    if is_calmed { slug.calm() }
    rested = touches.filter(it => slug.nerves.cells[it.spot] is (:ready | :resting(1)))
    expect slug.tick(touches) == twin.tick(touches)
    expect slug.skin == twin.skin and slug.startled_ticks == twin.startled_ticks
    expect rested.all(touch => slug.nerves.is_firing(touch.spot))
  }
}
