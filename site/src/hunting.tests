// A tank with food in it.
import vectors { vec2, vec3 }
import ./animal/ring { Spot }
import ./animal/shape { Vector }
import ./animal/skin { Skin }
import ./hands { Tool }
import ./tank { Tank, swim, tap }

const length = 3.18

// The bearing is in degrees, clockwise from the way that it's facing.
fn drop_at(edit tank: Tank, lengths: F64, bearing: Int) {
  ahead = (tank.slug.mouth() - tank.slug.body.pose.position).xy()
  angle = ahead.y.atan2(ahead.x) + F64(bearing).to_radians()
  place = tank.slug.mouth().xy() + vec2(angle.cos(), angle.sin()) * (lengths * length)
  expect tank.drop(vec3(place.x, place.y, 0.0))
}

// Whether it eats a morsel within this many seconds. All the while, nothing may circle.
fn eats_within(edit tank: Tank, seconds: Int) -> Bool {
  eaten = tank.food.eaten
  for _ in 0..seconds * 30 {
    swim(edit tank, 1)
    expect tank.circling() is none
    if tank.food.eaten > eaten { return true }
  }

  false
}

test "it eats a morsel at any bearing within 40 seconds, and no spot can bear more" {
  set_time_limit(2m)
  var tank = Tank()
  drop_at(edit tank, each(0.5, 1.0, 1.99), each(0..12) * 30)
  expect eats_within(edit tank, 40)
  expect tank.slug.skin == Skin() and tank.last_reaction is none and not tank.slug.is_startled()
}

test "whenever and wherever morsels are dropped in turn, it eats each within 40 seconds" (
  first: (u8, u8, u8),
  second: (u8, u8, u8),
) {
  set_time_limit(2m)
  var tank = Tank()
  for (pause, distance, bearing) in [first, second] {
    swim(edit tank, pause)
    drop_at(edit tank, 2.0 - F64(distance) / 128.0, Int(bearing) * 360 / 256)
    expect eats_within(edit tank, 40)
  }
}

test "it eats five morsels that lie all round it, before any dissolves" {
  var tank = Tank()
  for bearing in 0..5 { drop_at(edit tank, 1.0, 72 * bearing) }
  swim(edit tank, 3600)
  expect (tank.food.eaten, tank.food.dissolved) == (5, 0)
}

test "with food that's too far off it swims as it would with none, and the food dissolves" {
  var tank = Tank(), unfed = Tank()
  drop_at(edit tank, 3.01, 180)
  dropped = tank.food.morsels
  for _ in 1..3600 {
    swim(edit tank, 1)
    swim(edit unfed, 1)
    expect tank.slug == unfed.slug and tank.food.morsels == dropped
  }

  swim(edit tank, 1)
  expect tank.food.morsels == [] and (tank.food.eaten, tank.food.dissolved) == (0, 1)
}

test "a morsel for a spot is half a length beyond the hem, at its depth, however it's rolled" {
  var tank = Tank()
  spot = each(0, 30, 60, 100)
  pose = tank.pose()
  rib = shape.ribs[spot]
  level = tank.place_for_food(:spot(spot)) else panic("there's no place")
  expect (level - pose.locate(rib.root + rib.outward * (rib.length + length / 2.0))).length() < 0.2

  tap(edit tank, :poke, 15)
  swim(edit tank, 1)
  for _ in 0..60 {
    swim(edit tank, 1)
    place = tank.place_for_food(:spot(spot)) else panic("there's no place")
    gap = (place - tank.pose().locate(rib.tip(0.0))).xy().length()
    expect place.z == 0.0 and (gap - length / 2.0).abs() < 1e-9
  }
}

test "it eats a morsel at its mouth five seconds after a flinch, and no sooner" {
  var tank = Tank()
  tap(edit tank, :fingertip, 0)
  swim(edit tank, 149)
  drop_at(edit tank, 0.0, 0)
  swim(edit tank, 1)
  expect tank.food.eaten == 0
  swim(edit tank, 1)
  expect tank.food.eaten == 1
}

test "a touch that it bears doesn't spoil its appetite" {
  var tank = Tank()
  drop_at(edit tank, 1.0, 0)
  swim(edit tank, 30)
  tap(edit tank, :feather, 60)
  swim(edit tank, 1)
  expect tank.last_reaction?.flinched == false and tank.food.interest(tank.slug) == :smelling
  expect eats_within(edit tank, 40)
}

test "at any moment of a hunt it can be twirled, and food doesn't calm it, but Calm it does" (
  bearing: u8,
  pause: u8,
) {
  set_time_limit(2m)
  var tank = Tank()
  drop_at(edit tank, 1.9, Int(bearing) * 360 / 256)
  swim(edit tank, pause % 128)
  tank.twirl()
  swim(edit tank, 120)
  expect tank.circling()?.surplus == 1

  drop_at(edit tank, 0.0, 0)
  swim(edit tank, 90)
  expect tank.circling()?.surplus == 1 and tank.food.eaten == 0
  tank.calm()
  expect eats_within(edit tank, 40)
}

test "Supper is found by its first meal, and not by smelling" {
  var tank = Tank()
  drop_at(edit tank, 0.5, 0)
  while tank.food.eaten == 0 {
    expect tank.journal.notes == []
    swim(edit tank, 1)
  }

  expect tank.journal.notes == [:supper]
}

test "Off its food takes a flinch, while it smells a morsel" {
  (lengths, tool, is_twirled, is_found) = each(
    (2.0, Tool.poke, false, true),
    (2.0, Tool.feather, false, false),
    (3.5, Tool.poke, false, false),
    (2.0, Tool.poke, true, false),
  )
  var tank = Tank()
  if is_twirled { tank.twirl() }
  swim(edit tank, 60)
  drop_at(edit tank, lengths, 90)
  tap(edit tank, tool, 30)
  swim(edit tank, 1)
  expect tank.journal.notes.has(:off_its_food) == is_found
}

test "a second flinch doesn't put it off food that it's too startled to smell" {
  var tank = Tank()
  tap(edit tank, :poke, 0)
  swim(edit tank, 1)
  drop_at(edit tank, 1.0, 0)
  tap(edit tank, :poke, 0)
  swim(edit tank, 1)
  expect tank.journal.notes == [:flinch]
}

type Step = drop(u8, u8) | tap(Tool, Spot) | twirl | calm | swim(u8)

// These can't last long enough for a morsel to dissolve.
type Steps = List<Step> where it.size <= 14

test "whatever is done, a morsel stays put until it's eaten by a calm animal's mouth" (
  steps: Steps,
) {
  set_time_limit(2m)
  var tank = Tank(), water = List<Vector>(), eaten = 0, since_flinch = 150
  for step in steps {
    var ticks = 1
    match step {
      :drop(x, y) => {
        near = tank.slug.mouth().xy()
        place = vec3(near.x + F64(x % 8) / 4.0 - 0.5, near.y + F64(y % 8) / 4.0 - 0.5, 0.0)
        expect tank.drop(place) == (water.size < 5)
        if water.size < 5 { water.push(place) }
      }
      :tap(tool, spot) => tap(edit tank, tool, spot)
      :twirl => tank.twirl()
      :calm => tank.calm()
      :swim(more) => ticks += more
    }

    for _ in 0..ticks {
      swim(edit tank, 1)
      has_flinched = step is :tap(_, _) and tank.last_reaction?.flinched == true
      since_flinch = if has_flinched { 0 } else { since_flinch + 1 }
      if since_flinch >= 150 and tank.circling() is none {
        before = water.size
        water.retain(place => (place - tank.slug.mouth()).length() > length / 8.0)
        eaten += before - water.size
      }

      expect tank.food.morsels.map(it => it.position) == water and tank.food.eaten == eaten
    }
  }
}
