import vectors { vec2 }
import ./picture/camera { Clearing }

const clearing = Clearing { corner: vec2(0.0, 0.0), size: vec2(1280.0, 800.0) }

// A press that's over before the next tick, which is the one that feels it.
pub fn tap(edit tank: Tank, tool: Tool, spot: Spot) {
  tank.hands.press(1, tool, :spot(spot))
  tank.hands.lift(1)
}

pub fn swim(edit tank: Tank, ticks: Int) {
  for _ in 0..ticks { tank.advance(1.0 / 30.0) }
}

test "the animal does the same at any frame rate" {
  var coarse = Tank(), fine = Tank()
  for _ in 0..8 { coarse.advance(1.0 / 4.0) }
  for _ in 0..256 { fine.advance(1.0 / 128.0) }
  expect coarse.ticks == Tank().ticks + 60
  expect coarse.slug == fine.slug
}

test "the view keeps up with the animal" {
  var tank = Tank()
  for _ in 0..1200 { tank.advance(1.0 / 60.0) }
  expect tank.pose().position.length() > 10.0
  expect (tank.pose().position - tank.focus).length() < 0.25
}

test "it can be set twirling at any moment of its beat, and again just after it's calmed" {
  var tank = Tank()
  swim(edit tank, each(0..24))
  for _ in 0..2 {
    tank.twirl()
    tank.advance(6.0)
    expect (tank.circling()?.surplus else 0) > 0
    tank.calm()
    tank.tick()
    expect tank.circling() is none
  }
}

test "calming it as soon as it twirls leaves it calm" {
  var tank = Tank()
  swim(edit tank, each(0..24))
  tank.twirl()
  while tank.circling() is none { tank.tick() }
  tank.calm()
  tank.advance(15.0)
  expect tank.circling() is none
}

// Each tap has its tool, its spot, and how far it slid.
test "any taps just before Calm it are felt as ever, and leave nothing circling" (
  delay: Spot,
  taps: List<(Tool, Spot, u8)>,
) {
  set_time_limit(2m)
  var tank = Tank()
  tank.twirl()
  swim(edit tank, delay)
  for (tool, spot, distance) in taps {
    tank.hands.press(1, tool, :spot(spot))
    tank.hands.move(1, :spot(spot), F64(distance) / 1000.0)
    tank.hands.lift(1)
  }

  // Calm it also calls off the twirl, whose touches would earn trust.
  var uncalmed = Tank { ..tank, wants_twirl: false }
  tank.calm()
  tank.hands.pass_time(0.02)
  uncalmed.hands.pass_time(0.02)
  tank.tick()
  uncalmed.tick()
  expect tank.last_reaction == uncalmed.last_reaction
  if not taps.is_empty() {
    expect tank.slug.skin == uncalmed.slug.skin
    expect tank.slug.is_startled() == uncalmed.slug.is_startled()
    tank.tick()
  }

  expect tank.slug.nerves.firing_spots() == []
  for _ in 0..30 {
    tank.tick()
    expect tank.slug.nerves.pulses().surplus() == 0
  }
}

test "neither a tap on open water nor a finger that's still pressed puts off calming" {
  var tank = Tank()
  tank.hands.press(1, :poke, :canvas(vec2(0.0, 0.0), clearing))
  tank.hands.lift(1)
  tank.hands.press(2, :feather, :spot(25))
  tank.calm()
  tank.tick()
  expect tank.slug.nerves.firing_spots() == [25]
}

test "a twirl isn't forgotten because of a pulse that's about to die" {
  var tank = Tank()
  swim(edit tank, 16)
  tap(edit tank, :fingertip, 75)
  swim(edit tank, 9)
  tap(edit tank, :fingertip, 56)
  swim(edit tank, 4)
  expect tank.circling() is none
  tank.twirl()
  tank.advance(6.0)
  expect tank.circling() is not none
}

test "after any taps, a twirl that's on offer leaves a pulse circling" (
  near: Spot,
  taps: List<(Tool, u8, u8)>,
) {
  set_time_limit(2m)
  var tank = Tank()
  for (tool, offset, ticks) in taps {
    // Taps that are close together make pulses that soon die, which the count can't tell apart.
    tap(edit tank, tool, (near + offset % 24) % 120)
    swim(edit tank, 1 + ticks % 12)
    if tank.circling() is not none { continue }
    var twirled = copy tank
    twirled.twirl()
    twirled.advance(4.0)
    expect twirled.circling() is not none
  }
}

test "on every tick of a twirl, the last touch is the visitor's own" (tool: Tool, spot: Spot) {
  var tank = Tank()
  tank.twirl()

  // The twirl's touches come on one of these ticks, so one of the taps shares a tick with them.
  while tank.circling() is none {
    var tapped = copy tank
    tap(edit tapped, tool, spot)
    swim(edit tapped, 1)
    expect tapped.last_reaction?.touch == Touch { spot, strength: tool.lightest }
    tank.tick()
    expect tank.last_reaction is none
  }
}

// A frame lasts this many 1,024ths of a second, so that frames add up exactly.
type Step = frame(u8) | tap(Tool, Spot) | calm

test "whatever the frames, its animal is one that got the same taps on the same ticks" (
  steps: List<Step>,
) {
  var tank = Tank(), twin = Slug(heading: -0.45), waiting = List<Touch>()
  var time = 0, latest: Reaction? = none

  // While Calm it waits for its tick, these are the taps that came before it.
  var earlier: List<Touch>? = none
  for _ in 0..90 { _ = twin.tick([]) }
  for step in steps {
    match step {
      :frame(length) => {
        tank.advance(F64(length) / 1024.0)
        for _ in time * 30 / 1024..(time + length) * 30 / 1024 {
          if earlier is some(taps) and not taps.is_empty() {
            latest = twin.tick(taps).last()
            earlier = List<Touch>()
            continue
          }

          if earlier.take() is not none { twin.calm() }
          for reaction in twin.tick(waiting) { latest = reaction }
          waiting.clear()
        }

        time += length
      }
      :tap(tool, spot) => {
        tap(edit tank, tool, spot)
        waiting.push(Touch { spot, strength: tool.lightest })
      }
      :calm => {
        tank.calm()
        earlier = (earlier else []) + waiting
        waiting.clear()
      }
    }

    expect tank.slug == twin and tank.last_reaction == latest
  }
}

type Briskness = Int where 0 <= it < 45

test "whatever the frames, each touch of a steady stroke is as strong as its speed says" (
  briskness: Briskness,
  frames: List<(u8, Bool)>,
) {
  // Each unit a second adds 3.75 to a fingertip's 30.
  speed = (F64(briskness) + 0.5) / 3.75
  water: Aim = :canvas(vec2(0.0, 0.0), clearing)
  var tank = Tank()
  tank.hands.press(1, :fingertip, water)
  for (length, is_on_animal) in frames {
    seconds = F64(length) / 1024.0
    tank.hands.move(1, if is_on_animal { :spot(30) } else { water }, speed * seconds)
    tank.hands.pass_time(seconds)
    tank.advance(seconds)
    if tank.last_reaction is some(reaction) { expect reaction.touch.strength == 30 + briskness }
  }
}

test "between ticks, the picture is partway from the last tick's animal to this one's" {
  var tank = Tank()
  tank.hands.press(1, :poke, :spot(30))
  swim(edit tank, 5)
  before = copy tank.slug
  tank.advance(1.25 / 30.0)
  (from, to) = (before.body.pose, tank.slug.body.pose)
  drawn = Figure(tank, clearing)
  expect (drawn.pose.position - (from.position * 0.75 + to.position * 0.25)).length() < 1e-12

  turned = from.attitude.inverse().times(drawn.pose.attitude).to_rotation_vector()
  expect (turned - tank.slug.body.spin * 0.25).length() < 1e-4 < turned.length() / 100.0
  for spot, curl in drawn.curls {
    expect (curl - (before.skirt.curls[spot] * 0.75 + tank.slug.skirt.curls[spot] * 0.25)).abs()
      < 1e-12
  }
}
