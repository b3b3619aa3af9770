// Feeding it, as a visitor does.
import test_tabs { BrowserTab, TestColor, becomes_true, css, wait }
import ./animal/shape { Vector }
import ./helpers {
  appetite, clearing_of, click_at, dial, dial_color, dial_point, nerves, open_page, open_paused,
  press_at, reaction, sea, tally, untouched,
}
import ./twin { Twin }

with test_tabs

const lime = TestColor { r: 182, g: 255, b: 77, a: 255 }

fn is_green(color: TestColor) -> Bool { color.g > 200 and color.g > color.r and color.b < 170 }

// Pauses again before the next frame, so that what was dropped is drawn just where it fell.
fn hold_still(tab: BrowserTab) {
  expect tab.attribute("Pause", "aria-pressed") == "false"
  tab.press("p")
  wait(250ms)
}

test "a press in the sea drops a morsel under the pointer, even over the animal, and ends a pause" {
  set_time_limit(2m)
  (width, height, x, y) =
    each((1280, 800, 150.0, 600.0), (1280, 800, 694.0, 470.0), (320, 550, 130.0, 230.0))
  tab = open_paused(width: width, height: height)
  expect not is_green(tab.color_at(sea, x, y)) and appetite(tab) == ""
  before = clearing_of(tab)
  tab.click("Food")
  press_at(tab, sea, x, y)
  hold_still(tab)
  expect is_green(tab.color_at(sea, x, y)) and clearing_of(tab) == before
  expect appetite(tab) == "It smells food." and tab.is_visible("Nothing has touched it yet.")
}

test "a press on the diagram drops one half a length beyond that spot of the hem" {
  set_time_limit(2m)
  tab = open_paused()
  tab.click("Food")
  (x, y) = dial_point(tab, 60)
  press_at(tab, dial, x, y)
  hold_still(tab)

  // The flat hem is 1.66 behind the animal's middle, and a length is 3.18.
  twin = Twin { tab }
  behind = twin.tank.pose().locate(Vector { x: -1.66 - 1.59, y: 0.0, z: 0.0 })
  expect is_green(twin.color_over(Vector { ..behind, z: 0.0 }))
  expect tally(tab) == "Eaten: 0. Dissolved: 0. In the water: 1." and reaction(tab) == untouched
}

test "it finds a morsel that's behind it, with no touch and nothing circling, and that's Supper" {
  set_time_limit(4m)
  tab = open_page()
  tab.click("Food")
  click_at(tab, sea, 150.0, 600.0)
  for _ in 1..200 {
    if appetite(tab) == "" { break }
    expect appetite(tab) == "It smells food." and reaction(tab) == untouched
    expect nerves(tab) == ["Every pulse meets another.", "They cancel in pairs."]
    wait(200ms)
  }

  lesson = "A smell starts pulses on the food's side, and their ripples draw it there."
  expect tab.has_text(css(".toast"), "Supper. {lesson}") and tab.is_visible("Notes 1/9")
  expect tally(tab) == "Eaten: 1. Dissolved: 0. In the water: 0." and reaction(tab) == untouched
}

test "it's too startled to eat for five seconds, and a flinch while it smells puts it off its food" {
  set_time_limit(2m)
  tab = open_page()
  wait(800ms)
  tab.press("t")
  wait(500ms)
  tab.press("4")
  press_at(tab, sea, 150.0, 600.0)
  wait(3.5s)
  expect appetite(tab) == "Too startled to eat."
  wait(2s)
  expect appetite(tab) == "It smells food." and tab.is_visible("Notes 1/9")
  for key in ["3", "t"] { tab.press(key) }
  wait(200ms)
  expect appetite(tab) == "Too startled to eat."
  lesson = "For five seconds after a flinch, it neither smells nor eats."
  expect tab.has_text(css(".toast"), "Off its food. {lesson}")
}

test "a smell's pulses start in green, on the hem and the diagram, which points to the morsel" {
  set_time_limit(2m)
  tab = open_paused()
  var twin = Twin { tab }
  _ = twin.drop_food(760.0, 680.0)
  twin.wait(1s)
  hold_still(tab)
  whiff = twin.tank.wake.flashes.last_where(it => it.cause == :smell) else panic("no smell")
  at = twin.figure().edge(F64(whiff.spot))
  expect tab.color_at(sea, at.x, at.y) == lime and dial_color(tab, whiff.spot) == lime

  // The morsel is to its right and behind its mouth. The head's own beats aren't green.
  expect dial_color(tab, 42, share: 0.3) == lime
  expect not [0, 25, 60, 90].any(spot => dial_color(tab, spot, share: 0.3) == lime)
  expect not [0, 60, 90].any(spot => dial_color(tab, spot) == lime)

  // Once it's startled, there's no morsel that it smells.
  for key in ["3", "t"] { tab.press(key) }
  wait(750ms)
  expect not List.filled_by(24, step => dial_color(tab, 5 * step, share: 0.3)).has(lime)
}

test "a meal sends a glow down its back, which then fades" {
  set_time_limit(2m)
  var twin = Twin { tab: open_paused(width: 640, height: 480) }
  mouth = twin.figure().project(shape.mouth)
  _ = twin.drop_food(mouth.x, mouth.y)
  for (time, is_glowing) in [(1s, true), (2s, false)] {
    twin.wait(time)
    back = twin.tank.pose().locate(Vector { x: 0.25, y: 0.0, z: 0.2 })
    expect (twin.color_over(back).g > 150) == is_glowing
  }
}

test "a drag drops one morsel and doesn't touch it, and a sixth morsel is refused" {
  set_time_limit(2m)
  tab = open_page()
  tab.click("Food")
  tab.point_at(sea, 150.0, 600.0)
  tab.pointer_down()
  for (x, y) in [(400.0, 500.0), (650.0, 450.0), (900.0, 600.0)] {
    tab.point_at(sea, x, y)
    wait(200ms)
  }

  tab.pointer_up()
  expect tally(tab) == "Eaten: 0. Dissolved: 0. In the water: 1." and reaction(tab) == untouched
  for _ in 0..5 {
    expect not tab.has_text(css("body"), "That's plenty for now.")
    click_at(tab, sea, 150.0, 600.0)
  }

  expect tab.has_text(css(".toast"), "That's plenty for now.")
  expect tally(tab) == "Eaten: 0. Dissolved: 0. In the water: 5." and reaction(tab) == untouched
}

test "each finger drops its own morsel, while one that began with a fingertip goes on stroking" {
  set_time_limit(2m)
  tab = open_page()
  tab.finger_down(dial, 22.0, 105.0)
  tab.press("4")
  tab.finger_down(sea, 150.0, 600.0, finger: 2)
  tab.finger_down(dial, 190.0, 105.0, finger: 3)
  wait(2s)
  expect reaction(tab)[..2] == ["Last touch: left side", "It's used to that here."]
  tab.cancel_touch()
  expect tally(tab) == "Eaten: 0. Dissolved: 0. In the water: 2."
}

test "it's too dizzy to eat a morsel at its mouth, until it's calmed" {
  set_time_limit(4m)
  tab = open_paused()
  var twin = Twin { tab }
  twin.twirl()
  twin.wait(4s)
  mouth = twin.figure().project(shape.mouth)
  _ = twin.drop_food(mouth.x, mouth.y)
  expect appetite(tab) == "Too dizzy to eat."
  wait(20s)
  expect nerves(tab)[0].ends_with(" circling.")
  expect tally(tab) == "Eaten: 0. Dissolved: 0. In the water: 1."
  tab.click("Calm it")
  expect becomes_true(15s, () => tab.is_visible("Twirl it"))
  expect becomes_true(40s, () => appetite(tab) == "")
  expect tally(tab) == "Eaten: 1. Dissolved: 0. In the water: 0."
}

test "food that's too far off dissolves after two of its minutes, and a pause doesn't count" {
  set_time_limit(5m)
  tab = open_paused(width: 2000, height: 300)
  var unfed = Twin { tab }
  tab.click("Food")
  press_at(tab, sea, 20.0, 200.0)
  expect appetite(tab) == "The food is too far off."
  unfed.wait(10s)
  tab.click("Pause")
  wait(10s)
  tab.click("Pause")
  unfed.wait(109s)
  expect tally(tab) == "Eaten: 0. Dissolved: 0. In the water: 1."
  expect appetite(tab) == "The food is too far off."

  // Its pulses are just where those of an animal with no food are.
  for spot in unfed.tank.slug.nerves.firing_spots() {
    at = unfed.figure().edge(F64(spot))
    expect tab.color_at(sea, at.x, at.y).g > 240
  }

  wait(2s)
  expect tally(tab) == "Eaten: 0. Dissolved: 1. In the water: 0." and appetite(tab) == ""
}

test "a morsel fades before it dissolves" {
  set_time_limit(5m)
  tab = open_paused(width: 320, height: 550)
  var twin = Twin { tab }
  twin.twirl()
  twin.wait(4s)

  // A twirling animal stays near where it is, so this stays in view.
  place = twin.drop_food(160.0, 200.0)
  for (time, is_bright) in [(95s, true), (23s, false)] {
    twin.wait(time)
    expect is_green(twin.color_over(place)) == is_bright
  }

  expect appetite(tab) == "Too dizzy to eat."
}

test "holding T drops one morsel, half a length in front of the hem, and it's eaten" {
  set_time_limit(4m)
  tab = open_page()
  for key in ["p", "4"] { tab.press(key) }
  tab.key_down("t")
  expect tab.attribute("Pause", "aria-pressed") == "false"
  for _ in 0..5 {
    wait(200ms)
    tab.key_repeat("t")
  }

  tab.key_up("t")
  expect tally(tab) == "Eaten: 0. Dissolved: 0. In the water: 1."
  expect becomes_true(39s, () => appetite(tab) == "")
  expect tally(tab) == "Eaten: 1. Dissolved: 0. In the water: 0." and reaction(tab) == untouched
}

test "T drops its morsel in front of the hem, until the arrows aim elsewhere" {
  set_time_limit(2m)
  tab = open_paused()
  (presses, x) = each((0, 1.52 + 1.59), (12, -1.66 - 1.59))
  for _ in 0..presses { tab.press("right") }
  for key in ["4", "t"] { tab.press(key) }
  hold_still(tab)
  twin = Twin { tab }
  beyond = twin.tank.pose().locate(Vector { x, y: 0.0, z: 0.0 })
  expect is_green(twin.color_over(Vector { ..beyond, z: 0.0 }))
}
