// Where a press or a stroke touches the animal, and how strongly.
import test_tabs { css, wait }
import vectors { vec2 }
import ./helpers {
  click_at, dial, dial_color, dial_point, gold, is_being_touched, open_page, press_left_side,
  reaction, sea, trusting_left, untouched,
}

with test_tabs

test "hovering, a right click and a click in open water don't touch it" {
  set_time_limit(2m)
  tab = open_page()
  tab.point_at(sea, 704.0, 470.0)
  wait(200ms)
  tab.right_click(sea)
  click_at(tab, sea, 150.0, 400.0)
  expect reaction(tab) == untouched
}

test "each tool has its own strength, and the page says where it landed" {
  set_time_limit(2m)
  tab = open_page()
  tab.click("Feather")
  click_at(tab, sea, 374.0, 470.0)
  expect reaction(tab)
    == ["Last touch: tail", "Too light to startle it.", "Strength 5, where it could bear 15"]
  tab.click("Fingertip")
  click_at(tab, sea, 694.0, 470.0)
  expect reaction(tab) == [
    "Last touch: right side",
    "That tickles! It flinched.",
    "Strength 30, where it could bear 15",
  ]
  tab.click("Poke")
  click_at(tab, sea, 874.0, 220.0)
  expect reaction(tab)
    == ["Last touch: head", "Too rough! It flinched.", "Strength 90, where it could bear 15"]
  expect tab.attribute(css(".tolerance"), "style") == "width: 15%;"
  expect tab.attribute(css(".strength.flinched"), "style") == "left: 90%;"
}

test "scrubbing quickly with a fingertip is rough" {
  set_time_limit(2m)
  tab = open_page()
  tab.point_at(sea, 424.0, 450.0)
  tab.pointer_down()
  wait(200ms)
  for x in [774.0, 424.0, 774.0] { tab.point_at(sea, x, 450.0) }
  wait(200ms)
  expect reaction(tab)[1..] == ["Too rough! It flinched.", "Strength 75, where it could bear 15"]
}

test "a gentle stroke from open water is still gentle when frames are slow" {
  set_time_limit(2m)

  // The longer frame is more than the animal lives through at once, and has room for two touches.
  (rate, tolerance) = each((5, 15), (2, 18))
  tab = open_page(frame_rate: rate)
  wait(1s - 1s / rate)
  stride = 600.0 / F64(rate)
  tab.point_at(sea, 374.0 - stride, 470.0)
  tab.pointer_down()
  tab.point_at(sea, 374.0, 470.0)
  wait(1s / rate)

  // That's 600 pixels a second, or 2.9 units, and each unit adds 3.75 to a fingertip's 30.
  expect reaction(tab)[1..]
    == ["That tickles! It flinched.", "Strength 40, where it could bear {tolerance}"]
}

test "slow motion doesn't make a stroke rougher" {
  set_time_limit(2m)
  tab = open_page()
  tab.press("s")
  tab.point_at(sea, 624.0, 450.0)
  tab.pointer_down()
  for step in 0..11 {
    tab.point_at(sea, if step % 2 == 0 { 696.0 } else { 624.0 }, 450.0)
    wait(200ms)
  }

  // That's 360 pixels a second, or 1.75 units, and each unit adds 3.75 to a fingertip's 30.
  expect reaction(tab)[2].starts_with("Strength 36,")
}

test "a spot that's stroked turns gold and stops flinching, and the rest stays ticklish" {
  set_time_limit(2m)
  tab = open_page()
  expect tab.color_at(sea, 674.0, 440.0).g < 70
  tab.point_at(sea, 674.0, 440.0)
  tab.pointer_down()
  wait(4s)
  tab.pointer_up()
  expect reaction(tab)[1..] == ["It's used to that here.", "Strength 30, where it could bear 60"]
  expect tab.color_at(sea, 674.0, 440.0).g > 70
  click_at(tab, sea, 554.0, 210.0)
  expect reaction(tab)[1..] == ["That tickles! It flinched.", "Strength 30, where it could bear 15"]
}

test "the diagram can be stroked, and shows trust only there" {
  set_time_limit(2m)
  tab = open_page()
  (x, y) = dial_point(tab, 75)
  tab.point_at(dial, x, y)
  tab.pointer_down()
  wait(2s)
  tab.pointer_up()

  // Nine touches came before the last, and each earned three points.
  expect reaction(tab)
    == ["Last touch: left hip", "It's used to that here.", "Strength 30, where it could bear 42"]
  expect dial_color(tab, 75, share: 0.9) == gold
  expect dial_color(tab, 75, share: 0.98).a == 0 and dial_color(tab, 45, share: 0.9).a == 0
}

test "a stroke that's swept far off the diagram stops touching" {
  set_time_limit(2m)
  tab = open_page()
  press_left_side(tab)
  wait(4s)
  expect reaction(tab) == trusting_left
  tab.point_at(sea, 100.0, 150.0)
  wait(2s)
  expect reaction(tab) == trusting_left and dial_color(tab, 90, share: 0.9) == gold
}

test "on every side and corner, a stroke touches only within 24 pixels of the diagram" {
  set_time_limit(2m)
  tab = open_page()
  if each(false, true) { tab.resize(600, 900) }
  tab.click("Feather")
  press_left_side(tab)
  half = tab.bounding_box(dial).width / 2.0
  for (x, y) in [(-1, 0), (-1, -1), (0, -1), (1, -1), (1, 0), (1, 1), (0, 1), (-1, 1)] {
    way = vec2(F64(x), F64(y))
    for gap in [25.0, 23.0] {
      at = vec2(half, half) + way * half + way.normalize_or_zero() * gap
      tab.point_at(dial, at.x, at.y)
      wait(200ms)
      expect is_being_touched(tab) == (gap <= 24.0)
    }
  }
}

test "a stroke that slides slowly off the diagram stops, and begins again as it comes back" {
  set_time_limit(2m)
  tab = open_page()
  press_left_side(tab)
  (_, y) = dial_point(tab, 90)
  for step in 0..20 {
    tab.point_at(dial, max(20.0 - 4.0 * F64(step), -20.0), y)
    wait(200ms)
  }

  expect reaction(tab) == trusting_left

  // Trust is full, so a touch out here would only show by its speed.
  for x in [-30.0, -60.0, -30.0] {
    tab.point_at(dial, x, y)
    wait(200ms)
    expect reaction(tab) == trusting_left
  }

  for x in [-20.0, -10.0] {
    tab.point_at(dial, x, y)
    wait(200ms)
    expect reaction(tab)[1] == "It's used to that here."
  }

  // That's 50 pixels a second, or 0.7 units, and each unit adds 3.75 to a fingertip's 30.
  expect reaction(tab)[2] == "Strength 32, where it could bear 60"
}

test "wherever a stroke strays from the diagram, and however briefly, it comes back as gentle" {
  set_time_limit(2m)
  tab = open_page()
  press_left_side(tab)
  wait(200ms)
  (x, y) = dial_point(tab, 90)
  for stay in [0ms, 200ms, 600ms] {
    // These are open water, the animal and a control.
    for (away_x, away_y) in [(100.0, 150.0), (640.0, 400.0), (560.0, 760.0)] {
      before = reaction(tab)
      tab.point_at(sea, away_x, away_y)
      wait(stay)
      expect reaction(tab) == before
      tab.point_at(dial, x, y)
      expect is_being_touched(tab) and reaction(tab)[0] == "Last touch: left side"
      expect reaction(tab)[2].starts_with("Strength 30,")
    }
  }
}

test "a stroke that began in the sea doesn't touch through the diagram" {
  set_time_limit(2m)
  tab = open_page()
  tab.point_at(sea, 100.0, 400.0)
  tab.pointer_down()
  (x, y) = dial_point(tab, 90)
  tab.point_at(dial, x, y)
  wait(400ms)
  expect reaction(tab) == untouched
}

test "a poke wipes out the trust that gentle taps have earned" {
  set_time_limit(2m)
  tab = open_page()
  for _ in 0..16 { tab.press("t") }
  wait(200ms)
  expect reaction(tab)[1..] == ["It's used to that here.", "Strength 30, where it could bear 60"]
  for key in ["3", "t"] { tab.press(key) }
  wait(200ms)
  expect reaction(tab)[1..] == ["Too rough! It flinched.", "Strength 90, where it could bear 60"]
  for key in ["2", "t"] { tab.press(key) }
  wait(200ms)
  expect reaction(tab)[1..] == ["That tickles! It flinched.", "Strength 30, where it could bear 15"]
}
