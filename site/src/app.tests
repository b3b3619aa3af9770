import test_tabs { BrowserTab, TestColor, becomes_true, css, wait }
import vectors { vec2 }
import ./helpers {
  clearing_of, click_at, dial, dial_color, dial_point, nerves, open_page, open_paused, reaction,
  sea, untouched, white,
}
import ./picture/figure { Figure }
import ./tank { Tank }

with test_tabs

const gold = TestColor { r: 255, g: 201, b: 77, a: 255 }

// What the twirling button says, and which of the others are on.
fn controls(tab: BrowserTab) -> (List<Text>, List<Text?>) {
  labels = ["Feather", "Fingertip", "Poke", "Food", "Slow motion", "Pause"]
  (tab.texts(css(".twirl")), labels.map(label => tab.attribute(label, "aria-pressed")))
}

test "a scarlet animal swims in the middle of blue water" {
  set_time_limit(2m)
  tab = open_page(frame_rate: 10)
  animal = tab.color_at(sea, 664.0, 410.0)
  water = tab.color_at(sea, 100.0, 400.0)
  expect animal.r > 120 and animal.r > 2 * animal.g and animal.r > 2 * animal.b
  expect water.b > water.r
}

test "the sea floor slides by as it swims" {
  set_time_limit(2m)
  tab = open_page()
  before = List.filled_by(8, i => tab.color_at(sea, 200.0, 100.0 + 80.0 * F64(i)))
  wait(1s)
  after = List.filled_by(8, i => tab.color_at(sea, 200.0, 100.0 + 80.0 * F64(i)))
  expect after != before and after.all(color => color.a == 255)
}

test "hovering, a right click and a click in open water don't touch it" {
  set_time_limit(2m)
  tab = open_page()
  tab.point_at(sea, 704.0, 470.0)
  wait(200ms)
  tab.right_click(sea)
  click_at(tab, sea, 150.0, 400.0)
  expect reaction(tab) == untouched
}

test "each tool has its own strength, and the page says where it landed" {
  set_time_limit(2m)
  tab = open_page()
  tab.click("Feather")
  click_at(tab, sea, 374.0, 470.0)
  expect reaction(tab)
    == ["Last touch: tail", "Too light to startle it.", "Strength 5, where it could bear 15"]
  tab.click("Fingertip")
  click_at(tab, sea, 694.0, 470.0)
  expect reaction(tab) == [
    "Last touch: right side",
    "That tickles! It flinched.",
    "Strength 30, where it could bear 15",
  ]
  tab.click("Poke")
  click_at(tab, sea, 874.0, 220.0)
  expect reaction(tab)
    == ["Last touch: head", "Too rough! It flinched.", "Strength 90, where it could bear 15"]
  expect tab.attribute(css(".tolerance"), "style") == "width: 15%;"
  expect tab.attribute(css(".strength.flinched"), "style") == "left: 90%;"
}

test "scrubbing quickly with a fingertip is rough" {
  set_time_limit(2m)
  tab = open_page()
  tab.point_at(sea, 424.0, 450.0)
  tab.pointer_down()
  wait(200ms)
  for x in [774.0, 424.0, 774.0] { tab.point_at(sea, x, 450.0) }
  wait(200ms)
  expect reaction(tab)[1..] == ["Too rough! It flinched.", "Strength 75, where it could bear 15"]
}

test "a gentle stroke from open water is still gentle when frames are slow" {
  set_time_limit(2m)

  // The longer frame is more than the animal lives through at once, and has room for two touches.
  (rate, tolerance) = each((5, 15), (2, 18))
  tab = open_page(frame_rate: rate)
  wait(1s - 1s / rate)
  stride = 600.0 / F64(rate)
  tab.point_at(sea, 374.0 - stride, 470.0)
  tab.pointer_down()
  tab.point_at(sea, 374.0, 470.0)
  wait(1s / rate)

  // That's 600 pixels a second, or 2.9 units, and each unit adds 3.75 to a fingertip's 30.
  expect reaction(tab)[1..]
    == ["That tickles! It flinched.", "Strength 40, where it could bear {tolerance}"]
}

test "a touch that's interrupted stops stroking" {
  set_time_limit(2m)
  tab = open_page()
  tab.finger_down(sea, 694.0, 470.0)
  tab.finger_down(sea, 374.0, 470.0, finger: 2)
  wait(400ms)
  tab.cancel_touch()
  before = reaction(tab)
  wait(1s)
  expect before != untouched and reaction(tab) == before
}

test "a spot that's stroked turns gold and stops flinching, and the rest stays ticklish" {
  set_time_limit(2m)
  tab = open_page()
  expect tab.color_at(sea, 674.0, 440.0).g < 70
  tab.point_at(sea, 674.0, 440.0)
  tab.pointer_down()
  wait(4s)
  tab.pointer_up()
  expect reaction(tab)[1..] == ["It's used to that here.", "Strength 30, where it could bear 60"]
  expect tab.color_at(sea, 674.0, 440.0).g > 70
  click_at(tab, sea, 554.0, 210.0)
  expect reaction(tab)[1..] == ["That tickles! It flinched.", "Strength 30, where it could bear 15"]
}

test "the diagram can be stroked, and shows trust only there" {
  set_time_limit(2m)
  tab = open_page()
  (x, y) = dial_point(tab, 75)
  tab.point_at(dial, x, y)
  tab.pointer_down()
  wait(2s)
  tab.pointer_up()

  // Nine touches came before the last, and each earned three points.
  expect reaction(tab)
    == ["Last touch: left hip", "It's used to that here.", "Strength 30, where it could bear 42"]
  expect dial_color(tab, 75, share: 0.9) == gold
  expect dial_color(tab, 75, share: 0.98).a == 0 and dial_color(tab, 45, share: 0.9).a == 0
}

const trusting_left: List<Text> = [
  "Last touch: left side",
  "It's used to that here.",
  "Strength 30, where it could bear 60",
]

fn press_left_side(tab: BrowserTab) {
  (x, y) = dial_point(tab, 90)
  tab.point_at(dial, x, y)
  tab.pointer_down()
}

test "a stroke that's swept far off the diagram stops touching" {
  set_time_limit(2m)
  tab = open_page()
  press_left_side(tab)
  wait(4s)
  expect reaction(tab) == trusting_left
  tab.point_at(sea, 100.0, 150.0)
  wait(2s)
  expect reaction(tab) == trusting_left and dial_color(tab, 90, share: 0.9) == gold
}

// Until a spot's trust is full, each gentle touch changes the figures.
fn is_being_touched(tab: BrowserTab) -> Bool {
  before = reaction(tab)
  wait(200ms)
  reaction(tab) != before
}

test "on every side and corner, a stroke touches only within 24 pixels of the diagram" {
  set_time_limit(2m)
  tab = open_page()
  if each(false, true) { tab.resize(600, 900) }
  tab.click("Feather")
  press_left_side(tab)
  half = tab.bounding_box(dial).width / 2.0
  for (x, y) in [(-1, 0), (-1, -1), (0, -1), (1, -1), (1, 0), (1, 1), (0, 1), (-1, 1)] {
    way = vec2(F64(x), F64(y))
    for gap in [25.0, 23.0] {
      at = vec2(half, half) + way * half + way.normalize_or_zero() * gap
      tab.point_at(dial, at.x, at.y)
      wait(200ms)
      expect is_being_touched(tab) == (gap <= 24.0)
    }
  }
}

test "a stroke that slides slowly off the diagram stops, and begins again as it comes back" {
  set_time_limit(2m)
  tab = open_page()
  press_left_side(tab)
  (_, y) = dial_point(tab, 90)
  for step in 0..20 {
    tab.point_at(dial, max(20.0 - 4.0 * F64(step), -20.0), y)
    wait(200ms)
  }

  expect reaction(tab) == trusting_left

  // Trust is full, so a touch out here would only show by its speed.
  for x in [-30.0, -60.0, -30.0] {
    tab.point_at(dial, x, y)
    wait(200ms)
    expect reaction(tab) == trusting_left
  }

  for x in [-20.0, -10.0] {
    tab.point_at(dial, x, y)
    wait(200ms)
    expect reaction(tab)[1] == "It's used to that here."
  }

  // That's 50 pixels a second, or 0.7 units, and each unit adds 3.75 to a fingertip's 30.
  expect reaction(tab)[2] == "Strength 32, where it could bear 60"
}

test "wherever a stroke strays from the diagram, and however briefly, it comes back as gentle" {
  set_time_limit(2m)
  tab = open_page()
  press_left_side(tab)
  wait(200ms)
  (x, y) = dial_point(tab, 90)
  for stay in [0ms, 200ms, 600ms] {
    // These are open water, the animal and a control.
    for (away_x, away_y) in [(100.0, 150.0), (640.0, 400.0), (560.0, 760.0)] {
      before = reaction(tab)
      tab.point_at(sea, away_x, away_y)
      wait(stay)
      expect reaction(tab) == before
      tab.point_at(dial, x, y)
      expect is_being_touched(tab) and reaction(tab)[0] == "Last touch: left side"
      expect reaction(tab)[2].starts_with("Strength 30,")
    }
  }
}

test "a stroke that began in the sea doesn't touch through the diagram" {
  set_time_limit(2m)
  tab = open_page()
  tab.point_at(sea, 100.0, 400.0)
  tab.pointer_down()
  (x, y) = dial_point(tab, 90)
  tab.point_at(dial, x, y)
  wait(400ms)
  expect reaction(tab) == untouched
}

test "a second finger doesn't end the first one's stroke" {
  set_time_limit(2m)
  tab = open_page()
  (left, right) = (dial_point(tab, 90), dial_point(tab, 30))
  tab.finger_down(dial, left.0, left.1)
  tab.finger_down(dial, right.0, right.1, finger: 2)
  wait(400ms)
  tab.finger_up(finger: 2)
  wait(4s)
  expect reaction(tab) == trusting_left
}

test "two fingers press, move and lift separately, on either canvas" {
  set_time_limit(2m)
  tab = open_page()
  tab.press("1")
  places = [
    each((sea, 554.0, 210.0, "left"), (dial, 22.0, 105.0, "left")),
    each((sea, 694.0, 470.0, "right"), (dial, 190.0, 105.0, "right")),
  ]
  for i, (target, x, y, _) in places { tab.finger_down(target, x, y, finger: i + 1) }
  (lifted, kept) = each((0, 1), (1, 0))
  (target, x, y, _) = places[lifted]
  tab.finger_move(target, x + 4.0, y, finger: lifted + 1)
  wait(200ms)
  tab.finger_up(finger: lifted + 1)
  wait(200ms)
  expect is_being_touched(tab) and reaction(tab)[0].contains(places[kept].3)
  tab.finger_up(finger: kept + 1)
  expect not is_being_touched(tab)
}

test "a click or a key doesn't end a finger's stroke" {
  set_time_limit(2m)
  tab = open_page()
  tab.finger_down(dial, 22.0, 105.0)
  click_at(tab, dial, 190.0, 105.0)
  tab.press("t")
  wait(400ms)
  expect is_being_touched(tab) and reaction(tab)[0] == "Last touch: left side"
}

test "it can be set twirling, and calmed, even by a double click" {
  set_time_limit(2m)
  tab = open_page()
  expect nerves(tab) == ["Every pulse meets another.", "They cancel in pairs."]
  tab.double_click("Twirl it")
  wait(2.4s)
  expect nerves(tab) == ["2 pulses are circling.", "Clockwise, for 0:02"]
  tab.double_click("Calm it")
  expect tab.is_visible("Calming…")
  wait(600ms)
  expect tab.is_visible("Twirl it")
  expect nerves(tab) == ["Every pulse meets another.", "They cancel in pairs."]
}

test "a twirl isn't shown as the last touch" {
  set_time_limit(2m)
  tab = open_page()
  tab.click("Twirl it")
  wait(4s)
  expect nerves(tab)[0] == "2 pulses are circling."
  expect reaction(tab) == untouched
}

test "a twirl leaves the visitor's last touch on show" {
  set_time_limit(2m)
  tab = open_page()
  tab.press("t")
  wait(2s)
  tab.click("Twirl it")
  wait(4s)
  expect nerves(tab)[0].ends_with(" circling.")
  expect reaction(tab)
    == ["Last touch: head", "That tickles! It flinched.", "Strength 30, where it could bear 15"]
}

test "trust and discoveries outlast a change of tool, slow motion and a pause" {
  set_time_limit(2m)
  tab = open_page()
  press_left_side(tab)
  wait(4s)
  tab.pointer_up()
  for key in ["1", "3", "2", "s", "s", "p", "p"] { tab.press(key) }
  (x, y) = dial_point(tab, 90)
  click_at(tab, dial, x, y)
  expect reaction(tab) == trusting_left and tab.is_visible("Notes 2/9")
}

fn looks_new(tab: BrowserTab) -> Bool {
  screen = tab.screen()
  screen.contains("Nothing has touched it yet.") or screen.contains("Notes 0/9")
}

test "no control brings a new animal, whichever was used before it, and a reload does" {
  set_time_limit(4m)
  tab = open_page()
  tab.resize(400, 700)
  press_left_side(tab)
  wait(2s)
  tab.pointer_up()
  keys = ["1", "2", "3", "4", "c", "s", "p", "left", "right"]
  for first in keys {
    for second in keys {
      tab.press(first)
      tab.press(second)
      expect not looks_new(tab)
    }
  }

  // Each button is pressed twice, with the twirl circling so that it's also calmed.
  tab.press("c")
  expect becomes_true(10s, () => tab.is_visible("Calm it"))
  for label in [
    "Feather", "Poke", "Food", "Fingertip", css(".twirl"), "Slow motion", "Pause", "Chimes",
  ] {
    for _ in 0..2 {
      tab.click(label)
      expect not looks_new(tab)
    }
  }

  tab.click(css("footer button", showing: "Notes"))
  tab.click("Close")
  tab.right_click(sea)
  tab.hide()
  tab.show()
  tab.resize(700, 400)
  tab.press("t")
  wait(200ms)
  expect dial_color(tab, 90, share: 0.86) == gold
  tab.reload()
  expect looks_new(tab)
}

test "a discovery is announced and noted, and the hint moves on" {
  set_time_limit(2m)
  tab = open_page()
  expect tab.texts(css("#hint")) == ["Touch its skirt with a fingertip, and watch the pulses run."]
  expect tab.is_visible("Notes 0/9")
  click_at(tab, sea, 694.0, 470.0)
  lesson = "It flinches when a touch is stronger than that spot can bear."
  expect tab.has_text(css(".toast"), "Ticklish. {lesson}")
  expect tab.texts(css("#hint")) == ["Press and stroke one spot slowly, until it stops flinching."]
  tab.click("Notes 1/9")
  expect tab.texts(css(".notes .found")) == ["Ticklish {lesson}"]
  expect tab.count(css(".notes li")) == 9
  tab.click("Close")
  expect tab.count(css(".notes li")) == 0
}

test "the keyboard can aim past the head, choose a tool and touch" {
  set_time_limit(2m)
  tab = open_page()
  for key in ["right", "left", "left", "left", "1", "t"] { tab.press(key) }
  wait(600ms)
  expect reaction(tab) == [
    "Last touch: left shoulder",
    "Too light to startle it.",
    "Strength 5, where it could bear 15",
  ]
  expect tab.attribute("Feather", "aria-pressed") == "true"
}

test "holding a key down leaves the controls as one press of it did" {
  set_time_limit(2m)
  tab = open_page()
  for key in ["c", "1", "2", "3", "4", "s", "p"] {
    before = controls(tab)
    tab.key_down(key)
    if key == "c" { wait(800ms) }
    pressed = controls(tab)
    tab.key_repeat(key)
    tab.key_up(key)
    expect pressed != before and controls(tab) == pressed
  }
}

test "holding an arrow or T down goes on aiming or touching" {
  set_time_limit(2m)
  tab = open_page()
  for key in ["right", "t"] {
    tab.key_down(key)
    tab.key_repeat(key)
    tab.key_up(key)
  }

  wait(200ms)
  expect reaction(tab) == [
    "Last touch: right shoulder",
    "That tickles! It flinched.",
    "Strength 30, where it could bear 18",
  ]
}

test "a pause stops its time, slow motion quarters it, and a touch ends a pause" {
  set_time_limit(2m)
  tab = open_page()
  tab.press("c")
  wait(1.6s)
  tab.click("Pause")
  wait(2s)
  expect nerves(tab)[1] == "Clockwise, for 0:01"
  tab.click("Slow motion")
  tab.press("p")
  wait(4s)
  expect nerves(tab)[1] == "Clockwise, for 0:02"
  tab.press("p")
  click_at(tab, sea, 614.0, 350.0)
  expect tab.attribute("Pause", "aria-pressed") == "false" and reaction(tab) != untouched
}

test "slow motion doesn't make a stroke rougher" {
  set_time_limit(2m)
  tab = open_page()
  tab.press("s")
  tab.point_at(sea, 624.0, 450.0)
  tab.pointer_down()
  for step in 0..11 {
    tab.point_at(sea, if step % 2 == 0 { 696.0 } else { 624.0 }, 450.0)
    wait(200ms)
  }

  // That's 360 pixels a second, or 1.75 units, and each unit adds 3.75 to a fingertip's 30.
  expect reaction(tab)[2].starts_with("Strength 36,")
}

test "with reduced motion it opens paused, and both pictures show the pulses where they are" {
  set_time_limit(2m)
  tab = open_paused()

  // It opens 89 ticks after the first beat, which is 41 after the third and 17 after the fourth.
  figure = Figure(Tank(), clearing_of(tab))
  for spot in [17, 41, 79, 103] {
    expect dial_color(tab, spot) == white
    at = figure.edge(F64(spot))
    expect tab.color_at(sea, at.x, at.y) == TestColor { r: 242, g: 255, b: 255, a: 255 }
  }

  for resting in [8, 16, 104, 112] { expect dial_color(tab, resting).b > 150 }
  for ready in [7, 18, 102, 113] { expect dial_color(tab, ready).b < 110 }
}

test "the chimes are off until they're asked for, and play without a fault" {
  set_time_limit(2m)
  tab = open_page()
  expect tab.attribute("Chimes", "aria-pressed") == "false"
  tab.click("Chimes")
  wait(2s)
  expect tab.attribute("Chimes", "aria-pressed") == "true"
  tab.click("Chimes")
  expect tab.attribute("Chimes", "aria-pressed") == "false"
}

test "on a phone, the panels fit and leave the animal free to be tapped" {
  set_time_limit(2m)
  tab = open_page()
  (width, height) = each((390, 800), (360, 660), (844, 390))
  tab.resize(width, height)
  wait(200ms)
  tab.tap(sea)
  wait(200ms)
  expect tab.is_visible("That tickles! It flinched.")
  boxes = tab.bounding_boxes(css(".glass, #hint"))
  for i, box in boxes {
    expect box.x >= 0.0 and box.x + box.width <= F64(width)
    expect box.y >= 0.0 and box.y + box.height <= F64(height)
    expect not boxes[..i].any(other => other.overlaps(box))
  }
}

// These sizes fall on each side of the style sheet's limits.
test "a square window of any size is laid out as a tall one" {
  set_time_limit(2m)
  tab = open_page()
  parts = css("aside, #dial, #reaction, #hint, footer .glass")
  for side in [400, 500, 576, 600, 750, 800, 1250] {
    tab.resize(side, side)
    square = tab.bounding_boxes(parts)
    expect not tab.bounding_box(dial).overlaps(tab.bounding_box(css("#reaction")))
    tab.resize(side - 1, side)
    for i, box in tab.bounding_boxes(parts) {
      expect box.y == square[i].y and (box.x - square[i].x).abs() <= 1.0
    }
  }
}

test "on a phone, the far side can be tapped while two discoveries are announced" {
  set_time_limit(2m)
  tab = open_page()
  tab.resize(360, 640)
  wait(200ms)
  tab.finger_down(sea, 200.0, 320.0)
  wait(3s)
  tab.finger_up()
  expect tab.is_visible("Notes 2/9") and tab.has_text(css(".toast"), "Used to you.")
  tab.finger_down(sea, 160.0, 200.0)
  tab.finger_up()
  wait(200ms)
  expect tab.is_visible("Notes 3/9") and tab.has_text(css(".toast"), "But not there.")
}

test "on a small phone, only the controls and the diagram keep a tap from the animal" {
  set_time_limit(2m)
  tab = open_page()
  (width, height) = each((640, 360), (375, 550))
  tab.resize(width, height)
  tab.press("t")
  wait(600ms)
  expect tab.is_visible("That tickles! It flinched.")

  // Pointing at the sea fails if something else would take the tap.
  for box in tab.bounding_boxes(css("#reaction, .toast")) {
    tab.point_at(sea, box.x + 20.0, box.y + 20.0)
  }

  tab.click("Dismiss")
  expect becomes_true(1s, () => tab.count(css(".toast")) == 0)
}

type Ending = release | menu | leaving

test "however the mouse stops, its stroke ends, on the animal and on the diagram" {
  set_time_limit(2m)
  tab = open_page()
  (target, x, y) = each((sea, 694.0, 470.0), (dial, 190.0, 105.0))
  tab.point_at(target, x, y)
  tab.pointer_down()
  wait(200ms)
  match each(Ending.all) {
    :release => tab.pointer_up()
    :menu => tab.fire_event(target, "contextmenu")
    :leaving => {
      tab.hide()
      tab.show()
    }
  }

  wait(1s)
  expect reaction(tab)[2] == "Strength 30, where it could bear 15"
}

test "letting go ends a stroke, on the animal and on the diagram" {
  set_time_limit(2m)
  tab = open_page()
  (target, x, y) = each((sea, 694.0, 470.0), (dial, 190.0, 105.0))
  click_at(tab, target, x, y)
  wait(1s)
  expect reaction(tab)[2] == "Strength 30, where it could bear 15"
}

test "a stroke on the diagram ends if it's interrupted, or if the visitor leaves the tab" {
  set_time_limit(2m)
  tab = open_page()
  tab.finger_down(dial, 190.0, 105.0)
  wait(200ms)
  if each(true, false) {
    tab.cancel_touch()
  } else {
    tab.hide()
    tab.show()
  }

  // A second touch would have found that the spot could bear more.
  wait(1s)
  expect reaction(tab)[2] == "Strength 30, where it could bear 15"
}

// A phone sends contextmenu for a long press, and opens no menu over a canvas.
test "a finger that's held goes on stroking when the browser asks about a menu" {
  set_time_limit(2m)
  tab = open_page()
  tab.finger_down(dial, 190.0, 105.0)
  wait(200ms)
  tab.fire_event(dial, "contextmenu")
  wait(1s)
  expect reaction(tab)[1] == "It's used to that here."
}

test "its time stands still while the tab is hidden" {
  set_time_limit(2m)
  tab = open_page()
  tab.press("c")
  wait(1.2s)
  tab.hide()
  wait(30s)
  tab.show()
  wait(200ms)
  expect nerves(tab)[1] == "Clockwise, for 0:01"
}

test "a white circle shows where the keyboard is aiming" {
  set_time_limit(2m)
  tab = open_paused()
  figure = Figure(Tank(), clearing_of(tab))
  at = figure.edge(30.0)
  rim = at.y + 0.13 * figure.camera.scale()
  expect tab.color_at(sea, at.x, rim) != white
  for _ in 0..6 { tab.press("right") }
  wait(250ms)
  expect tab.color_at(sea, at.x, rim) == white
}
