// In every window that's large enough, all of the page can be seen, and nothing covers the animal.
import test_tabs { BoundingBox, BrowserTab, TestColor, becomes_true, css, wait }
import vectors { vec2 }
import ./animal/shape { Vector }
import ./helpers { clearing_of, click_at, dial, open_page, open_paused, sea }
import ./picture/camera { Camera, Clearing }
import ./picture/figure { Figure }
import ./tank { Tank }
import ./twin { Twin }

with test_tabs

const small_windows: List<(Int, Int)> = [
  (568, 300), (568, 320), (640, 360), (780, 300), (600, 580), (320, 550), (375, 550),
]

// `outline` has the farthest that the hem went from the focus in each direction. `shortest` is the
// least that the animal measured from front to back, as a multiple of the camera's scale.
data Room { outline: List<Vector>, shortest: F64 }

// The ways to swim level that take the most room or the least. A stroke by the tail drives it
// backward, with its longer end leading the focus, and a hunt drives it every way.
type Swim = undisturbed | twirling | stroked | hunting

fn room_to_swim() -> Room {
  clearing = Clearing { corner: vec2(0.0, 0.0), size: vec2(1000.0, 1000.0) }
  var farthest = List.filled(120, (0.0, shape.zero)), shortest = F64.infinity()
  for swim in Swim.all {
    var tank = Tank()
    if swim == :twirling { tank.twirl() }
    if swim == :stroked { tank.hands.press(1, :feather, :spot(55)) }
    for frame in 0..90 * 60 {
      if swim == :hunting and tank.food.morsels.is_empty() and tank.wake.meals.is_empty() {
        place = tank.place_for_food(:spot((60 + 49 * tank.food.eaten) % 120)) else panic("no place")
        expect tank.drop(place)
      }

      tank.advance(1.0 / 60.0)
      if frame % 7 != 0 { continue }
      figure = Figure(tank, clearing)
      ahead = (figure.edge(0.0) - figure.edge(60.0)).xy().normalize_or_zero()
      var front = 0.0, back = 0.0
      for spot in 0..120 {
        at = (figure.edge(F64(spot)).xy() - figure.camera.center()) / figure.camera.scale()
        front = max(front, at.dot(ahead))
        back = min(back, at.dot(ahead))
        direction = (at.y.atan2(at.x).to_degrees() / 3.0).floor().to_int_clamped().floor_mod(120)
        if at.length() > farthest[direction].0 {
          tip = figure.pose.attitude.rotate(figure.pleat(F64(spot)).point(1.0))
          farthest[direction] = (at.length(), figure.pose.position + tip - tank.focus)
        }
      }

      shortest = min(shortest, front - back)
    }
  }

  // Its tail has pointed every way.
  expect farthest.all(((length, _)) => length > 1.6)

  // In about one hunt in a thousand, its head and its tail curl at once, and it looks this short.
  // test/layout_faults.mjs goes by that too.
  Room { outline: farthest.map(((_, point)) => point), shortest: min(shortest, 2.6) }
}

fn pixel_at(at: Vector) -> BoundingBox {
  BoundingBox { x: at.x - 0.5, y: at.y - 0.5, width: 1.0, height: 1.0 }
}

fn window_box(width: Int, height: Int) -> BoundingBox {
  BoundingBox { x: 0.0, y: 0.0, width: F64(width), height: F64(height) }
}

fn is_inside(box: BoundingBox, outer: BoundingBox) -> Bool {
  outer.x <= box.x
    and box.x + box.width <= outer.x + outer.width
    and outer.y <= box.y
    and box.y + box.height <= outer.y + outer.height
}

// Each box has to be inside the outer one, and clear of the others.
fn misfits(boxes: [BoundingBox], outer: BoundingBox) -> List<Text> {
  var found = List<Text>()
  for i, box in boxes {
    if not is_inside(box, outer) { found.push("the box at {box.x}, {box.y} sticks out") }
    if boxes[..i].any(other => other.overlaps(box)) {
      found.push("the box at {box.x}, {box.y} overlaps another")
    }
  }

  found
}

// Resizes the window, and says all that's wrong with its layout.
fn faults(tab: BrowserTab, room: Room, width: Int, height: Int) -> List<Text> {
  tab.resize(width, height)
  whole = window_box(width, height)
  parts = tab.bounding_boxes(css(".glass, h1, #hint, .toast"))
  instruments = tab.bounding_boxes(css("aside, #dial, .verdict, #appetite, #reaction .detail"))
  var found = misfits(parts, whole) + misfits(instruments[1..], instruments[0])
  found.extend(misfits(tab.bounding_boxes(css("footer button")), whole))
  if instruments.size < 4 { found.push("an instrument is missing") }
  if tab.overflows_horizontally(
    css(".glass, .glass p, #appetite, footer button, h1, #hint, .toast")
  ) {
    found.push("some words are cut off")
  }

  lens = Camera { focus: shape.zero, clearing: clearing_of(tab) }
  hem = room.outline.map(point => pixel_at(lens.project(point)))
  if not hem.all(pixel => is_inside(pixel, whole)) { found.push("the animal sticks out") }
  for part in parts {
    if hem.any(pixel => pixel.overlaps(part)) {
      found.push("the box at {part.x}, {part.y} covers the animal")
    }
  }

  if room.shortest * lens.scale() < F64(min(width, height)) / 2.0 {
    found.push("the animal is too small")
  }

  found.map(fault => "At {width} by {height}, {fault}.")
}

test "in a small window, a first touch's verdict, figures and announcement can all be read" {
  set_time_limit(4m)
  room = room_to_swim()
  for (width, height) in small_windows {
    tab = open_paused(width: width, height: height)
    tab.press("t")
    wait(1s)
    expect tab.texts(css("#reaction p"))
      == ["That tickles! It flinched.", "Strength 30, where it could bear 15"]
    expect tab.has_text(css(".toast"), "Ticklish.")
    expect faults(tab, room, width, height) == []
    tab.close()
  }
}

test "in a small window, the four tools and the word on food can be read along with all of that" {
  set_time_limit(4m)
  room = room_to_swim()
  for (width, height) in small_windows {
    tab = open_paused(width: width, height: height)
    tab.press("t")
    wait(1s)
    for key in ["4", "t"] { tab.press(key) }
    expect tab.texts(css(".verdict, #appetite, #reaction .detail")) == [
      "Every pulse meets another.",
      "Too startled to eat.",
      "That tickles! It flinched.",
      "Strength 30, where it could bear 15",
    ]
    expect tab.texts(css(".tools button")) == ["Feather", "Fingertip", "Poke", "Food"]
    expect tab.has_text(css(".toast"), "Ticklish.")
    expect faults(tab, room, width, height) == []
    tab.close()
  }
}

// These are the smallest and largest sizes, and those on each side of the style sheet's limits.
// They leave out its six bands of tight windows, which only change a touch screen's controls.
// test/large_text.mjs tries each side of those.
const widths = [
  320, 358, 359, 391, 392, 415, 416, 495, 496, 560, 561, 568, 704, 705, 736, 737, 784, 785, 1279,
  1280, 2560,
]

const heights = [300, 550, 576, 577, 640, 641, 704, 705, 768, 769, 832, 833, 1440]

const common_windows: List<(Int, Int)> = [
  (360, 640), (390, 800), (640, 360), (844, 390), (768, 1024), (1024, 768), (1280, 800),
]

// At each width, it also tries the shapes at which the layout changes.
fn windows_to_try() -> List<(Int, Int)> {
  all = widths.flat_map(width => {
    turning = [(width * 2 - 1) / 3, (width * 2 - 1) / 3 + 1, width - 1, width]
    (heights[..] + turning + [width * 5 / 4, width * 5 / 4 + 1]).map(height => (width, height))
  })

  common_windows + all.filter(((width, height)) => {
    if width > height { width >= 568 and height >= 300 } else { height >= 550 }
  })
}

test "in any window, the title, the panels and the animal each have their own room" {
  set_time_limit(15m)
  room = room_to_swim()
  tab = open_paused(width: 568, height: 300)
  for (width, height) in windows_to_try() { expect faults(tab, room, width, height) == [] }
}

test "in any window, there's room for announcements and the longest word on food too" {
  set_time_limit(15m)
  room = room_to_swim()
  tab = open_paused(width: 2000, height: 300)
  tab.press("4")
  click_at(tab, sea, 20.0, 200.0)
  tab.press("2")
  for _ in 0..7 { tab.press("t") }
  for key in ["right", "right", "right", "right", "right", "t"] { tab.press(key) }
  wait(5500ms)
  expect tab.is_visible("The food is too far off.")
  for (width, height) in windows_to_try() { expect faults(tab, room, width, height) == [] }
  expect tab.has_text(css(".toast"), "But not there.")
}

// These leave the least room for words.
const tight_windows: List<(Int, Int)> = [
  (568, 300), (568, 378), (568, 379), (568, 567), (550, 550), (391, 550), (320, 550),
]

// Checks a discovery's announcement, and then the hint that follows it.
fn expect_room_for(tab: BrowserTab, room: Room, title: Str) {
  expect becomes_true(70s, () => tab.count(css(".toast"), showing: title) > 0)
  wait(500ms)
  for (width, height) in tight_windows { expect faults(tab, room, width, height) == [] }
  while tab.is_visible("Dismiss") {
    tab.click("Dismiss")
    wait(500ms)
  }

  expect tab.is_visible(css("h1")) and tab.is_visible(css("#hint"))
  for (width, height) in tight_windows { expect faults(tab, room, width, height) == [] }
}

test "the tightest windows have room for every announcement and every hint" {
  set_time_limit(15m)
  room = room_to_swim()
  tab = open_paused(width: 320, height: 550)
  tab.press("t")
  expect_room_for(tab, room, "Ticklish.")
  for _ in 0..6 { tab.press("t") }
  expect_room_for(tab, room, "Used to you.")
  for key in ["right", "right", "right", "right", "right", "t"] { tab.press(key) }
  expect_room_for(tab, room, "But not there.")
  for key in ["3", "t"] { tab.press(key) }
  expect_room_for(tab, room, "Head over tail.")

  // The poke may have left a pulse circling already.
  if tab.texts(css(".twirl")) == ["Twirl it"] { tab.press("c") }
  expect_room_for(tab, room, "Round and round.")
  expect_room_for(tab, room, "The long dance.")
  tab.press("1")
  for _ in 0..24 {
    for key in ["right", "t", "t", "t", "t"] { tab.press(key) }
  }

  expect_room_for(tab, room, "Old friends.")
  tab.click("Calm it")
  expect becomes_true(20s, () => tab.is_visible("Twirl it"))
  for key in ["4", "t"] { tab.press(key) }
  expect_room_for(tab, room, "Supper.")
  for key in ["t", "3", "t"] { tab.press(key) }
  expect_room_for(tab, room, "Off its food.")
  for key in ["4", "t", "t", "t", "t", "t", "t"] { tab.press(key) }
  expect_room_for(tab, room, "That's plenty for now.")
}

test "every control can be reached by its name, and no announcement covers the open notes" {
  set_time_limit(4m)
  (width, height) = each((568, 300), (320, 550), (470, 550))
  tab = open_paused(width: width, height: height)
  tab.press("t")
  wait(1s)
  tab.click("Notes 1/9")
  expect not tab.is_visible(css(".toast"))
  tab.click("Close")
  expect tab.is_visible(css(".toast"))
  for label in ["Feather", "Fingertip", "Poke", "Food", "Slow motion", "Pause", "Chimes"] {
    tab.click(label)
    expect tab.attribute(label, "aria-pressed") == "true"
  }

  tab.click("Twirl it")
}

fn is_water(color: TestColor) -> Bool { color.r < 60 and color.g < 130 }

test "in a small window, nothing covers its hem as it twirls full circle" {
  set_time_limit(4m)
  tab = open_paused(width: 568, height: 320)
  var twin = Twin { tab }, quarters = Set<(Bool, Bool)>()
  twin.twirl()
  for _ in 0..60 {
    twin.wait(500ms)
    figure = twin.figure()
    parts = tab.bounding_boxes(css(".glass, h1, #hint, .toast"))
    for spot in 0..120 {
      at = figure.edge(F64(spot))
      expect at.y > 0.0
      expect not parts.any(part => part.overlaps(pixel_at(at)))
    }

    // The page's animal is where its twin is.
    tail = figure.project(figure.pleat(60.0).point(0.7))
    expect not is_water(tab.color_at(sea, tail.x, tail.y))
    quarters.add((tail.x > figure.camera.center().x, tail.y > figure.camera.center().y))
  }

  expect quarters.size == 4
}

test "a tap lands where the animal is drawn, on any screen" {
  set_time_limit(4m)
  (width, height, ratio) =
    each((568, 320, 1.0), (320, 550, 3.0), (600, 580, 2.0), (2560, 1440, 1.0))
  tab = open_paused(width: width, height: height, pixel_ratio: ratio)
  figure = Figure(Tank(), clearing_of(tab))

  // A new animal has a pulse at each of these spots.
  for spot in [17, 41, 79, 103] {
    at = figure.edge(F64(spot))
    expect tab.color_at(sea, at.x, at.y) == TestColor { r: 242, g: 255, b: 255, a: 255 }
  }

  front = figure.edge(0.0)
  tab.finger_down(sea, front.x, front.y)
  tab.finger_up()
  wait(250ms)

  // A small window doesn't show that heading.
  tab.resize(1280, 800)
  expect tab.is_visible("Last touch: head")
}

test "a square window of any size is laid out as a tall one" {
  set_time_limit(2m)
  tab = open_page()
  parts = css("aside, #dial, #reaction, #hint, footer .glass")

  // These sizes lie between the style sheet's limits on width, so that a pixel less crosses none.
  for side in [400, 500, 576, 600, 750, 800, 1250] {
    tab.resize(side, side)
    square = tab.bounding_boxes(parts)
    expect not tab.bounding_box(dial).overlaps(tab.bounding_box(css("#reaction")))
    tab.resize(side - 1, side)
    for i, box in tab.bounding_boxes(parts) {
      expect box.y == square[i].y and (box.x - square[i].x).abs() <= 1.0
    }
  }
}

test "on a phone, the panels fit and leave the animal free to be tapped" {
  set_time_limit(2m)
  tab = open_page()
  (width, height) = each((390, 800), (360, 660), (844, 390))
  tab.resize(width, height)
  wait(200ms)
  tab.tap(sea)
  wait(200ms)
  expect tab.is_visible("That tickles! It flinched.")
  expect misfits(tab.bounding_boxes(css(".glass, #hint")), window_box(width, height)) == []
}

test "on a phone, the far side can be tapped while two discoveries are announced" {
  set_time_limit(2m)
  tab = open_page()
  tab.resize(360, 640)
  wait(200ms)
  tab.finger_down(sea, 200.0, 320.0)
  wait(3s)
  tab.finger_up()
  expect tab.is_visible("Notes 2/9") and tab.has_text(css(".toast"), "Used to you.")
  tab.finger_down(sea, 160.0, 200.0)
  tab.finger_up()
  wait(200ms)
  expect tab.is_visible("Notes 3/9") and tab.has_text(css(".toast"), "But not there.")
}

test "on a small phone, only the controls and the diagram keep a tap from the animal" {
  set_time_limit(2m)
  tab = open_page()
  (width, height) = each((640, 360), (375, 550))
  tab.resize(width, height)
  tab.press("t")
  wait(600ms)
  expect tab.is_visible("That tickles! It flinched.")

  // Pointing at the sea fails if something else would take the tap.
  for box in tab.bounding_boxes(css("#reaction, .toast")) {
    tab.point_at(sea, box.x + 20.0, box.y + 20.0)
  }

  tab.click("Dismiss")
  expect becomes_true(1s, () => tab.count(css(".toast")) == 0)
}
