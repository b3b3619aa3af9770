// The controls, while other fingers are down.
import test_tabs { BrowserTab, becomes_true, css, wait }
import ../helpers { dial, dial_point, is_on, nerves, open_page, reaction, sea }

with test_tabs

fn put_finger_on(tab: BrowserTab, control: Str, finger: Int = 2) {
  box = tab.bounding_box(control)
  tab.finger_down(control, box.width / 2.0, box.height / 2.0, finger: finger)
}

fn tap_with(tab: BrowserTab, control: Str, finger: Int = 2) {
  put_finger_on(tab, control, finger: finger)
  tab.finger_up(finger: finger)
}

test "Calm it answers a second finger" {
  set_time_limit(2m)
  tab = open_page(width: 390, height: 800, has_touch_screen: true)
  tab.tap("Twirl it")
  wait(4s)
  expect nerves(tab)[0] == "2 pulses are circling."
  tab.finger_down(sea, 30.0, 200.0)
  tap_with(tab, "Calm it")
  expect tab.texts(css(".twirl")) == ["Calming…"]
  wait(200ms)
  expect nerves(tab)[0] == "Every pulse meets another."
}

test "a held finger keeps its tool while another chooses, and goes on being felt" {
  set_time_limit(2m)
  tab = open_page(width: 390, height: 800, has_touch_screen: true)
  tab.tap("Feather")
  (x, y) = dial_point(tab, 90)
  tab.finger_down(dial, x, y)
  wait(200ms)
  tap_with(tab, "Poke")
  tap_with(tab, "Slow motion")
  expect is_on(tab, "Poke") and is_on(tab, "Slow motion")
  expect reaction(tab) == ["Too light to startle it.", "Strength 5, where it could bear 15"]
  wait(2s)
  expect reaction(tab) == ["Too light to startle it.", "Strength 5, where it could bear 24"]
  expect tab.is_visible("Notes 0/9")
  tab.finger_up()
  tab.tap("Slow motion")
  expect not is_on(tab, "Slow motion")
}

test "a second finger that slides off Pause chooses nothing, and its tap pauses" {
  set_time_limit(2m)
  tab = open_page(width: 390, height: 800, has_touch_screen: true)
  tab.finger_down(sea, 30.0, 200.0)
  put_finger_on(tab, "Pause")
  tab.finger_move("Pause", 20.0, -130.0, finger: 2)
  tab.finger_up(finger: 2)
  expect not is_on(tab, "Pause")
  tap_with(tab, "Pause")
  expect is_on(tab, "Pause")
}

// What other fingers do during a tap.
type Company = alone | held | two_held | stroking | arriving | leaving | passing

// They land at `place`, and they've all lifted by the end.
fn tap_in(tab: BrowserTab, control: Str, company: Company, place: (Text, F64, F64)) {
  (canvas, x, y) = place
  if company is (:held | :two_held | :stroking | :leaving) { tab.finger_down(canvas, x, y) }
  if company == :two_held { tab.finger_down(sea, 30.0, 200.0, finger: 3) }
  put_finger_on(tab, control)
  if company is (:arriving | :passing) { tab.finger_down(canvas, x, y) }
  if company == :stroking { tab.finger_move(canvas, x + 40.0, y) }
  if company is (:leaving | :passing) { tab.finger_up() }
  tab.finger_up(finger: 2)
  if company is (:held | :two_held | :stroking | :arriving) { tab.finger_up() }
  if company == :two_held { tab.finger_up(finger: 3) }
}

const switches = ["Slow motion", "Chimes", "Pause"]
const tools = ["Poke", "Food", "Feather", "Fingertip"]

test "every control answers a tap exactly once, whatever other fingers are doing" {
  set_time_limit(5m)
  tab = open_page(width: 390, height: 800, has_touch_screen: true)
  company = each(Company.all)
  places = [(Text(sea), 195.0, 330.0), (Text(dial), 10.0, 46.0)]
  tab.press("t")
  wait(600ms)
  tap_in(tab, "Dismiss", company, (sea, 30.0, 300.0))
  wait(600ms)
  expect tab.count(css(".toast")) == 0

  tab.press("c")
  expect becomes_true(4s, () => tab.is_visible("Calm it"))
  tap_in(tab, "Calm it", company, places[0])
  expect tab.is_visible("Calming…")
  for i, control in switches[..] + tools {
    tap_in(tab, control, company, places[i % 2])
    expect is_on(tab, control)
  }

  tap_in(tab, css("footer button", showing: "Notes"), company, places[0])
  expect tab.is_visible("Field notes")
}

test "the notes can be opened, unfolded and closed while a finger stays on the sea" {
  set_time_limit(2m)
  tab = open_page(width: 390, height: 800, has_touch_screen: true)
  tab.resize(390, 1200)
  tab.finger_down(sea, 30.0, 200.0)
  tap_with(tab, "Notes 0/9")
  wait(400ms)
  expect not tab.is_visible("Aim clockwise")
  tap_with(tab, css("summary"))
  expect tab.is_visible("Aim clockwise")
  tap_with(tab, "Close")
  expect not tab.is_visible("Field notes")
}

test "a finger that slides off a control, or is interrupted, chooses nothing" {
  set_time_limit(5m)
  tab = open_page(width: 390, height: 800, has_touch_screen: true)
  has_company = each(true, false)
  before = tab.screen()

  // It goes to the water, to the next control, away and back, or only just over the edge.
  for (control, path) in [
    ("Poke", [(20.0, -150.0)][..]),
    ("Chimes", [(-20.0, 20.0)]),
    ("Notes 0/9", [(20.0, -150.0), (20.0, 20.0)]),
    ("Food", [(20.0, -4.0)]),
  ] {
    if has_company { tab.finger_down(sea, 30.0, 200.0) }
    tab.finger_down(control, 20.0, 4.0, finger: 2)
    for (x, y) in path { tab.finger_move(control, x, y, finger: 2) }
    tab.finger_up(finger: 2)
    if has_company { tab.finger_up() }
    expect tab.screen() == before
  }

  if has_company { tab.finger_down(sea, 30.0, 200.0) }
  put_finger_on(tab, "Pause")
  tab.cancel_touch()
  expect tab.screen() == before
}

test "a finger that has slid from a control onto the sea doesn't hold up another's tap" {
  set_time_limit(2m)
  tab = open_page(width: 390, height: 800, has_touch_screen: true)
  put_finger_on(tab, "Poke", finger: 1)
  tab.finger_move("Poke", 20.0, -500.0)
  tap_with(tab, "Pause")
  expect is_on(tab, "Pause") and not is_on(tab, "Poke")
}
