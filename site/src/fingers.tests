// The controls, while other fingers are down.
import test_tabs { BrowserTab, css, open_blank_tab, wait }
import ./helpers { dial, dial_point, nerves, reaction, sea }

with test_tabs

fn open_phone() -> BrowserTab {
  tab = open_blank_tab()
  tab.add_touch_screen()
  tab.resize(390, 800)
  tab.visit("/")
  tab.set_frame_rate(5)
  wait(200ms)
  tab
}

fn put_finger_on(tab: BrowserTab, control: Str, finger: Int = 2) {
  box = tab.bounding_box(control)
  tab.finger_down(control, box.width / 2.0, box.height / 2.0, finger: finger)
}

fn tap_with(tab: BrowserTab, control: Str, finger: Int = 2) {
  put_finger_on(tab, control, finger: finger)
  tab.finger_up(finger: finger)
}

fn is_on(tab: BrowserTab, control: Str) -> Bool { tab.attribute(control, "aria-pressed") == "true" }

test "Calm it answers a second finger" {
  set_time_limit(2m)
  tab = open_phone()
  tab.tap("Twirl it")
  wait(4s)
  expect nerves(tab)[0] == "2 pulses are circling."
  tab.finger_down(sea, 30.0, 200.0)
  tap_with(tab, "Calm it")
  expect tab.texts(css(".twirl")) == ["Calming…"]
  wait(200ms)
  expect nerves(tab)[0] == "Every pulse meets another."
}

test "a held finger keeps its tool while another chooses, and goes on being felt" {
  set_time_limit(2m)
  tab = open_phone()
  tab.tap("Feather")
  (x, y) = dial_point(tab, 90)
  tab.finger_down(dial, x, y)
  wait(200ms)
  tap_with(tab, "Poke")
  tap_with(tab, "Slow motion")
  expect is_on(tab, "Poke") and is_on(tab, "Slow motion")
  expect reaction(tab) == ["Too light to startle it.", "Strength 5, where it could bear 15"]
  wait(2s)
  expect reaction(tab) == ["Too light to startle it.", "Strength 5, where it could bear 24"]
  expect tab.is_visible("Notes 0/9")
  tab.finger_up()
  tab.tap("Slow motion")
  expect not is_on(tab, "Slow motion")
}

test "a second finger that slides off Pause chooses nothing, and its tap pauses" {
  set_time_limit(2m)
  tab = open_phone()
  tab.finger_down(sea, 30.0, 200.0)
  put_finger_on(tab, "Pause")
  tab.finger_move("Pause", 20.0, -130.0, finger: 2)
  tab.finger_up(finger: 2)
  expect not is_on(tab, "Pause")
  tap_with(tab, "Pause")
  expect is_on(tab, "Pause")
}
