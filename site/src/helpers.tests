// What the page tests share.
import test_tabs { BrowserTab, TestColor, css, open_blank_tab, wait }
import vectors { vec2 }
import ./picture/camera { Clearing }

pub const sea = css("#sea")
pub const dial = css("#dial")
pub const white = TestColor { r: 255, g: 255, b: 255, a: 255 }
pub const gold = TestColor { r: 255, g: 201, b: 77, a: 255 }

// What the instruments say of the last touch at first, and after a long stroke on the left side.
pub const untouched: List<Text> = ["Last touch", "Nothing has touched it yet."]

pub const trusting_left: List<Text> = [
  "Last touch: left side",
  "It's used to that here.",
  "Strength 30, where it could bear 60",
]

pub fn clearing_of(tab: BrowserTab) -> Clearing {
  box = tab.bounding_box(css("#clearing"))
  Clearing { corner: vec2(box.x, box.y), size: vec2(box.width, box.height) }
}

// Opens the page, and waits for a frame. Each is painted in software, so there are few of them.
// With reduced motion it opens paused, and its animal is a new Tank's until something ends that.
pub fn open_page(
  width: Int = 1280,
  height: Int = 800,
  pixel_ratio: F64 = 1.0,
  frame_rate: Int = 5,
  has_touch_screen: Bool = false,
  has_reduced_motion: Bool = false,
) -> BrowserTab {
  tab = open_blank_tab()
  if has_touch_screen { tab.add_touch_screen() }
  tab.set_reduced_motion(has_reduced_motion)
  tab.resize(width, height, pixel_ratio: pixel_ratio)
  tab.visit("/")
  tab.set_frame_rate(frame_rate)
  wait(1s / frame_rate)
  tab
}

// With fewer frames than this, the animal would fall behind.
pub const slowest_frame_rate = 4

pub fn open_paused(width: Int = 1280, height: Int = 800, pixel_ratio: F64 = 1.0) -> BrowserTab {
  open_page(
    width: width,
    height: height,
    pixel_ratio: pixel_ratio,
    frame_rate: slowest_frame_rate,
    has_reduced_motion: true,
  )
}

pub fn reaction(tab: BrowserTab) -> List<Text> { tab.texts(css("#reaction h2, #reaction p")) }

pub fn nerves(tab: BrowserTab) -> List<Text> { tab.texts(css("#nerves p")) }

pub fn appetite(tab: BrowserTab) -> Text { tab.texts(css("#appetite")).join("") }

pub fn hint(tab: BrowserTab) -> Text { tab.texts(css("#hint")).join("") }

pub fn is_announced(tab: BrowserTab, title: Str) -> Bool { tab.has_text(css(".toast"), "{title}.") }

pub fn is_on(tab: BrowserTab, control: Str) -> Bool {
  tab.attribute(control, "aria-pressed") == "true"
}

pub fn tally(tab: BrowserTab) -> Text {
  tab.click(css("footer button", showing: "Notes"))
  said = tab.texts(css("#tally")).join("")
  tab.click("Close")
  said
}

// The pixel of the diagram that's toward a spot, at this share of its radius.
pub fn dial_point(tab: BrowserTab, spot: Int, share: F64 = 0.78) -> (F64, F64) {
  radius = tab.bounding_box(dial).width / 2.0
  angle = F64(3 * spot).to_radians()
  (radius * (1.0 + share * angle.sin()), radius * (1.0 - share * angle.cos()))
}

pub fn dial_color(tab: BrowserTab, spot: Int, share: F64 = 0.78) -> TestColor {
  (x, y) = dial_point(tab, spot, share: share)
  tab.color_at(dial, x, y)
}

pub fn press_at(tab: BrowserTab, target: Str, x: F64, y: F64) {
  tab.point_at(target, x, y)
  tab.pointer_down()
  tab.pointer_up()
}

pub fn click_at(tab: BrowserTab, target: Str, x: F64, y: F64) {
  press_at(tab, target, x, y)
  wait(200ms)
}

// Begins a stroke on the diagram.
pub fn press_left_side(tab: BrowserTab) {
  (x, y) = dial_point(tab, 90)
  tab.point_at(dial, x, y)
  tab.pointer_down()
}

// Until a spot's trust is full, each gentle touch changes the figures.
pub fn is_being_touched(tab: BrowserTab) -> Bool {
  before = reaction(tab)
  wait(200ms)
  reaction(tab) != before
}
