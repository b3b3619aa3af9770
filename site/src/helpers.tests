import test_tabs { BrowserTab, TestColor, css, open_tab, wait }
import vectors { vec2 }
import ./picture/camera { Clearing }

pub const sea = css("#sea")
pub const dial = css("#dial")
pub const untouched: List<Text> = ["Last touch", "Nothing has touched it yet."]

pub fn clearing_of(tab: BrowserTab) -> Clearing {
  box = tab.bounding_box(css("#clearing"))
  Clearing { corner: vec2(box.x, box.y), size: vec2(box.width, box.height) }
}

// Every frame is painted in software, so there are few of them.
pub fn open_aquarium() -> BrowserTab {
  tab = open_tab("/")
  tab.set_frame_rate(5)
  wait(200ms)
  tab
}

pub fn reaction(tab: BrowserTab) -> List<Text> { tab.texts(css("#reaction h2, #reaction p")) }

pub fn nerves(tab: BrowserTab) -> List<Text> { tab.texts(css("#nerves p")) }

pub fn appetite(tab: BrowserTab) -> Text { tab.texts(css("#appetite")).join("") }

pub fn tally(tab: BrowserTab) -> Text {
  tab.click(css("footer button", showing: "Notes"))
  said = tab.texts(css("#tally")).join("")
  tab.click("Close")
  said
}

// The pixel of the diagram that's toward a spot, at this share of its radius.
pub fn dial_point(tab: BrowserTab, spot: Int, share: F64 = 0.78) -> (F64, F64) {
  radius = tab.bounding_box(dial).width / 2.0
  angle = F64(3 * spot).to_radians()
  (radius * (1.0 + share * angle.sin()), radius * (1.0 - share * angle.cos()))
}

pub fn dial_color(tab: BrowserTab, spot: Int, share: F64 = 0.78) -> TestColor {
  (x, y) = dial_point(tab, spot, share: share)
  tab.color_at(dial, x, y)
}

pub fn press_at(tab: BrowserTab, target: Str, x: F64, y: F64) {
  tab.point_at(target, x, y)
  tab.pointer_down()
  tab.pointer_up()
}

pub fn click_at(tab: BrowserTab, target: Str, x: F64, y: F64) {
  press_at(tab, target, x, y)
  wait(200ms)
}
