import test_tabs { BrowserTab, css }
import vectors { vec2 }
import ./picture/camera { Clearing }

pub fn clearing_of(tab: BrowserTab) -> Clearing {
  box = tab.bounding_box(css("#clearing"))
  Clearing { corner: vec2(box.x, box.y), size: vec2(box.width, box.height) }
}
