// Only a reload brings a new animal.
import test_tabs { BrowserTab, becomes_true, css, wait }
import ./helpers {
  click_at, dial, dial_color, dial_point, gold, open_page, press_left_side, reaction, sea,
  trusting_left,
}

with test_tabs

test "trust and discoveries outlast a change of tool, slow motion and a pause" {
  set_time_limit(2m)
  tab = open_page()
  press_left_side(tab)
  wait(4s)
  tab.pointer_up()
  for key in ["1", "3", "2", "s", "s", "p", "p"] { tab.press(key) }
  (x, y) = dial_point(tab, 90)
  click_at(tab, dial, x, y)
  expect reaction(tab) == trusting_left and tab.is_visible("Notes 2/9")
}

fn looks_new(tab: BrowserTab) -> Bool {
  screen = tab.screen()
  screen.contains("Nothing has touched it yet.") or screen.contains("Notes 0/9")
}

test "no control brings a new animal, whichever was used before it, and a reload does" {
  set_time_limit(4m)
  tab = open_page()
  tab.resize(400, 700)
  press_left_side(tab)
  wait(2s)
  tab.pointer_up()
  keys = ["1", "2", "3", "4", "c", "s", "p", "left", "right"]
  for first in keys {
    for second in keys {
      tab.press(first)
      tab.press(second)
      expect not looks_new(tab)
    }
  }

  // Each button is pressed twice, with the twirl circling so that it's also calmed.
  tab.press("c")
  expect becomes_true(10s, () => tab.is_visible("Calm it"))
  for label in [
    "Feather", "Poke", "Food", "Fingertip", css(".twirl"), "Slow motion", "Pause", "Chimes",
  ] {
    for _ in 0..2 {
      tab.click(label)
      expect not looks_new(tab)
    }
  }

  tab.click(css("footer button", showing: "Notes"))
  tab.click("Close")
  tab.right_click(sea)
  tab.hide()
  tab.show()
  tab.resize(700, 400)
  tab.press("t")
  wait(200ms)
  expect dial_color(tab, 90, share: 0.86) == gold
  tab.reload()
  expect looks_new(tab)
}
