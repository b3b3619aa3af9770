// The announcements, the hints and the notes.
import test_tabs { css, wait }
import ./helpers { click_at, hint, is_announced, open_page, sea }

with test_tabs

test "a discovery is announced and noted, and the hint moves on" {
  set_time_limit(2m)
  tab = open_page()
  expect hint(tab) == "Touch its skirt with a fingertip, and watch the pulses run."
  expect tab.is_visible("Notes 0/9")
  click_at(tab, sea, 694.0, 470.0)
  lesson = "It flinches when a touch is stronger than that spot can bear."
  expect tab.has_text(css(".toast"), "Ticklish. {lesson}")
  expect hint(tab) == "Press and stroke one spot slowly, until it stops flinching."
  tab.click("Notes 1/9")
  expect tab.texts(css(".notes .found")) == ["Ticklish {lesson}"]
  expect tab.count(css(".notes li")) == 9
  tab.click("Close")
  expect tab.count(css(".notes li")) == 0
}

test "it goes on hunting behind the open notes, which keep up with it" {
  set_time_limit(2m)
  tab = open_page()
  for key in ["4", "t"] { tab.press(key) }
  tab.click("Notes 0/9")
  expect tab.texts(css("#tally")) == ["Eaten: 0. Dissolved: 0. In the water: 1."]
  wait(20s)
  expect tab.texts(css("#tally")) == ["Eaten: 1. Dissolved: 0. In the water: 0."]
  expect tab.texts(css(".notes .found h3")) == ["Supper"]
  expect tab.count(css(".notes [aria-label=Seen]")) == 1
  tab.press("escape")
  expect not tab.is_visible("Field notes") and tab.is_visible("Notes 1/9")
}

test "in a small window an announcement takes the title's place, until it goes by itself" {
  set_time_limit(2m)
  tab = open_page(width: 568, height: 300)
  tab.press("t")
  wait(6s)
  expect is_announced(tab, "Ticklish") and not tab.is_visible(css("h1"))
  wait(2s)
  expect tab.count(css(".toast")) == 0 and tab.is_visible(css("h1"))
  expect hint(tab) == "Press and stroke one spot slowly, until it stops flinching."
}
