// The announcements, the hints and the notes.
import test_tabs { css }
import ./helpers { click_at, open_page, sea }

with test_tabs

test "a discovery is announced and noted, and the hint moves on" {
  set_time_limit(2m)
  tab = open_page()
  expect tab.texts(css("#hint")) == ["Touch its skirt with a fingertip, and watch the pulses run."]
  expect tab.is_visible("Notes 0/9")
  click_at(tab, sea, 694.0, 470.0)
  lesson = "It flinches when a touch is stronger than that spot can bear."
  expect tab.has_text(css(".toast"), "Ticklish. {lesson}")
  expect tab.texts(css("#hint")) == ["Press and stroke one spot slowly, until it stops flinching."]
  tab.click("Notes 1/9")
  expect tab.texts(css(".notes .found")) == ["Ticklish {lesson}"]
  expect tab.count(css(".notes li")) == 9
  tab.click("Close")
  expect tab.count(css(".notes li")) == 0
}
