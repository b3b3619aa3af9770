// What stops or slows the animal's time.
import test_tabs { wait }
import ./helpers { click_at, nerves, open_page, reaction, sea, untouched }

with test_tabs

test "a pause stops its time, slow motion quarters it, and a touch ends a pause" {
  set_time_limit(2m)
  tab = open_page()
  tab.press("c")
  wait(1.6s)
  tab.click("Pause")
  wait(2s)
  expect nerves(tab)[1] == "Clockwise, for 0:01"
  tab.click("Slow motion")
  tab.press("p")
  wait(4s)
  expect nerves(tab)[1] == "Clockwise, for 0:02"
  tab.press("p")
  click_at(tab, sea, 614.0, 350.0)
  expect tab.attribute("Pause", "aria-pressed") == "false" and reaction(tab) != untouched
}

test "its time stands still while the tab is hidden" {
  set_time_limit(2m)
  tab = open_page()
  tab.press("c")
  wait(1.2s)
  tab.hide()
  wait(30s)
  tab.show()
  wait(200ms)
  expect nerves(tab)[1] == "Clockwise, for 0:01"
}
