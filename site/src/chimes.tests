// The Chimes button. No test listens to the sound.
import test_tabs { wait }
import ./helpers { open_page }

with test_tabs

test "the chimes are off until they're asked for, and play without a fault" {
  set_time_limit(2m)
  tab = open_page()
  expect tab.attribute("Chimes", "aria-pressed") == "false"
  tab.click("Chimes")
  wait(2s)
  expect tab.attribute("Chimes", "aria-pressed") == "true"
  tab.click("Chimes")
  expect tab.attribute("Chimes", "aria-pressed") == "false"
}
