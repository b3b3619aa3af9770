// README.md's first visit goes just as it's shown.
import test_tabs { becomes_true, wait }
import ./helpers { appetite, is_announced, nerves, open_page, reaction, untouched }

with test_tabs

test "a first visit goes as README.md says, whether the visitor is quick or slow" {
  set_time_limit(5m)
  (reading, has_reduced_motion) = each((600ms, false), (5s, true))
  tab = open_page(has_reduced_motion: has_reduced_motion)
  expect reaction(tab) == untouched

  tab.press("t")
  wait(reading)
  expect reaction(tab)[1] == "That tickles! It flinched." and is_announced(tab, "Ticklish")

  for _ in 0..10 {
    tab.press("t")
    wait(400ms)
  }

  expect reaction(tab)[1] == "It's used to that here."

  for key in ["3", "t"] { tab.press(key) }
  wait(200ms)
  expect reaction(tab)[1] == "Too rough! It flinched."

  tab.reload()
  wait(reading)
  tab.press("c")
  expect becomes_true(4s, () => tab.is_visible("Calm it"))

  wait(reading)
  tab.press("c")
  wait(reading)
  expect nerves(tab)[0] == "Every pulse meets another."

  for key in ["4", "t"] { tab.press(key) }
  expect appetite(tab) == "It smells food."
  expect becomes_true(40s, () => is_announced(tab, "Supper"))
}
