// Setting pulses circling, by Twirl it or by a tap.
import test_tabs { wait }
import ./helpers {
  dial, dial_point, hint, is_announced, nerves, open_page, press_at, reaction, untouched,
}

with test_tabs

test "it can be set twirling, and calmed, even by a double click" {
  set_time_limit(2m)
  tab = open_page()
  expect nerves(tab) == ["Every pulse meets another.", "They cancel in pairs."]
  tab.double_click("Twirl it")
  wait(2.4s)
  expect nerves(tab) == ["2 pulses are circling.", "Clockwise, for 0:02"]
  tab.double_click("Calm it")
  expect tab.is_visible("Calming…")
  wait(600ms)
  expect tab.is_visible("Twirl it")
  expect nerves(tab) == ["Every pulse meets another.", "They cancel in pairs."]
}

test "a twirl isn't shown as the last touch" {
  set_time_limit(2m)
  tab = open_page()
  tab.click("Twirl it")
  wait(4s)
  expect nerves(tab)[0] == "2 pulses are circling."
  expect reaction(tab) == untouched
}

test "a twirl leaves the visitor's last touch on show" {
  set_time_limit(2m)
  tab = open_page()
  tab.press("t")
  wait(2s)
  tab.click("Twirl it")
  wait(4s)
  expect nerves(tab)[0].ends_with(" circling.")
  expect reaction(tab)
    == ["Last touch: head", "That tickles! It flinched.", "Strength 30, where it could bear 15"]
}

test "a feather's tap where a pulse's glow runs out leaves one circling" {
  set_time_limit(2m)
  tab = open_page(has_reduced_motion: true)
  tab.click("Feather")

  // A new page has a pulse at spot 17, so on the next tick spot 8 is just behind its wake.
  (x, y) = dial_point(tab, 8)
  press_at(tab, dial, x, y)
  wait(5.4s)
  expect nerves(tab) == ["1 pulse is circling.", "Counterclockwise, for 0:05"]
  expect reaction(tab)[..2] == ["Last touch: right shoulder", "Too light to startle it."]
  expect tab.is_visible("Calm it") and is_announced(tab, "Round and round")
  expect hint(tab) == "Touch its skirt with a fingertip, and watch the pulses run."
}
