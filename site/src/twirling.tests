// Twirl it, as a visitor uses it.
import test_tabs { wait }
import ./helpers { nerves, open_page, reaction, untouched }

with test_tabs

test "it can be set twirling, and calmed, even by a double click" {
  set_time_limit(2m)
  tab = open_page()
  expect nerves(tab) == ["Every pulse meets another.", "They cancel in pairs."]
  tab.double_click("Twirl it")
  wait(2.4s)
  expect nerves(tab) == ["2 pulses are circling.", "Clockwise, for 0:02"]
  tab.double_click("Calm it")
  expect tab.is_visible("Calming…")
  wait(600ms)
  expect tab.is_visible("Twirl it")
  expect nerves(tab) == ["Every pulse meets another.", "They cancel in pairs."]
}

test "a twirl isn't shown as the last touch" {
  set_time_limit(2m)
  tab = open_page()
  tab.click("Twirl it")
  wait(4s)
  expect nerves(tab)[0] == "2 pulses are circling."
  expect reaction(tab) == untouched
}

test "a twirl leaves the visitor's last touch on show" {
  set_time_limit(2m)
  tab = open_page()
  tab.press("t")
  wait(2s)
  tab.click("Twirl it")
  wait(4s)
  expect nerves(tab)[0].ends_with(" circling.")
  expect reaction(tab)
    == ["Last touch: head", "That tickles! It flinched.", "Strength 30, where it could bear 15"]
}
