// Using the page by its keys.
import test_tabs { BrowserTab, css, wait }
import ../helpers {
  clearing_of, click_at, is_on, open_page, open_paused, reaction, sea, untouched, white,
}
import ../picture/figure { Figure }
import ../tank { Tank }

with test_tabs

test "the keyboard can aim past the head, choose a tool and touch" {
  set_time_limit(2m)
  tab = open_page()
  for key in ["right", "left", "left", "left", "1", "t"] { tab.press(key) }
  wait(600ms)
  expect reaction(tab) == [
    "Last touch: left shoulder",
    "Too light to startle it.",
    "Strength 5, where it could bear 15",
  ]
  expect tab.attribute("Feather", "aria-pressed") == "true"
}

test "a white circle shows where the keyboard is aiming" {
  set_time_limit(2m)
  tab = open_paused()
  figure = Figure(Tank(), clearing_of(tab))
  at = figure.edge(30.0)
  rim = at.y + 0.13 * figure.camera.scale()
  expect tab.color_at(sea, at.x, rim) != white
  for _ in 0..6 { tab.press("right") }
  wait(250ms)
  expect tab.color_at(sea, at.x, rim) == white
}

// What the twirling button says, and which of the others are on.
fn controls(tab: BrowserTab) -> (List<Text>, List<Text?>) {
  labels = ["Feather", "Fingertip", "Poke", "Food", "Slow motion", "Pause"]
  (tab.texts(css(".twirl")), labels.map(label => tab.attribute(label, "aria-pressed")))
}

test "holding a key down leaves the controls as one press of it did" {
  set_time_limit(2m)
  tab = open_page()
  for key in ["c", "1", "2", "3", "4", "s", "p"] {
    before = controls(tab)
    tab.key_down(key)
    if key == "c" { wait(800ms) }
    pressed = controls(tab)
    tab.key_repeat(key)
    tab.key_up(key)
    expect pressed != before and controls(tab) == pressed
  }
}

test "holding an arrow or T down goes on aiming or touching" {
  set_time_limit(2m)
  tab = open_page()
  for key in ["right", "t"] {
    tab.key_down(key)
    tab.key_repeat(key)
    tab.key_up(key)
  }

  wait(200ms)
  expect reaction(tab) == [
    "Last touch: right shoulder",
    "That tickles! It flinched.",
    "Strength 30, where it could bear 18",
  ]
}

test "a click on open water touches nothing, and puts the keyboard's aim back on the head" {
  set_time_limit(2m)
  tab = open_page()
  for _ in 0..6 { tab.press("right") }
  for key in ["1", "t"] { tab.press(key) }
  wait(200ms)
  expect reaction(tab)[0] == "Last touch: right side"
  click_at(tab, sea, 150.0, 400.0)
  expect reaction(tab)[0] == "Last touch: right side"
  tab.press("t")
  wait(200ms)
  expect reaction(tab)[0] == "Last touch: head"
}

test "keys do nothing while the notes are open, and work again once they're closed" {
  set_time_limit(2m)
  tab = open_page()
  tab.click("Notes 0/9")
  for key in ["3", "t", "p"] { tab.press(key) }
  wait(400ms)
  tab.press("escape")
  expect is_on(tab, "Fingertip") and not is_on(tab, "Pause") and reaction(tab) == untouched
  wait(400ms)
  tab.press("3")
  expect is_on(tab, "Poke")
}
