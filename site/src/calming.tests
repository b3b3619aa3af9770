// Calming it, as a visitor does.
import test_tabs { BrowserTab, becomes_true, css, wait }
import ./animal/ring { Spot }
import ./helpers {
  appetite, dial_color, is_announced, nerves, open_page, press_at, reaction, sea, tally, untouched,
  white,
}

with test_tabs

const at_peace = "Every pulse meets another."

fn button(tab: BrowserTab) -> Text { tab.texts(css(".twirl")).join("") }

fn open_twirling(time: Duration) -> BrowserTab {
  tab = open_page()
  tab.click("Twirl it")
  wait(time)
  expect nerves(tab)[0] == "2 pulses are circling." and button(tab) == "Calm it"
  tab
}

// The cells that the diagram shows as firing.
fn firing(tab: BrowserTab) -> List<Spot> {
  ring.all_spots.filter(spot => dial_color(tab, spot, share: 0.825) == white)
}

// Waits, and looks at the instruments after every frame.
fn stays_at_peace(tab: BrowserTab, time: Duration) {
  always(() => nerves(tab)[0] == at_peace, () => wait(time))
}

test "Calm it works at once, the head beats again, and nothing circles in the next minute" {
  set_time_limit(5m)
  tab = open_twirling(10s)
  notes = tab.texts(css("footer button", showing: "Notes"))
  tab.click("Calm it")
  expect button(tab) == "Calming…"
  wait(200ms)
  expect nerves(tab)[0] == at_peace and button(tab) == "Calming…"
  wait(800ms)
  expect button(tab) == "Twirl it" and firing(tab) == [20, 100]
  stays_at_peace(tab, 1m)
  expect reaction(tab) == untouched and tab.texts(css("footer button", showing: "Notes")) == notes
}

test "in slow motion the pulses travel no farther, and calming takes two seconds" {
  set_time_limit(3m)
  tab = open_twirling(10s)
  tab.click("Slow motion")
  tab.set_frame_rate(10)
  expect firing(tab).size == 2
  tab.press("c")
  for _ in 0..6 {
    wait(200ms)
    expect firing(tab) == []
  }

  wait(300ms)
  expect button(tab) == "Calming…"
  wait(1s)
  expect button(tab) == "Twirl it" and firing(tab) == [8, 112]
}

test "a double click calms it, even a slow one, and it can then be twirled again" {
  set_time_limit(3m)
  tab = open_twirling(4s)
  if each(true, false) {
    tab.double_click("Calm it")
  } else {
    tab.click("Calm it")
    wait(400ms)
    tab.click("Calming…")
  }

  wait(200ms)
  stays_at_peace(tab, 4.8s)
  tab.click("Twirl it")
  expect becomes_true(4s, () => nerves(tab)[0].ends_with(" circling."))
}

test "once it's calmed it smells its supper at once, and eats it" {
  set_time_limit(4m)
  tab = open_twirling(4s)
  tab.click("Food")
  press_at(tab, sea, 150.0, 600.0)
  expect appetite(tab) == "Too dizzy to eat."
  tab.click("Calm it")
  wait(200ms)
  expect appetite(tab) == "It smells food."
  stays_at_peace(tab, 39.8s)
  expect tally(tab) == "Eaten: 1. Dissolved: 0. In the water: 0."
}

test "calming doesn't shorten a startle, or change the last touch" {
  set_time_limit(3m)
  tab = open_twirling(4s)
  tab.press("4")
  press_at(tab, sea, 150.0, 600.0)
  for key in ["3", "t"] { tab.press(key) }
  wait(1s)
  tab.click("Calm it")
  wait(3s)
  expect nerves(tab)[0] == at_peace and appetite(tab) == "Too startled to eat."
  wait(2s)
  expect appetite(tab) == "It smells food." and reaction(tab)[1] == "Too rough! It flinched."
}

test "C ends a pause and calms it, and while it's calming C only ends a pause" {
  set_time_limit(3m)
  tab = open_twirling(4s)
  tab.press("p")
  wait(5s)
  tab.press("c")
  expect tab.attribute("Pause", "aria-pressed") == "false"
  wait(200ms)
  expect nerves(tab)[0] == at_peace

  tab.press("p")
  wait(1s)
  expect button(tab) == "Calming…"
  tab.press("c")
  expect tab.attribute("Pause", "aria-pressed") == "false"
  wait(400ms)
  expect button(tab) == "Twirl it"
  stays_at_peace(tab, 3s)
}

test "left alone it circles for three minutes, and all that time the button says Calm it" {
  set_time_limit(10m)
  tab = open_twirling(4s)
  always(() => nerves(tab)[0] != at_peace and button(tab) == "Calm it", () => wait(171s))
  always(
    () => button(tab) == if nerves(tab)[0] == at_peace { "Twirl it" } else { "Calm it" },
    () => { wait(20s) },
  )

  expect nerves(tab)[0] == at_peace
}

test "a finger that's held down is felt while it's calming" {
  set_time_limit(3m)
  tab = open_twirling(4s)
  (x, y) = helpers.dial_point(tab, 90)
  tab.finger_down(helpers.dial, x, y)
  wait(200ms)
  expect reaction(tab)[2] == "Strength 30, where it could bear 15"
  tab.press("c")
  for tolerance in [18, 21] {
    wait(200ms)
    expect button(tab) == "Calming…"
    expect reaction(tab)[2] == "Strength 30, where it could bear {tolerance}"
  }
}

test "in slow motion, a tap just before Calm it is felt, and its pulses stop with the others" {
  set_time_limit(15m)
  tab = open_page(frame_rate: 20)
  wait(150ms)
  tab.click("Twirl it")
  wait(4s + 50ms * each(0..16))
  tab.press("s")
  wait(1s)
  for key in ["t", "c", "s"] { tab.press(key) }
  expect button(tab) == "Calming…"
  tab.set_frame_rate(4)
  wait(5s)
  expect nerves(tab)[0] == at_peace
  expect reaction(tab)[1..] == ["That tickles! It flinched.", "Strength 30, where it could bear 15"]
}

test "a poke that has waited through a pause is felt, and Calm it stops its pulses" {
  set_time_limit(3m)
  tab = open_twirling(4s)
  for key in ["3", "t", "p"] { tab.press(key) }
  wait(2s)
  tab.press("c")
  expect tab.attribute("Pause", "aria-pressed") == "false"
  wait(1s)
  expect nerves(tab)[0] == at_peace and reaction(tab)[1] == "Too rough! It flinched."
}

test "a tap just before Calm it and one just after are both felt, in that order" {
  set_time_limit(3m)
  tab = open_twirling(4s)
  for key in ["3", "t", "c", "1", "t"] { tab.press(key) }
  wait(200ms)

  // The announcement is the poke's doing, and the last touch is the feather's.
  expect button(tab) == "Calming…" and is_announced(tab, "Ticklish")
  expect reaction(tab)[1..] == ["Too light to startle it.", "Strength 5, where it could bear 15"]
}
