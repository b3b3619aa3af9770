// What ends a stroke, and what doesn't.
import test_tabs { wait }
import ./helpers { click_at, dial, open_page, reaction, sea, untouched }

with test_tabs

type Ending = release | menu | leaving

test "however the mouse stops, its stroke ends, on the animal and on the diagram" {
  set_time_limit(2m)
  tab = open_page()
  (target, x, y) = each((sea, 694.0, 470.0), (dial, 190.0, 105.0))
  tab.point_at(target, x, y)
  tab.pointer_down()
  wait(200ms)
  match each(Ending.all) {
    :release => tab.pointer_up()
    :menu => tab.fire_event(target, "contextmenu")
    :leaving => {
      tab.hide()
      tab.show()
    }
  }

  wait(1s)
  expect reaction(tab)[2] == "Strength 30, where it could bear 15"
}

test "letting go ends a stroke, on the animal and on the diagram" {
  set_time_limit(2m)
  tab = open_page()
  (target, x, y) = each((sea, 694.0, 470.0), (dial, 190.0, 105.0))
  click_at(tab, target, x, y)
  wait(1s)
  expect reaction(tab)[2] == "Strength 30, where it could bear 15"
}

test "a stroke on the diagram ends if it's interrupted, or if the visitor leaves the tab" {
  set_time_limit(2m)
  tab = open_page()
  tab.finger_down(dial, 190.0, 105.0)
  wait(200ms)
  if each(true, false) {
    tab.cancel_touch()
  } else {
    tab.hide()
    tab.show()
  }

  // A second touch would have found that the spot could bear more.
  wait(1s)
  expect reaction(tab)[2] == "Strength 30, where it could bear 15"
}

test "a touch that's interrupted stops stroking" {
  set_time_limit(2m)
  tab = open_page()
  tab.finger_down(sea, 694.0, 470.0)
  tab.finger_down(sea, 374.0, 470.0, finger: 2)
  wait(400ms)
  tab.cancel_touch()
  before = reaction(tab)
  wait(1s)
  expect before != untouched and reaction(tab) == before
}

// A phone sends contextmenu for a long press, and opens no menu over a canvas.
test "a finger that's held goes on stroking when the browser asks about a menu" {
  set_time_limit(2m)
  tab = open_page()
  tab.finger_down(dial, 190.0, 105.0)
  wait(200ms)
  tab.fire_event(dial, "contextmenu")
  wait(1s)
  expect reaction(tab)[1] == "It's used to that here."
}
