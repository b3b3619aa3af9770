// What ends a stroke, and what doesn't.
import test_tabs { wait }
import ./helpers { dial, open_page, reaction, sea, untouched }

with test_tabs

type Pointer = mouse | finger

// A click is over before the first tick, and the others come after it.
type Ending = click | release | menu | interruption | leaving_the_tab

test "however a stroke ends, it touches no more, on the animal and on the diagram" {
  set_time_limit(5m)
  tab = open_page()
  (target, x, y) = each((sea, 694.0, 470.0), (dial, 190.0, 105.0))
  (pointer, ending) = each(
    (Pointer.mouse, Ending.click),
    (Pointer.mouse, Ending.release),
    (Pointer.mouse, Ending.menu),
    (Pointer.mouse, Ending.leaving_the_tab),
    (Pointer.finger, Ending.interruption),
    (Pointer.finger, Ending.leaving_the_tab),
  )
  match pointer {
    :mouse => {
      tab.point_at(target, x, y)
      tab.pointer_down()
    }
    :finger => tab.finger_down(target, x, y)
  }

  if ending != :click { wait(200ms) }
  match ending {
    :click | :release => tab.pointer_up()
    :menu => tab.fire_event(target, "contextmenu")
    :interruption => tab.cancel_touch()
    :leaving_the_tab => {
      tab.hide()
      tab.show()
    }
  }

  // A second touch would have found that the spot could bear more.
  wait(1.2s)
  expect reaction(tab)[2] == "Strength 30, where it could bear 15"
}

test "an interruption ends every finger's stroke" {
  set_time_limit(2m)
  tab = open_page()
  tab.finger_down(sea, 694.0, 470.0)
  tab.finger_down(sea, 374.0, 470.0, finger: 2)
  wait(400ms)
  tab.cancel_touch()
  before = reaction(tab)
  wait(1s)
  expect before != untouched and reaction(tab) == before
}

// A phone sends contextmenu for a long press, and opens no menu over a canvas.
test "a finger that's held goes on stroking when the browser asks about a menu" {
  set_time_limit(2m)
  tab = open_page()
  tab.finger_down(dial, 190.0, 105.0)
  wait(200ms)
  tab.fire_event(dial, "contextmenu")
  wait(1s)
  expect reaction(tab)[1] == "It's used to that here."
}
