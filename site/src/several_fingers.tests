// Each finger is a touch of its own.
import test_tabs { wait }
import ./helpers {
  click_at, dial, dial_point, is_being_touched, open_page, reaction, sea, trusting_left,
}

with test_tabs

test "a second finger doesn't end the first one's stroke" {
  set_time_limit(2m)
  tab = open_page()
  (left, right) = (dial_point(tab, 90), dial_point(tab, 30))
  tab.finger_down(dial, left.0, left.1)
  tab.finger_down(dial, right.0, right.1, finger: 2)
  wait(400ms)
  tab.finger_up(finger: 2)
  wait(4s)
  expect reaction(tab) == trusting_left
}

test "two fingers press, move and lift separately, on either canvas" {
  set_time_limit(2m)
  tab = open_page()
  tab.press("1")
  places = [
    each((sea, 554.0, 210.0, "left"), (dial, 22.0, 105.0, "left")),
    each((sea, 694.0, 470.0, "right"), (dial, 190.0, 105.0, "right")),
  ]
  for i, (target, x, y, _) in places { tab.finger_down(target, x, y, finger: i + 1) }
  (lifted, kept) = each((0, 1), (1, 0))
  (target, x, y, _) = places[lifted]
  tab.finger_move(target, x + 4.0, y, finger: lifted + 1)
  wait(200ms)
  tab.finger_up(finger: lifted + 1)
  wait(200ms)
  expect is_being_touched(tab) and reaction(tab)[0].contains(places[kept].3)
  tab.finger_up(finger: kept + 1)
  expect not is_being_touched(tab)
}

test "a click or a key doesn't end a finger's stroke" {
  set_time_limit(2m)
  tab = open_page()
  tab.finger_down(dial, 22.0, 105.0)
  click_at(tab, dial, 190.0, 105.0)
  tab.press("t")
  wait(400ms)
  expect is_being_touched(tab) and reaction(tab)[0] == "Last touch: left side"
}
