import test_tabs { css, open_tab, wait }

with test_tabs

test "a scarlet animal swims in the middle of blue water" {
  tab = open_tab("/")
  wait(100ms)
  animal = tab.color_at(css("#sea"), 690.0, 460.0)
  water = tab.color_at(css("#sea"), 100.0, 400.0)
  expect animal.r > 120 and animal.r > 2 * animal.g and animal.r > 2 * animal.b
  expect water.b > water.r
}

test "the sea floor slides by as it swims" {
  tab = open_tab("/")
  tab.set_frame_rate(5)
  wait(200ms)
  before = List.filled_by(8, i => tab.color_at(css("#sea"), 200.0, 100.0 + 80.0 * F64(i)))
  wait(1s)
  after = List.filled_by(8, i => tab.color_at(css("#sea"), 200.0, 100.0 + 80.0 * F64(i)))
  expect after != before and after.all(color => color.a == 255)
}
