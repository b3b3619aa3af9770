// What the two canvases show.
import test_tabs { TestColor, wait }
import ./helpers { clearing_of, dial_color, open_page, open_paused, sea, white }
import ./picture/figure { Figure }
import ./tank { Tank }

with test_tabs

test "a scarlet animal swims in the middle of blue water" {
  set_time_limit(2m)
  tab = open_page(frame_rate: 10)
  animal = tab.color_at(sea, 664.0, 410.0)
  water = tab.color_at(sea, 100.0, 400.0)
  expect animal.r > 120 and animal.r > 2 * animal.g and animal.r > 2 * animal.b
  expect water.b > water.r
}

test "the sea floor slides by as it swims" {
  set_time_limit(2m)
  tab = open_page()
  before = List.filled_by(8, i => tab.color_at(sea, 200.0, 100.0 + 80.0 * F64(i)))
  wait(1s)
  after = List.filled_by(8, i => tab.color_at(sea, 200.0, 100.0 + 80.0 * F64(i)))
  expect after != before and after.all(color => color.a == 255)
}

test "with reduced motion it opens paused, and both pictures show the pulses where they are" {
  set_time_limit(2m)
  tab = open_paused()

  // It opens 89 ticks after the first beat, which is 41 after the third and 17 after the fourth.
  figure = Figure(Tank(), clearing_of(tab))
  for spot in [17, 41, 79, 103] {
    expect dial_color(tab, spot) == white
    at = figure.edge(F64(spot))
    expect tab.color_at(sea, at.x, at.y) == TestColor { r: 242, g: 255, b: 255, a: 255 }
  }

  for resting in [8, 16, 104, 112] { expect dial_color(tab, resting).b > 150 }
  for ready in [7, 18, 102, 113] { expect dial_color(tab, ready).b < 110 }
}
