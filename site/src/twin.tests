// A page test can't read the page's tank. So it keeps a twin of it, which says where on the canvas
// to look for the animal and its food.
import test_tabs { BrowserTab, TestColor }
import vectors { vec2 }
import ./animal/shape { Vector }
import ./helpers { clearing_of, press_at, sea, slowest_frame_rate }
import ./picture/figure { Figure }
import ./tank { Tank }

// `tab` has to be fresh from `open_paused`. Then the methods here act on both, and keep them in
// step.
pub data Twin { tab: BrowserTab, tank: Tank = Tank() }

// The page mustn't be paused by now.
pub fn Twin.wait(edit self, time: Duration) {
  test_tabs.wait(time)
  for _ in 0..time.ms() * slowest_frame_rate / 1000 { @tank.advance(1.0 / F64(slowest_frame_rate)) }
}

pub fn Twin.twirl(edit self) {
  @tab.click("Twirl it")
  @tank.twirl()
}

// Chooses Food and presses a pixel of the sea. It returns the morsel's place.
pub fn Twin.drop_food(edit self, x: F64, y: F64) -> Vector {
  @tab.click("Food")
  press_at(@tab, sea, x, y)
  place = @tank.place_for_food(:canvas(vec2(x, y), clearing_of(@tab))) else panic("no place")
  expect @tank.drop(place)
  place
}

pub fn Twin.figure(self) -> Figure { Figure(@tank, clearing_of(@tab)) }

// What the page shows at a place in the sea.
pub fn Twin.color_over(self, place: Vector) -> TestColor {
  at = @figure().camera.project(place)
  @tab.color_at(sea, at.x, at.y)
}
