// The view from above. It turns places in the sea into pixels of the canvas.
import vectors { vec2, vec3 }
import ../animal/shape { Vector }

pub type Point = vectors.Vec2<F64>

pub const eye_height = 10.0

// The view leans a little from the vertical, so that the ripples show in outline.
const lean: Point = vec2(0.42.cos(), 0.42.sin())

// How far from the focus a level animal's hem is seen to reach, whichever way it swims.
// test/layout_faults.mjs has two numbers that are worked out from these.
const reach_aside = 1.92
const reach_up = 1.7
const reach_down = 1.87

// The part of the canvas that's kept clear for the animal, in pixels.
pub data Clearing { corner: Point, size: Point }

pub data Camera { focus: Vector, clearing: Clearing }

// The pixels in one unit, at the animal's depth. The animal fits whichever way it faces.
pub fn Camera.scale(self) -> F64 {
  min(@clearing.size.x / (2.0 * reach_aside), @clearing.size.y / (reach_up + reach_down))
}

pub fn Camera.center(self) -> Point {
  @clearing.corner + @clearing.size.times(vec2(0.5, reach_up / (reach_up + reach_down)))
}

// The result's z is how far the point is toward the eye, by which things are put in order.
pub fn Camera.project(self, point: Vector) -> Vector {
  offset = point - @focus
  leaned = vec2(offset.y, offset.z).rotate(lean)
  nearness = eye_height / (eye_height - leaned.y)
  pixel = @center() + vec2(offset.x, leaned.x) * (@scale() * nearness)
  vec3(pixel.x, pixel.y, leaned.y)
}

// The place at the focus's depth that's seen at a pixel. There's none above the horizon, which is
// over 22 units up the canvas.
pub fn Camera.place_under(self, pixel: Point) -> Vector? {
  seen = (pixel - @center()) / @scale()
  below_horizon = eye_height * lean.x + seen.y * lean.y
  if below_horizon <= 0.0 { return none }
  @focus + vec3(seen.x * lean.x, seen.y, 0.0) * (eye_height / below_horizon)
}

test "the place under a pixel is drawn at that pixel" {
  clearing = Clearing { corner: vec2(20.0, 70.0), size: vec2(320.0, 900.0) }
  lens = Camera { focus: vec3(7.0, -3.0, 0.0), clearing }
  pixel = vec2(each(0.0, 150.0, 2000.0), each(-900.0, 0.0, 500.0, 4000.0))
  place = lens.place_under(pixel) else panic("that's below the horizon")
  expect place.z == 0.0 and (lens.project(place).xy() - pixel).length() < 1e-6
  expect lens.place_under(vec2(0.0, -1400.0)) is none
}
