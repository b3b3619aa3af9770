// The view from above. It turns places in the sea into pixels of the canvas.
import vectors { vec2, vec3 }
import ../animal/shape { Vector }

pub type Point = vectors.Vec2<F64>

const eye_height = 10.0

// The view leans a little from the vertical, so that the ripples show in outline.
const lean: Point = vec2(0.42.cos(), 0.42.sin())

pub data Camera { focus: Vector, width: F64, height: F64 }

// The panels are below the animal in a tall window, and beside it in a wide one.
fn Camera.is_tall(self) -> Bool { @height >= @width }

// The pixels in one unit, at the animal's depth. The animal fits whichever way it faces.
pub fn Camera.scale(self) -> F64 {
  if @is_tall() { min(@width / 3.8, @height / 6.2) } else { min(@width / 6.2, @height / 3.9) }
}

pub fn Camera.center(self) -> Point {
  vec2(@width / 2.0, @height * (if @is_tall() { 0.41 } else { 0.5 }))
}

// The result's z is how far the point is toward the eye, by which things are put in order.
pub fn Camera.project(self, point: Vector) -> Vector {
  offset = point - @focus
  leaned = vec2(offset.y, offset.z).rotate(lean)
  nearness = eye_height / (eye_height - leaned.y)
  pixel = @center() + vec2(offset.x, leaned.x) * (@scale() * nearness)
  vec3(pixel.x, pixel.y, leaned.y)
}
