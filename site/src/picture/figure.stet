// The animal's shape at one moment, as the camera sees it.
import math { tau }
import ../animal/body { Pose }
import ../animal/ring { Spot }
import ../animal/shape { Rib, Vector }
import ../tank { Tank }
import ./camera { Camera, Clearing, Point }

const frill_count = 23.0

// A touch this near to a rib lands on it. That covers the back, and a little water round the edge.
const touch_reach = 0.3

pub data Figure { camera: Camera, pose: Pose, curls: List<F64> }

pub fn Figure.new(tank: Tank, clearing: Clearing) -> Figure {
  skirt = tank.slug.skirt
  between = List.filled_by(ring.size, spot => {
    skirt.last_curls[spot] + (skirt.curls[spot] - skirt.last_curls[spot]) * tank.blend
  })

  Figure { camera: Camera { focus: tank.focus, clearing }, pose: tank.pose(), curls: between }
}

// Where a point of the animal is on the canvas.
pub fn Figure.project(self, point: Vector) -> Vector {
  @camera.project(@pose.position + @pose.attitude.rotate(point))
}

// A smooth curve along the muscles' curls, which is a quadratic B-spline.
fn Figure.curl_at(self, place: F64) -> F64 {
  spot = place.round().to_int_clamped().floor_mod(ring.size)
  past = place - place.round()
  @curls[ring.counterclockwise_of(spot)] * (0.5 - past) * (0.5 - past) / 2.0
    + @curls[spot] * (0.75 - past * past)
    + @curls[ring.clockwise_of(spot)] * (0.5 + past) * (0.5 + past) / 2.0
}

// A rib as it's drawn. The edge is too long to lie flat, so it buckles into frills. `frill` is how
// far that moves this rib's tip.
pub data Pleat { rib: Rib, curl: F64, frill: Vector }

pub fn Figure.pleat(self, place: F64) -> Pleat {
  rib = shape.rib_at(place)
  curl = @curl_at(place)
  angle = tau * place / F64(ring.size)
  phase = frill_count * angle + 0.9 * (3.0 * angle).sin() + 0.5 * (8.0 * angle).cos() + 0.6 * curl
  swell = phase.sin()

  // Swaying sideways twice in each frill rounds it into a lobe.
  sway = shape.up.cross(rib.outward) * (-0.028 * (2.0 * phase).sin())
  Pleat {
    rib: Rib { ..rib, length: rib.length * (1.0 + 0.065 * swell) },
    curl,
    frill: sway + shape.up * (0.085 * (phase + 0.5).sin()),
  }
}

pub fn Pleat.point(self, fraction: F64) -> Vector {
  @rib.point(@curl, fraction) + @frill * (fraction * fraction * fraction)
}

// Where the skirt's edge is on the canvas.
pub fn Figure.edge(self, place: F64) -> Vector { @project(@pleat(place).point(1.0)) }

// The spot whose rib is nearest to a pixel, or none if that's in open water.
pub fn Figure.spot_under(self, pixel: Point) -> Spot? {
  var nearest: Spot? = none
  var least = touch_reach * @camera.scale()
  for spot in 0..ring.size {
    for step in 0..=10 {
      point = shape.ribs[spot].point(@curls[spot], F64(step) / 10.0)
      distance = (@project(point).xy() - pixel).length()
      if distance < least {
        nearest = spot
        least = distance
      }
    }
  }

  nearest
}
