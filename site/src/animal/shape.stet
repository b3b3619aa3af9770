// The animal's measurements. It faces along x, its right side is toward y, and its back is toward
// z.
import math { tau }
import vectors { vec3 }
import ./ring

pub type Vector = vectors.Vec3<F64>

pub const zero: Vector = vec3(0.0, 0.0, 0.0)
pub const up: Vector = vec3(0.0, 0.0, 1.0)

// Along each axis, it's no longer than this.
pub fn is_within(vector: Vector, most: F64) -> Bool {
  vector.x.abs() <= most and vector.y.abs() <= most and vector.z.abs() <= most
}

pub const half_length = 0.92
pub const half_width = 0.26

// It's the front tip of the body.
pub const mouth: Vector = vec3(half_length, 0.0, 0.0)

// A line across the skirt, from its root on the body to its edge.
pub data Rib { root: Vector, outward: Vector, length: F64 }

// `place` is a spot on the nerve ring, or lies between two.
pub fn rib_at(place: F64) -> Rib {
  angle = tau * place / F64(ring.size)
  (ahead, aside) = (angle.cos(), angle.sin())

  // The skirt narrows to a veil in front of the head.
  veil = max(ahead, 0.0).powi(6)
  Rib {
    root: vec3(half_length * ahead, half_width * aside, 0.0),
    outward: vec3(ahead - 0.18 * aside * aside, 1.25 * aside, 0.0).normalize_or_zero(),
    length: 0.74 + 0.16 * aside * aside - 0.14 * veil,
  }
}

// There's a rib for each nerve cell.
pub const ribs: List<Rib> = List.filled_by(ring.size, spot => rib_at(F64(spot)))

// From the front of the flat skirt to the back.
pub const length = ribs[ring.head].tip(0.0).x - ribs[ring.size / 2].tip(0.0).x

// The point that's this `fraction` of the way to the edge. `curl` is the angle through which the
// whole rib bends toward the back, in radians.
pub fn Rib.point(self, curl: F64, fraction: F64) -> Vector {
  // The rib is an arc of a circle, and this is the arc's chord.
  slope = curl * fraction / 2.0
  rise = slope.sin()
  chord = @length * fraction * (if slope.abs() < 0.001 { 1.0 } else { rise / slope })
  @root + (@outward * slope.cos() + up * rise) * chord
}

pub fn Rib.tip(self, curl: F64) -> Vector { @point(curl, 1.0) }
