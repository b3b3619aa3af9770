// The pieces that make up the picture of the animal.
import math { pi, tau }
import random
import vectors { vec3 }
import ../animal/ring
import ../animal/shape { Vector }
import ../animal/skin { Trust }
import ./figure { Figure }
import ./mesh { Piece, Strand }

const pleats_per_cell = 3
const pleat_count = pleats_per_cell * ring.size

// Where the skirt is cut into bands, from its root to its edge. The last band is the hem.
const bands = [0.0, 0.46, 0.76, 0.94, 1.0]

pub fn pieces(figure: Figure, trust: [Trust], seconds: F64) -> List<Piece> {
  var all = List<Piece>()
  add_skirt(edit all, figure, trust)
  add_trunk(edit all, figure)
  for side in [-1.0, 1.0] { add_horn(edit all, figure, side, seconds) }
  for plume in 0..7 {
    add_gill(edit all, figure, tau * (F64(plume) + 0.5) / 7.0, seconds)
  }

  all
}

fn add_skirt(edit all: List<Piece>, figure: Figure, trust: [Trust]) {
  rows = List.filled_by(pleat_count, number => {
    pleat = figure.pleat(F64(number) / F64(pleats_per_cell))
    bands.map(fraction => pleat.point(fraction))
  })

  corners = mesh.corners(figure, rows, (_, band) => 0.42 * bands[band] - 0.22)
  facets = mesh.facets(corners, (number, band) => {
    if band == bands.size - 1 { return :hem }
    :flesh(gold_at(trust, number))
  })

  for facet in facets { all.push(:facet(facet)) }
}

// A pleat's color is a blend of those of the cells on either side of it.
fn gold_at(trust: [Trust], pleat: Int) -> mesh.Gold {
  (spot, past) = (pleat / pleats_per_cell, pleat % pleats_per_cell)
  blended = trust[spot] * (pleats_per_cell - past) + trust[ring.clockwise_of(spot)] * past
  blended * mesh.full_gold / (skin.full_trust * pleats_per_cell)
}

// `along` is an angle from the head to the tail, and `around` one from the right side over the
// back.
fn trunk_point(along: F64, around: F64) -> Vector {
  girth = along.sin().abs().pow(0.8)

  // The back is domed, and the foot is nearly flat.
  thickness = if around < pi { 0.26 } else { 0.07 }
  vec3(
    (shape.half_length + 0.015) * along.cos(),
    (shape.half_width + 0.012) * along.sin() * around.cos(),
    thickness * girth * around.sin(),
  )
}

const trunk_rows = 22

fn trunk_angle(row: Int) -> F64 { tau * F64(row) / F64(trunk_rows) }

const trunk: List<List<Vector>> = List.filled_by(trunk_rows, around => {
  List.filled_by(19, along => trunk_point(pi * (F64(along) + 0.01) / 18.02, trunk_angle(around)))
})

data Freckle { at: Vector, width: F64 }

const freckles = scatter_freckles()

fn scatter_freckles() -> List<Freckle> {
  var rng = random.new(7), scattered = List<Freckle>()
  for _ in 0..90 {
    at = trunk_point((1.9 * rng.float() - 0.95).acos(), 0.45 + 2.25 * rng.float())
    scattered.push(Freckle { at, width: 0.008 + 0.026 * rng.float().powi(3) })
  }

  scattered
}

fn add_trunk(edit all: List<Piece>, figure: Figure) {
  // It darkens toward the crease where it meets the skirt.
  corners = mesh.corners(figure, trunk, (around, _) => 0.3 * trunk_angle(around).sin().abs() - 0.17)
  for facet in mesh.facets(corners, (_, _) => :flesh(0)) {
    // The rest are on the far side.
    if facet.is_clockwise() { all.push(:facet(facet)) }
  }

  for freckle in freckles {
    end = freckle.at + vec3(freckle.width / 3.0, 0.0, 0.0)
    all.push(strand(figure, freckle.at, end, freckle.width, "#ffe3cdb0"))
  }
}

// One of the two ribbed horns on the head, with which it smells.
fn add_horn(edit all: List<Piece>, figure: Figure, side: F64, seconds: F64) {
  widths = [0.06, 0.052, 0.048, 0.07, 0.088, 0.094, 0.088, 0.074, 0.056, 0.034]
  nod = 0.008 * (1.7 * seconds + side).sin()
  var at = vec3(0.74, 0.085 * side, 0.17)
  for joint, width in widths {
    next = at + vec3(0.03 + nod, side * (0.012 + 0.002 * F64(joint)), 0.03)
    color: Literal = if joint < 3 {
      "#ff7a52"
    } else if joint % 2 == 0 {
      "#ffa94d"
    } else {
      "#ffe2b0"
    }

    all.push(strand(figure, at, next, width, color))
    at = next
  }
}

// One feather of the rosette of gills, near the tail.
fn add_gill(edit all: List<Piece>, figure: Figure, angle: F64, seconds: F64) {
  var at = vec3(-0.52, 0.0, 0.24)
  for joint in 0..7 {
    reach = F64(joint) / 6.0
    bearing = angle + 0.45 * reach * (2.1 * seconds + 2.0 * angle - 2.0 * reach).sin()
    outward = vec3(bearing.cos(), bearing.sin(), 0.0)
    next = at + outward * 0.042 + vec3(-0.018 * reach, 0.0, 0.04 * (1.0 - reach))
    barb = shape.up.cross(outward) * (0.05 * (2.7 * reach).sin())
    all.push(strand(figure, at, next + barb, 0.016, "#ffbfa3"))
    all.push(strand(figure, at, next - barb, 0.016, "#ffbfa3"))
    all.push(strand(figure, at, next, 0.024 - 0.01 * reach, "#fff1e2"))
    at = next
  }
}

fn strand(figure: Figure, from: Vector, to: Vector, width: F64, color: Literal) -> Piece {
  :strand(Strand { from: figure.project(from), to: figure.project(to), width, color })
}
