// A solid is drawn as many small pieces, from the farthest to the nearest.
import vectors { vec3 }
import ../animal/shape { Vector }
import ./figure { Figure }

// `tone` runs from 0 for deep shade to 1 for a highlight.
pub data Corner { at: Vector, tone: F64 }

// Flesh turns from scarlet to gold where the animal is used to being stroked.
pub const full_gold = 24

pub type Gold = Int where 0 <= it <= full_gold
pub type Dye = flesh(Gold) | hem

pub data Facet { a: Corner, b: Corner, c: Corner, d: Corner, dye: Dye }

// Whether its corners run clockwise on the canvas, which tells one side of it from the other.
pub fn Facet.is_clockwise(self) -> Bool { (@c.at - @a.at).xy().cross((@d.at - @b.at).xy()) > 0.0 }

// A line with round ends. Its width is in the sea's units.
pub data Strand { from: Vector, to: Vector, width: F64, color: Literal }

pub type Piece = facet(Facet) | strand(Strand)

pub fn Piece.height(self) -> F64 {
  match self {
    :facet(facet) => (facet.a.at.z + facet.c.at.z) / 2.0

    // A strand that lies on a facet has to be drawn after it.
    :strand(strand) => strand.to.z + 0.04
  }
}

const light: Vector = vec3(-0.4, -0.52, 0.755)

// Lights a grid of points, in which each row is a line across the surface and the last row joins
// the first. `pallor` is added to the tone, given a row and a position in it.
pub fn corners(
  figure: Figure,
  rows: [List<Vector>],
  pallor: fn(Int, Int) -> F64,
) -> List<List<Corner>> {
  own_light = figure.pose.attitude.inverse().rotate(light)
  List.filled_by(rows.size, r => {
    row = rows[r]
    before = rows[(r + rows.size - 1) % rows.size]
    after = rows[(r + 1) % rows.size]
    List.filled_by(row.size, i => {
      across = row[min(i + 1, row.size - 1)] - row[max(i - 1, 0)]
      facing = across.cross(after[i] - before[i])

      // The flesh is translucent, so it's lit from either side.
      lit = facing.dot(own_light).abs() / max(facing.length(), 0.000000001)
      Corner { at: figure.project(row[i]), tone: 0.08 + lit * (0.3 + 0.24 * lit) + pallor(r, i) }
    })
  })
}

// Covers a grid of corners with facets. `dye` is given a row, and a position in it.
pub fn facets(rows: [List<Corner>], dye: fn(Int, Int) -> Dye) -> List<Facet> {
  var all = List<Facet>()
  for r, row in rows {
    next = rows[(r + 1) % rows.size]
    for i in 1..row.size {
      all.push(Facet { a: row[i - 1], b: row[i], c: next[i], d: next[i - 1], dye: dye(r, i) })
    }
  }

  all
}
