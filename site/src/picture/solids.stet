// Paints a mesh with smooth shading. A 2D canvas has none, so each dye is one gradient from shade
// to highlight, which is stretched over a facet until it matches the tones of the corners.
import browser
import vectors { vec2 }
import ./camera { Point }
import ./dyes { Dyes, Ramp }
import ./mesh { Facet, Piece, Strand }

pub fn paint(pen: CanvasRenderingContext2D, palette: Dyes, pieces: [Piece], scale: F64) {
  heights = pieces.map(piece => (piece.height() * 100000.0).to_int_clamped(-1000000, 1000000))
  pen.line_cap = :round
  for index in List.filled_by(pieces.size, i => i).sorted_by(i => heights[i]) {
    match pieces[index] {
      :facet(facet) => paint_facet(pen, palette.ramp(facet.dye), facet)
      :strand(strand) => paint_strand(pen, strand, scale)
    }
  }
}

fn paint_facet(pen: CanvasRenderingContext2D, ramp: Ramp, facet: Facet) {
  Facet { a, b, c, d, .. } = facet
  outward = (b.at + c.at - a.at - d.at).xy()
  along = (c.at + d.at - a.at - b.at).xy()
  trace_outline(pen, facet, overlap(outward), overlap(along))

  // A plain fill is much quicker, and on a narrow or evenly lit facet it looks the same.
  tone = (a.tone + b.tone + c.tone + d.tone) / 4.0
  if facet.dye == :hem or max((a.tone - c.tone).abs(), (b.tone - d.tone).abs()) < 0.025 {
    pen.fill_style = ramp.shade(tone)
    pen.fill()
    return
  }

  slope =
    slope_of(outward, b.tone + c.tone - a.tone - d.tone, along, c.tone + d.tone - a.tone - b.tone)
  span = slope / slope.length_squared()
  start = (a.at + b.at + c.at + d.at).xy() / 4.0 - span * tone
  pen.set_transform(span.x, span.y, -span.y, span.x, start.x, start.y)
  pen.fill_style = ramp.gradient
  pen.fill()
  pen.reset_transform()
}

// Facets overlap by a part of a pixel, or the water would show through their seams.
fn overlap(direction: Point) -> Point { direction * (0.6 / max(direction.length(), 0.001)) }

fn trace_outline(pen: CanvasRenderingContext2D, facet: Facet, out: Point, along: Point) {
  pen.begin_path()
  pen.move_to(facet.a.at.x - out.x - along.x, facet.a.at.y - out.y - along.y)
  pen.line_to(facet.b.at.x + out.x - along.x, facet.b.at.y + out.y - along.y)
  pen.line_to(facet.c.at.x + out.x + along.x, facet.c.at.y + out.y + along.y)
  pen.line_to(facet.d.at.x - out.x + along.x, facet.d.at.y - out.y + along.y)
}

// How fast the tone rises per pixel, given how much it rises along two lines. It's never zero.
fn slope_of(u: Point, u_rise: F64, v: Point, v_rise: F64) -> Point {
  slope = vec2(u_rise * v.y - v_rise * u.y, v_rise * u.x - u_rise * v.x) / u.cross(v)
  if 0.00000001 < slope.length_squared() < 1.0 { slope } else { vec2(0.0001, 0.0) }
}

expect slope_of(vec2(2.0, 0.0), 0.5, vec2(4.0, 4.0), 0.5) == vec2(0.25, -0.125)
expect slope_of(vec2(2.0, 0.0), 0.5, vec2(4.0, 0.0), 0.5) == vec2(0.0001, 0.0)

fn paint_strand(pen: CanvasRenderingContext2D, strand: Strand, scale: F64) {
  pen.stroke_style = strand.color
  pen.line_width = strand.width * scale
  pen.begin_path()
  pen.move_to(strand.from.x, strand.from.y)
  pen.line_to(strand.to.x, strand.to.y)
  pen.stroke()
}
