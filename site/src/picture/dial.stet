// A diagram of the nerve ring that holds still, with the head at the top. Earlier firings drift in
// toward its middle, so pulses that cancel draw an arch, and one that circles draws a spiral.
import browser
import math { tau }
import vectors { vec2 }
import ../animal/nose
import ../animal/ring { Ring, Spot }
import ../animal/skin { Skin }
import ../tank { Tank }
import ../wake { Flash }
import ./camera { Point }
import ./lights

// The dial's own radius is 1.
const ring_radius = 0.78
const trust_height = 0.16

fn direction(spot: Spot) -> Point {
  angle = tau * F64(spot) / F64(ring.size)
  vec2(angle.sin(), -angle.cos())
}

// The spot for a point that's this far from the dial's middle. Ahead is up.
pub fn spot_at(offset: Point) -> Spot { ring.spot_toward(-offset.y, offset.x) }

test "each cell is touched where it's drawn" {
  for spot in 0..ring.size { expect spot_at(direction(spot)) == spot }
}

pub fn paint(pen: CanvasRenderingContext2D, tank: Tank) {
  radius = F64(pen.canvas.width) / 2.0
  pen.set_transform(radius, 0, 0, radius, radius, radius)
  pen.clear_rect(-1, -1, 2, 2)
  paint_trust(pen, tank.slug.skin)
  paint_history(pen, tank.wake.firings)
  paint_cells(pen, tank.slug.nerves)
  paint_smells(pen, tank.wake.flashes)
  if tank.food.smelled_by(tank.slug) is some(morsel) {
    paint_needle(pen, nose.bearing(tank.pose(), morsel.position))
  }
}

fn paint_trust(pen: CanvasRenderingContext2D, memory: Skin) {
  pen.stroke_style = "#ffc94d"
  pen.line_width = 0.032
  base = ring_radius + 0.055
  for spot in 0..ring.size {
    share = F64(memory.trust[spot]) / F64(skin.full_trust)
    if share > 0.0 { paint_spoke(pen, spot, base, base + trust_height * share) }
  }
}

fn paint_history(pen: CanvasRenderingContext2D, firings: [List<Spot>]) {
  pen.fill_style = "#3fc6e8"
  for age, spots in firings {
    left = 1.0 - F64(age) / F64(wake.remembered_ticks)
    pen.global_alpha = left
    for spot in spots {
      at = direction(spot) * (0.14 + (ring_radius - 0.22) * left)
      pen.begin_path()
      pen.arc(at.x, at.y, 0.014, 0, tau)
      pen.fill()
    }
  }

  pen.global_alpha = 1
}

fn paint_cells(pen: CanvasRenderingContext2D, nerves: Ring) {
  for spot in 0..ring.size {
    state = nerves.cells[spot]
    pen.stroke_style = match state {
      :ready => "#2b4f60"
      :firing => "#ffffff"
      :resting(_) => "hsl(188 95% {26.0 + 50.0 * lights.brightness(state)}%)"
    }

    half_length = if state == :firing { 0.06 } else { 0.035 }
    pen.line_width = if state == :firing { 0.04 } else { 0.027 }
    paint_spoke(pen, spot, ring_radius - half_length, ring_radius + half_length)
  }
}

// Marks the cells that a smell has just fired.
fn paint_smells(pen: CanvasRenderingContext2D, flashes: [Flash]) {
  pen.fill_style = lights.smell_color
  for flash in flashes {
    if flash.cause != :smell { continue }
    at = direction(flash.spot) * ring_radius
    pen.begin_path()
    pen.arc(at.x, at.y, 0.11 * (1.0 - F64(flash.age) / F64(wake.flash_ticks)).sqrt(), 0, tau)
    pen.fill()
  }
}

// An arrowhead in the middle, which points as a compass does.
fn paint_needle(pen: CanvasRenderingContext2D, spot: Spot) {
  pen.fill_style = lights.smell_color
  pen.begin_path()
  for corner in [vec2(0.52, 0.0), vec2(0.06, 0.16), vec2(0.17, 0.0), vec2(0.06, -0.16)] {
    at = corner.rotate(direction(spot))
    pen.line_to(at.x, at.y)
  }

  pen.fill()
}

fn paint_spoke(pen: CanvasRenderingContext2D, spot: Spot, from: F64, to: F64) {
  outward = direction(spot)
  pen.begin_path()
  pen.move_to(outward.x * from, outward.y * from)
  pen.line_to(outward.x * to, outward.y * to)
  pen.stroke()
}
