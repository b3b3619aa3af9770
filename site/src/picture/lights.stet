// All that shines: the nerve cells along the hem, their collisions, and the stirred plankton.
import browser
import math { pi, tau }
import ../animal/cell { Cell }
import ../animal/ring { Ring, Spot }
import ../animal/shape { Vector }
import ../wake { Flash, Glint }
import ./camera { Camera }
import ./figure { Figure }

// A smell's pulses start in the green of the food.
pub const smell_color = "#b6ff4d"

// A cell is brightest as it fires, and dims through its rest. So a dark cell is a ready one.
pub fn brightness(state: Cell) -> F64 {
  claim (result == 0.0) == (state == :ready)

  match state {
    :ready => 0.0
    :firing => 1.0
    :resting(left) => F64(left) / F64(cell.rest_ticks + 2)
  }
}

// A round glow with a radius of 1.
pub fn make_halo(pen: CanvasRenderingContext2D) -> CanvasGradient {
  halo = pen.create_radial_gradient(0, 0, 0, 0, 0, 1)
  halo.add_color_stop(0, "#7dfcffd0")
  halo.add_color_stop(0.3, "#1cc8f058")
  halo.add_color_stop(0.65, "#0a80e016")
  halo.add_color_stop(1, "#0a80e000")
  halo
}

pub fn paint_nerves(
  pen: CanvasRenderingContext2D,
  halo: CanvasGradient,
  figure: Figure,
  nerves: Ring,
) {
  scale = figure.camera.scale()
  for spot in 0..ring.size {
    glow = brightness(nerves.cells[spot])
    if glow == 0.0 { continue }
    at = figure.edge(F64(spot))
    paint_halo(pen, halo, at, scale * (0.06 + 0.24 * glow * glow), glow * glow)
    paint_fiber(pen, figure, spot, glow)
  }

  pen.fill_style = "#f2ffff"
  for spot in 0..ring.size {
    glow = brightness(nerves.cells[spot])
    if glow == 0.0 { continue }
    at = figure.edge(F64(spot))
    pen.begin_path()
    pen.arc(at.x, at.y, scale * (0.008 + 0.028 * glow * glow), 0, tau)
    pen.fill()
  }
}

fn paint_halo(
  pen: CanvasRenderingContext2D,
  halo: CanvasGradient,
  at: Vector,
  radius: F64,
  opacity: F64,
) {
  pen.save()
  pen.global_composite_operation = :lighter
  pen.global_alpha = opacity
  pen.set_transform(radius, 0, 0, radius, at.x, at.y)
  pen.fill_style = halo
  pen.fill_rect(-1, -1, 2, 2)
  pen.restore()
}

// The stretch of the hem that one cell serves.
fn paint_fiber(pen: CanvasRenderingContext2D, figure: Figure, spot: Spot, glow: F64) {
  pen.stroke_style = "#4fe9ff"
  pen.line_width = figure.camera.scale() * (0.01 + 0.026 * glow)
  pen.begin_path()
  for step in -2..=2 {
    at = figure.edge(F64(spot) + F64(step) / 4.0)
    pen.line_to(at.x, at.y)
  }

  pen.stroke()
}

// `blend` is the part of a tick that has passed.
pub fn paint_flashes(pen: CanvasRenderingContext2D, figure: Figure, flashes: [Flash], blend: F64) {
  scale = figure.camera.scale()
  for flash in flashes {
    left = 1.0 - (F64(flash.age) + blend) / F64(wake.flash_ticks)
    center = figure.edge(F64(flash.spot))
    pen.set_transform(scale, 0, 0, scale, center.x, center.y)
    match flash.cause {
      :collision => paint_sparks(pen, left)
      :caress => paint_ripple(pen, left, 0.26, "#ffe29a")
      :flinch => paint_ripple(pen, left, 0.55, "#ffb3a6")
      :smell => paint_whiff(pen, left)
    }
  }

  pen.reset_transform()
}

// `left` is the share of the flash's life that's still to come.
fn paint_sparks(pen: CanvasRenderingContext2D, left: F64) {
  pen.fill_style = "#c9fbff"
  for spark in 0..14 {
    pen.rotate(2.4)
    pen.begin_path()
    pen.arc((1.0 - left * left) * (0.14 + 0.018 * F64(spark)), 0, 0.017 * left, 0, tau)
    pen.fill()
  }
}

fn paint_whiff(pen: CanvasRenderingContext2D, left: F64) {
  paint_ripple(pen, left, 0.34, smell_color)
  pen.fill_style = smell_color
  pen.begin_path()
  pen.arc(0, 0, 0.085 * left.sqrt(), 0, tau)
  pen.fill()
}

fn paint_ripple(pen: CanvasRenderingContext2D, left: F64, radius: F64, color: Str) {
  pen.stroke_style = color
  pen.line_width = 0.0005 + 0.022 * left * left
  pen.begin_path()
  pen.arc(0, 0, radius * (1.0 - 0.9 * left * left), 0, tau)
  pen.stroke()
}

pub fn paint_glints(pen: CanvasRenderingContext2D, camera: Camera, glints: [Glint], blend: F64) {
  pen.stroke_style = "#8fe9ee"
  pen.line_width = camera.scale() * 0.011
  pen.line_cap = :round
  for glint in glints {
    from = camera.project(glint.position + glint.velocity * (blend - 2.5))
    to = camera.project(glint.position + glint.velocity * blend)
    pen.global_alpha = 0.55 * (pi * (F64(glint.age) / F64(wake.glint_ticks)).sqrt()).sin()
    pen.begin_path()
    pen.move_to(from.x, from.y)
    pen.line_to(to.x, to.y)
    pen.stroke()
  }

  pen.global_alpha = 1
}

// Shows where the keyboard is aiming.
pub fn paint_marker(pen: CanvasRenderingContext2D, figure: Figure, spot: Spot) {
  at = figure.edge(F64(spot))
  pen.stroke_style = "#ffffff"
  pen.line_width = figure.camera.scale() * 0.016
  pen.begin_path()
  pen.arc(at.x, at.y, figure.camera.scale() * 0.13, 0, tau)
  pen.stroke()
}
