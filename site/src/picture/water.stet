// The sea round the animal. The floor and the specks slide by as it swims.
import browser
import math { tau }
import random
import vectors { vec2 }
import ../animal/ring
import ./camera { Camera, Point }
import ./figure { Figure }
import ./reef

pub type Backdrop { floor: HTMLCanvasElement, light: HTMLCanvasElement }

pub fn Backdrop.new() -> Backdrop {
  Backdrop { floor: sheet(reef.tile_size, reef.paint_tile), light: sheet(light_size, paint_light) }
}

fn sheet(size: F64, paint: later nonblocking fn(CanvasRenderingContext2D)) -> HTMLCanvasElement {
  canvas = document.create_element("canvas")
  canvas.width = size
  canvas.height = size
  pen = canvas.get_context("2d") else return canvas
  paint(pen)

  // When the browser resets its graphics, a canvas comes back blank.
  canvas.on_contextrestored(_ => paint(pen))
  canvas
}

pub fn Backdrop.paint(self, pen: CanvasRenderingContext2D, figure: Figure, seconds: F64) {
  camera = figure.camera
  size = vec2(F64(pen.canvas.width), F64(pen.canvas.height))
  side = (camera.scale() * 8.0).ceil() + 1.0
  shift = camera.focus.xy() * (camera.scale() * 0.3)
  var left = -shift.x.floor_mod(side)
  while left < size.x {
    var top = -shift.y.floor_mod(side)
    while top < size.y {
      pen.draw_image(@floor, left, top, side + 1.0, side + 1.0)
      top += side
    }

    left += side
  }

  paint_shadow(pen, figure)
  pen.draw_image(@light, 0, 0, size.x, size.y)
  paint_specks(pen, size, camera, seconds)
}

const light_size = 512.0

// Sunbeams slant in from the top left, and the water darkens toward the edges.
fn paint_light(pen: CanvasRenderingContext2D) {
  pen.scale(light_size, light_size)
  gloom = pen.create_radial_gradient(0.45, 0.42, 0.1, 0.5, 0.5, 0.74)
  gloom.add_color_stop(0, "#03203000")
  gloom.add_color_stop(0.55, "#03182a66")
  gloom.add_color_stop(1, "#020c1ae6")
  pen.fill_style = gloom
  pen.fill_rect(0, 0, 1, 1)

  beam = pen.create_radial_gradient(0.05, -0.6, 0.5, 0.05, -0.6, 1.6)
  beam.add_color_stop(0, "#7fe6e008")
  beam.add_color_stop(1, "#7fe6e000")
  pen.fill_style = beam
  var rng = random.new(5)
  for _ in 0..26 {
    (foot, spread) = (0.2 + 1.2 * rng.float(), 0.015 + 0.1 * rng.float())
    pen.begin_path()
    pen.move_to(0.05, -0.6)
    pen.line_to(foot - spread, 1)
    pen.line_to(foot + spread, 1)
    pen.fill()
  }
}

// Several faint copies of the outline, at different sizes, make a soft edge.
fn paint_shadow(pen: CanvasRenderingContext2D, figure: Figure) {
  center = figure.camera.center()
  outline = List.filled_by(ring.size / 3, i => {
    pleat = figure.pleat(F64(3 * i))
    figure.project(pleat.rib.tip(pleat.curl)).xy() - center
  })

  pen.fill_style = "#010c1816"
  for size in [0.58, 0.63, 0.68, 0.73] {
    pen.begin_path()
    for point in outline {
      at = center + vec2(0.62, 0.86) * figure.camera.scale() + point * size
      pen.line_to(at.x, at.y)
    }

    pen.fill()
  }
}

// `at` is a share of the canvas. A nearer speck is larger, and slides by faster.
data Speck { at: Point, nearness: F64 }

const specks = scatter_specks()

fn scatter_specks() -> List<Speck> {
  var rng = random.new(3)
  List.filled_by(110, _ => Speck {
    at: vec2(rng.float(), rng.float()),
    nearness: 0.4 + 0.6 * rng.float(),
  })
}

fn paint_specks(pen: CanvasRenderingContext2D, size: Point, camera: Camera, seconds: F64) {
  pen.fill_style = "#c6f3ee"
  for i, speck in specks {
    at = speck.at * size - camera.focus.xy() * (camera.scale() * speck.nearness)
    radius = camera.scale() * 0.01 * speck.nearness * speck.nearness
    pen.global_alpha = 0.3 + 0.2 * (seconds * speck.nearness * 2.0 + F64(i)).sin()
    pen.begin_path()
    pen.arc(at.x.floor_mod(size.x), at.y.floor_mod(size.y), radius, 0, tau)
    pen.fill()
  }

  pen.global_alpha = 1
}
