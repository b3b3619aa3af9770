// The sea floor. It's one square tile, painted once, that joins up with itself on every side.
import browser
import math { tau }
import random { Rng }

pub const tile_size = 1024.0

type Growth = weed | boulders | coral | anemone | starfish

// They're painted in this order.
const population: List<(Growth, Int)> = [
  (:weed, 22), (:boulders, 15), (:coral, 16), (:anemone, 15), (:starfish, 8),
]

const coral_colors = ["#2f7f8c", "#4a5f9e", "#2f8a7c", "#665a96"]

pub fn paint_tile(pen: CanvasRenderingContext2D) {
  paint_sand(pen)
  pen.line_cap = :round
  pen.line_join = :round
  var rng = random.new(11)
  for (growth, count) in population {
    for _ in 0..count {
      paint_wrapped(pen, growth, rng.float() * tile_size, rng.float() * tile_size, rng.below(9999))
    }
  }

  // A haze of water lies over it all.
  pen.fill_style = "#083a5266"
  pen.fill_rect(0, 0, tile_size, tile_size)
}

fn paint_sand(pen: CanvasRenderingContext2D) {
  pen.fill_style = "#0d4a5c"
  pen.fill_rect(0, 0, tile_size, tile_size)
  pen.stroke_style = "#5fc4c00c"
  pen.line_width = 6
  for ripple in -4..68 {
    row = tau * F64(ripple) / 64.0
    pen.begin_path()
    for step in -1..=129 {
      column = tau * F64(step) / 128.0
      wobble = 18.0 * (2.0 * column + 2.0 * row).sin() + 5.0 * (9.0 * column - 7.0 * row).sin()
      pen.line_to(column / tau * tile_size, row / tau * tile_size + wobble)
    }

    pen.stroke()
  }
}

// What overhangs one edge of the tile is painted again at the opposite edge.
fn paint_wrapped(pen: CanvasRenderingContext2D, growth: Growth, x: F64, y: F64, seed: Int) {
  for across in [x, opposite(x)] {
    for down in [y, opposite(y)] {
      var rng = random.new(seed)
      pen.translate(across, down)
      pen.rotate(rng.float() * tau)
      match growth {
        :weed => paint_weed(pen, edit rng)
        :boulders => paint_boulders(pen, edit rng)
        :coral => paint_coral(pen, edit rng)
        :anemone => paint_anemone(pen, edit rng)
        :starfish => paint_starfish(pen, edit rng)
      }

      pen.reset_transform()
    }
  }
}

fn opposite(at: F64) -> F64 {
  if at < tile_size / 2.0 { at + tile_size } else { at - tile_size }
}

fn paint_weed(pen: CanvasRenderingContext2D, edit rng: Rng) {
  for _ in 0..34 {
    pen.rotate(rng.float() * tau)
    (length, bend) = (24.0 + 44.0 * rng.float(), 26.0 * rng.float())
    pen.fill_style = if rng.chance(0.5) { "#0a3a44" } else { "#17695f" }
    pen.begin_path()
    pen.move_to(0, 0)
    pen.quadratic_curve_to(length * 0.6, -5, length, bend)
    pen.quadratic_curve_to(length * 0.6, 4, 0, 0)
    pen.fill()
  }
}

fn paint_boulders(pen: CanvasRenderingContext2D, edit rng: Rng) {
  pen.scale(1.15, 0.72)
  for stone in 1..=9 {
    radius = (22.0 + 22.0 * rng.float()) / F64(stone).pow(0.8)
    (x, y) = (26.0 * rng.normal(), 26.0 * rng.normal())
    dome = pen.create_radial_gradient(x, y, 0, x, y, radius * 1.5)
    dome.add_color_stop(0, "#246a7a")
    dome.add_color_stop(0.52, "#1e5e70")
    dome.add_color_stop(0.68, "#14485b")
    dome.add_color_stop(0.7, "#04202f88")
    dome.add_color_stop(1, "#04202f00")
    pen.fill_style = dome
    pen.fill_rect(x - radius * 1.5, y - radius * 1.5, radius * 3.0, radius * 3.0)
  }
}

fn paint_coral(pen: CanvasRenderingContext2D, edit rng: Rng) {
  pen.stroke_style = coral_colors[rng.below(coral_colors.size)]
  length = 10.0 + 9.0 * rng.float()
  for arm in 0..7 {
    pen.rotate(0.5 + 0.6 * rng.float())
    paint_branch(pen, edit rng, length * (1.15 - 0.09 * F64(arm)))
  }
}

fn paint_branch(pen: CanvasRenderingContext2D, edit rng: Rng, length: F64) {
  pen.line_width = length * 0.34
  pen.begin_path()
  pen.move_to(0, 0)
  pen.line_to(length, 0)
  pen.stroke()
  if length < 6.0 { return }

  for side in [-1.0, 1.0] {
    pen.save()
    pen.translate(length, 0)
    pen.rotate(side * (0.25 + 0.4 * rng.float()))
    shorter = length * (0.6 + 0.22 * rng.float())
    paint_branch(pen, edit rng, shorter)
    pen.restore()
  }
}

fn paint_anemone(pen: CanvasRenderingContext2D, edit rng: Rng) {
  pen.stroke_style = coral_colors[rng.below(coral_colors.size)]
  pen.fill_style = "#7fd0c8aa"
  pen.line_width = 2.2
  radius = 12.0 + 14.0 * rng.float()
  for _ in 0..44 {
    pen.rotate(2.4)
    length = radius * (0.6 + 0.4 * rng.float())
    pen.begin_path()
    pen.move_to(radius * 0.25, 0)
    pen.quadratic_curve_to(length * 0.7, 3, length, 0)
    pen.stroke()
    pen.begin_path()
    pen.arc(length, 0, 1.4, 0, tau)
    pen.fill()
  }
}

fn paint_starfish(pen: CanvasRenderingContext2D, edit rng: Rng) {
  radius = 9.0 + 7.0 * rng.float()
  pen.begin_path()
  for corner in 0..10 {
    pen.rotate(tau / 10.0)
    pen.line_to(if corner % 2 == 0 { radius } else { radius * 0.26 }, 2.0 * rng.float())
  }

  pen.close_path()
  pen.fill_style = "#8a7c78"
  pen.stroke_style = "#8a7c78"
  pen.line_width = 2.5
  pen.fill()
  pen.stroke()
}
