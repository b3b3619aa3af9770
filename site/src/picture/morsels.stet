// A morsel is a sprig of sea grapes. It's painted over the animal, so the skirt never hides it.
import browser
import math { pi, tau }
import vectors { vec2, vec3 }
import ../animal/pacemaker { ticks_per_second }
import ../animal/shape
import ../food { Morsel }
import ../wake { Meal }
import ./camera { Camera, Point }
import ./figure { Figure }

const fading_ticks = 20.0 * F64(ticks_per_second)
const splash_ticks = 18.0

// `now` is in ticks, with the part of one that has passed.
pub fn paint(pen: CanvasRenderingContext2D, lens: Camera, morsels: [Morsel], now: F64) {
  for morsel in morsels {
    at = lens.project(morsel.position)

    // It's been left so far behind that it's behind the eye too.
    if at.z >= camera.eye_height { continue }

    age = now - F64(morsel.dropped_at)
    left = min((F64(food.lasting_ticks) - age) / fading_ticks, 1.0)
    size = lens.scale() * (0.7 + 0.3 * left)
    pen.save()
    pen.set_transform(size, 0, 0, size, at.x, at.y)
    pen.global_alpha = 0.1 + 0.9 * left
    paint_glow(pen, 0.42 + 0.04 * (age / 9.0).sin())
    paint_sprig(pen, F64(morsel.dropped_at) + age / 70.0)
    if age < splash_ticks { paint_splash(pen, 1.0 - age / splash_ticks) }
    pen.restore()
  }
}

// The grapes swirl into its mouth, a glow slides down its back, and it blows a few bubbles.
pub fn paint_meals(pen: CanvasRenderingContext2D, figure: Figure, meals: [Meal], blend: F64) {
  scale = figure.camera.scale()
  mouth = figure.project(shape.mouth).xy()
  for meal in meals {
    done = (F64(meal.age) + blend) / F64(wake.meal_ticks)
    pen.save()
    pen.set_transform(scale, 0, 0, scale, mouth.x, mouth.y)
    paint_crumbs(pen, (figure.camera.project(meal.position).xy() - mouth) / scale, done / 0.4)
    paint_bubbles(pen, (done - 0.3) / 0.7)

    back = figure.project(vec3(shape.half_length - 1.5 * done, 0.0, 0.2))
    pen.set_transform(scale, 0, 0, scale, back.x, back.y)
    pen.global_composite_operation = :lighter
    pen.global_alpha = (pi * done).sin()
    paint_glow(pen, 0.5)
    pen.restore()
  }
}

// They go one after another, from where the morsel lay to the mouth, as `done` goes from 0 to 1.
fn paint_crumbs(pen: CanvasRenderingContext2D, from: Point, done: F64) {
  for i in 0..8 {
    left = min(2.0 - 2.0 * done - F64(i) / 8.0, 1.0)
    if left <= 0.0 { continue }
    angle = tau * F64(i) / 8.0 + 4.0 * (1.0 - left)
    at = (from + vec2(angle.cos(), angle.sin()) * (0.115 + 0.2 * (pi * left).sin())) * left
    paint_grape(pen, at.x, at.y, 0.02 + 0.04 * left)
  }
}

fn paint_bubbles(pen: CanvasRenderingContext2D, done: F64) {
  pen.stroke_style = "#f0fffa"
  pen.fill_style = "#d6fff040"
  pen.line_width = 0.011
  for i in 0..5 {
    risen = 1.6 * done - 0.15 * F64(i)
    if not (0.0 < risen < 1.0) { continue }
    pen.global_alpha = 1.0 - risen * risen * risen
    pen.begin_path()
    sway = 0.2 * risen * (5.0 * risen + 2.4 * F64(i)).sin()
    pen.arc(sway, -0.8 * risen, (0.05 + 0.02 * F64(i % 3)) * risen.sqrt(), 0, tau)
    pen.fill()
    pen.stroke()
  }
}

fn paint_glow(pen: CanvasRenderingContext2D, radius: F64) {
  glow = pen.create_radial_gradient(0, 0, 0, 0, 0, radius)
  glow.add_color_stop(0, "#d4ff7ac0")
  glow.add_color_stop(0.45, "#a6f54a48")
  glow.add_color_stop(1, "#a6f54a00")
  pen.fill_style = glow
  pen.fill_rect(-radius, -radius, 2.0 * radius, 2.0 * radius)
}

fn paint_sprig(pen: CanvasRenderingContext2D, turn: F64) {
  for i in 0..7 {
    angle = turn + tau * F64(i) / 7.0
    paint_grape(pen, 0.115 * angle.cos(), 0.115 * angle.sin(), 0.048 + 0.007 * F64(i % 3))
  }

  paint_grape(pen, 0.0, 0.0, 0.078)
}

// Its dark rim sets it off from a skirt of any color.
fn paint_grape(pen: CanvasRenderingContext2D, x: F64, y: F64, radius: F64) {
  flesh = pen.create_radial_gradient(x - 0.4 * radius, y - 0.45 * radius, 0, x, y, radius)
  flesh.add_color_stop(0, "#fbffe0")
  flesh.add_color_stop(0.35, "#b6ff4d")
  flesh.add_color_stop(0.8, "#4fbf2e")
  flesh.add_color_stop(1, "#0f5226")
  pen.fill_style = flesh
  pen.begin_path()
  pen.arc(x, y, radius, 0, tau)
  pen.fill()
}

// `left` is the share of the splash that's still to come.
fn paint_splash(pen: CanvasRenderingContext2D, left: F64) {
  pen.stroke_style = "#e6ffb8"
  pen.line_width = 0.0005 + 0.02 * left * left
  pen.begin_path()
  pen.arc(0, 0, 0.5 - 0.3 * left * left, 0, tau)
  pen.stroke()
}
