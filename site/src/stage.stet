// The canvas that fills the window, and the loop that drives it.
import browser
import page
import vectors { vec2 }
import ./animal/shape
import ./aquarium
import ./hands { Aim }
import ./input/touch_canvas { TouchCanvas }
import ./picture/camera { Camera, Clearing }
import ./picture/scene { Painter }

// A larger canvas than this is slow to fill, and hardly looks sharper.
const most_pixels = 3_000_000.0

pub view Stage() {
  <TouchCanvas
    id="sea"
    aria-label="A scarlet sea slug, swimming"
    aim_of={aim_of}
    distance_moved={distance_moved}
    on.mount={await animate(element)}
  />
  <div id="clearing"></div>
}

// The style sheet decides what room the panels leave. The canvas has `ratio` pixels to each of the
// page's.
fn measure_clearing(ratio: F64 = 1.0) -> Clearing {
  box = page.rect("#clearing") else panic("the stage isn't drawn")
  Clearing { corner: vec2(box.x, box.y) * ratio, size: vec2(box.width, box.height) * ratio }
}

fn aim_of(event: PointerEvent) -> Aim { :canvas(vec2(event.x, event.y), measure_clearing()) }

fn distance_moved(event: PointerEvent) -> F64 {
  lens = Camera { focus: shape.zero, clearing: measure_clearing() }
  event.dx.hypot(event.dy) / lens.scale()
}

fn animate(canvas: HTMLCanvasElement) {
  pen = canvas.get_context("2d") else return
  painter = Painter(pen)
  var last_frame = await Window.next_frame()
  loop {
    ratio = fit_to_window(canvas)
    painter.paint(aquarium.tank, measure_clearing(ratio: ratio), aquarium.marker)
    now = await Window.next_frame()
    aquarium.pass_time((now - last_frame) / 1000.0)
    last_frame = now
  }
}

// Returns how many of the canvas's pixels there are to each of the page's.
fn fit_to_window(canvas: HTMLCanvasElement) -> F64 {
  (across, down) = Window.size()
  ratio = min(window.device_pixel_ratio, (most_pixels / F64(max(across * down, 1))).sqrt())
  width = (F64(across) * ratio).to_int_clamped(1, 8192)
  height = (F64(down) * ratio).to_int_clamped(1, 8192)
  if canvas.width != width { canvas.width = width }
  if canvas.height != height { canvas.height = height }
  ratio
}
