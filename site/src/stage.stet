// The canvas that fills the window, and the loop that drives it.
import browser
import page
import vectors { vec2 }
import ./animal/shape
import ./aquarium { hand_of }
import ./hands { Aim }
import ./picture/camera { Camera, Clearing }
import ./picture/scene { Painter }

// A larger canvas than this is slow to fill, and hardly looks sharper.
const most_pixels = 3_000_000.0

pub view Stage() {
  <canvas
    id="sea"
    role="img"
    aria-label="A scarlet sea slug, swimming"
    on.pointerdown={if event.button == 0 { aquarium.press(hand_of(event), aim_of(event)) }}
    on.pointermove={aquarium.move(hand_of(event), aim_of(event), distance_moved(event))}
    on.pointerup={aquarium.lift(hand_of(event))}
    on.pointercancel={aquarium.lift(hand_of(event))}
    on.mount={await animate(element)}
  ></canvas>
  <div id="clearing"></div>
}

// The style sheet decides what room the panels leave. The canvas has `ratio` pixels to each of the
// page's.
fn measure_clearing(ratio: F64 = 1.0) -> Clearing {
  box = page.rect("#clearing") else panic("the stage isn't drawn")
  Clearing { corner: vec2(box.x, box.y) * ratio, size: vec2(box.width, box.height) * ratio }
}

fn aim_of(event: PointerEvent) -> Aim { :canvas(vec2(event.x, event.y), measure_clearing()) }

// It's in the sea's units, so that a stroke feels the same on any screen.
fn distance_moved(event: PointerEvent) -> F64 {
  lens = Camera { focus: shape.zero, clearing: measure_clearing() }
  event.dx.hypot(event.dy) / lens.scale()
}

fn animate(canvas: HTMLCanvasElement) {
  pen = canvas.get_context("2d") else return
  painter = Painter(pen)
  var last_frame = await Window.next_frame()
  loop {
    ratio = fit_to_window(canvas)
    painter.paint(aquarium.tank, measure_clearing(ratio: ratio), aquarium.marker)
    now = await Window.next_frame()
    aquarium.pass_time((now - last_frame) / 1000.0)
    last_frame = now
  }
}

// Returns how many of the canvas's pixels there are to each of the page's.
fn fit_to_window(canvas: HTMLCanvasElement) -> F64 {
  (across, down) = Window.size()
  ratio = min(window.device_pixel_ratio, (most_pixels / F64(max(across * down, 1))).sqrt())
  width = (F64(across) * ratio).to_int_clamped(1, 8192)
  height = (F64(down) * ratio).to_int_clamped(1, 8192)
  if canvas.width != width { canvas.width = width }
  if canvas.height != height { canvas.height = height }
  ratio
}
