// Has every control answer any finger. A browser sends no click for a tap that shares the screen
// with another finger, so this does.
import browser

// `box` is where the control was as the finger landed, so a still finger never slides off.
data Press { control: HTMLElement, box: DOMRect }

// Each finger that's on a control, until it lifts or slides off.
var presses = Map<Int, Press>()

// These are about all the fingers since the screen was last clear.
var is_crowded = false
var has_slid_off = false

// Only a listener that captures hears the events inside the notes.
pub fn listen() {
  document.on_pointerdown(event => land(event), capture: true)
  document.on_pointermove(event => slide(event), capture: true)
  document.on_pointerup(event => lift(event), capture: true)
  document.on_pointercancel(event => forget(event), capture: true)

  // A browser would take a short slide for a tap, even over a control's edge.
  document.on_touchend(
    event => if @has_slid_off and event.cancelable { event.prevent_default() },
    capture: true,
  )
}

fn land(event: browser.PointerEvent) {
  if event.pointer_type != "touch" { return }
  @is_crowded = not event.is_primary
  if event.is_primary { @has_slid_off = false }
  control = event.target?.as<Element>()?.closest("button, summary")?.as<HTMLElement>() else return
  box = control.get_bounding_client_rect()
  if is_inside(event, box) { @presses[event.pointer_id] = Press { control, box } }
}

fn slide(event: browser.PointerEvent) {
  press = @presses.get(event.pointer_id) else return
  if is_inside(event, press.box) { return }
  @has_slid_off = true
  forget(event)
}

fn lift(event: browser.PointerEvent) {
  slide(event)
  press = @presses.swap_remove(event.pointer_id) else return
  if @is_crowded { click(press.control) }
}

fn forget(event: browser.PointerEvent) { _ = @presses.swap_remove(event.pointer_id) }

fn is_inside(event: browser.PointerEvent, box: DOMRect) -> Bool {
  box.left <= event.client_x <= box.right and box.top <= event.client_y <= box.bottom
}

action click(control: HTMLElement) {
  overlap if running

  await control.click()
}
