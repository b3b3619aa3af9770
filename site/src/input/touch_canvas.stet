// A canvas on which the mouse, a pen or any finger can press and stroke.
import ../aquarium { hand_of }
import ../hands { Aim }
import ./zoom

// `distance_moved` is in the sea's units, so that a stroke feels the same on any screen.
pub view TouchCanvas(
  aim_of: later nonblocking fn(PointerEvent) -> Aim,
  distance_moved: later nonblocking fn(PointerEvent) -> F64,
  ...canvas,
) {
  <canvas
    role="img"
    style.touch-action={if zoom.is_zoomed { "manipulation" } else { "none" }}
    on.pointerdown={if event.button == 0 { aquarium.press(hand_of(event), aim_of(event)) }}
    on.pointermove={aquarium.move(hand_of(event), aim_of(event), distance_moved(event))}
    on.pointerup={aquarium.lift(hand_of(event))}
    on.pointercancel={aquarium.lift(hand_of(event))}
    ...
  ></canvas>
}
