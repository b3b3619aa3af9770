// The diagram of the nerve ring, which can be touched just as the animal can.
import browser
import vectors { vec2 }
import ./aquarium
import ./hands { Aim }
import ./input/touch_canvas { TouchCanvas }
import ./picture/dial
import ./words

// The diagram is about this many of the sea's units wide, for judging the speed of a stroke.
const units_across = 3.0

// A stroke still touches when it's this many pixels outside the diagram's square.
const leeway = 24.0

pub view NervePanel() {
  live summary = words.pulses(aquarium.tank.circling())
  live detail = words.timing(aquarium.tank.circling())
  live interest = aquarium.tank.food.interest(aquarium.tank.slug)

  <section id="nerves" aria-label="The nerve ring">
    <TouchCanvas
      id="dial"
      width="440"
      height="440"
      aria-label="A diagram of the nerve ring, with the head at the top"
      aim_of={aim_of}
      distance_moved={distance_moved}
      on.mount={await animate(element)}
    />
    <div>
      <h2>"Nerve ring, head at top"</h2>
      <p class="verdict">{@summary}</p>
      <p class="detail">{@detail}</p>
      <div id="appetite" role="status">
        if @interest is some(interest) { {words.appetite(interest)} }
      </div>
    </div>
  </section>
}

fn aim_of(event: PointerEvent) -> Aim {
  half = vec2(event.width, event.height) / 2.0
  offset = vec2(event.x, event.y) - half
  outside = (offset.abs() - half).max(vec2(0.0, 0.0)).length()
  if outside <= leeway { :spot(dial.spot_at(offset)) } else { :astray }
}

fn distance_moved(event: PointerEvent) -> F64 {
  event.dx.hypot(event.dy) / event.width * units_across
}

fn animate(canvas: HTMLCanvasElement) {
  pen = canvas.get_context("2d") else return
  loop {
    dial.paint(pen, aquarium.tank)
    _ = await Window.next_frame()
  }
}
