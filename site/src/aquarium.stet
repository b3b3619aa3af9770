// The page's state, and all that can change it.
import widgets/toasts
import ./animal/ring { Spot }
import ./hands { Aim, Hands, Tool }
import ./tank { Tank }

// These hands have ids that no finger or pen has.
const keyboard = -2
const mouse = -3

// This is just for the var's first value, since the claim in app.stet can't name a var.
fn tank_on_loading() -> Tank { Tank() }

// What a press does.
pub type Choice = touch(Tool) | food

pub var tank = tank_on_loading()
pub var choice = Choice.touch(:fingertip)
pub var is_slow = false
pub var is_paused = Window.matches_media("(prefers-reduced-motion: reduce)")

// The spot that the keyboard is aiming at, while the keyboard is in use.
pub var marker: Spot? = none

pub live is_circling = @tank.circling() is not none
pub live is_calming = @tank.is_calming()

// How many of the animal's seconds pass in one of ours.
live pace = if @is_paused { 0.0 } else if @is_slow { 0.25 } else { 1.0 }

pub fn pass_time(seconds: F64) {
  @tank.hands.pass_time(seconds)

  // A hidden tab gets no frames, so for the animal a long gap counts as a short one.
  @tank.advance(min(seconds, 0.25) * @pace)
}

pub fn toggle_slow() { @is_slow = not @is_slow }

pub fn toggle_pause() { @is_paused = not @is_paused }

pub fn pick(picked: Choice) { @choice = picked }

pub fn twirl_or_calm() {
  @is_paused = false

  // The second half of a double click mustn't twirl it again.
  if @is_calming { return }
  if @is_circling { @tank.calm() } else { @tank.twirl() }
}

pub fn hand_of(event: PointerEvent) -> Int {
  if event.touch or event.pen { event.id } else { mouse }
}

// No two pointers share a hand, and none shares the keyboard's. A browser's ids aren't negative.
pub proof fn each_pointer_has_its_own_hand(one: PointerEvent, other: PointerEvent) {
  require one.id >= 0 and other.id >= 0
  claim hand_of(one) != keyboard
  claim if (one.touch or one.pen) and one.id != other.id { hand_of(one) != hand_of(other) }
}

pub fn press(id: Int, aim: Aim) {
  @is_paused = false
  if id != keyboard { @marker = none }
  match @choice {
    :touch(tool) => @tank.hands.press(id, tool, aim)
    :food => {
      // As any press does, this ends a stroke whose release was never reported.
      lift(id)
      drop_food(aim)
    }
  }
}

fn drop_food(aim: Aim) {
  place = @tank.place_for_food(aim) else return
  if not @tank.drop(place) { toasts.show("That's plenty for now.") }
}

pub fn move(id: Int, aim: Aim, distance: F64) { @tank.hands.move(id, aim, distance) }

pub fn lift(id: Int) { @tank.hands.lift(id) }

// A button that's let go over the browser's menu is never reported.
pub fn lift_mouse() { lift(mouse) }

pub fn move_marker(steps: Int) {
  @marker = ((@marker else ring.head) + steps).floor_mod(ring.size)
}

pub fn touch_marker() {
  spot = @marker else ring.head
  @marker = spot
  press(keyboard, :spot(spot))
  lift(keyboard)
}

// A button that's let go in another window is never reported.
task let_go_on_leaving {
  loop {
    await Window.wait_for(["blur"])
    @tank.hands = Hands()
  }
}
