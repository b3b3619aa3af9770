// The page's state, and all that can change it.
import ./hands { Aim, Hands, Tool }
import ./tank { Tank }

pub var tank = Tank()
pub var tool = Tool.fingertip

pub live is_circling = @tank.circling() is not none
pub live is_calming = @is_circling and @tank.slug.pacemaker.is_calming

// A hidden tab gets no frames, so a long gap counts as a short one.
pub fn pass_time(seconds: F64) { @tank.advance(min(seconds, 0.25)) }

pub fn pick(choice: Tool) { @tool = choice }

pub fn twirl_or_calm() {
  if @is_circling { @tank.calm() } else { @tank.twirl() }
}

pub fn press(id: Int, aim: Aim) { @tank.hands.press(id, @tool, aim) }

pub fn move(id: Int, aim: Aim, distance: F64) { @tank.hands.move(id, aim, distance) }

pub fn lift(id: Int) { @tank.hands.lift(id) }

// A button that's let go in another window is never reported.
task let_go_on_leaving {
  loop {
    await Window.wait_for(["blur"])
    @tank.hands = Hands()
  }
}
