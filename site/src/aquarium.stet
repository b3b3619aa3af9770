// The page's state, and all that can change it.
import ./hands { Aim, Hands, Tool }
import ./tank { Tank }

pub var tank = Tank()
pub var tool = Tool.fingertip

// A hidden tab gets no frames, so a long gap counts as a short one.
pub fn pass_time(seconds: F64) { @tank.advance(min(seconds, 0.25)) }

pub fn pick(choice: Tool) { @tool = choice }

pub fn press(id: Int, aim: Aim) { @tank.hands.press(id, @tool, aim) }

pub fn move(id: Int, aim: Aim, distance: F64) { @tank.hands.move(id, aim, distance) }

pub fn lift(id: Int) { @tank.hands.lift(id) }

// A button that's let go in another window is never reported.
task let_go_on_leaving {
  loop {
    await Window.wait_for(["blur"])
    @tank.hands = Hands()
  }
}
