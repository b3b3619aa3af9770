// The page's state, and all that can change it.
import ./tank { Tank }

pub var tank = Tank()

// A hidden tab gets no frames, so a long gap counts as a short one.
pub fn pass_time(seconds: F64) { @tank.advance(min(seconds, 0.25)) }
