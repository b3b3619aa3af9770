// How the page describes what the animal feels and does.
import ./animal/ring { Spot }
import ./animal/skin
import ./animal/slug { Reaction }

pub table place(spot: Spot) -> Str {
  8..=22   => "right shoulder"
  23..=37  => "right side"
  38..=52  => "right hip"
  53..=67  => "tail"
  68..=82  => "left hip"
  83..=97  => "left side"
  98..=112 => "left shoulder"
  else     => "head"
}

pub fn verdict(reaction: Reaction) -> Str {
  strength = reaction.touch.strength
  if reaction.flinched {
    if strength > skin.gentle_limit {
      "Too rough! It flinched."
    } else {
      "That tickles! It flinched."
    }
  } else if strength > skin.ticklish_limit {
    "It's used to that here."
  } else {
    "Too light to startle it."
  }
}
