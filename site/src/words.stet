// How the page describes what the animal feels and does.
import ./animal/ring { Spot }
import ./animal/skin
import ./animal/slug { Reaction }
import ./food { Food, Interest }
import ./tank { Circling }

pub table place(spot: Spot) -> Str {
  8..=22   => "right shoulder"
  23..=37  => "right side"
  38..=52  => "right hip"
  53..=67  => "tail"
  68..=82  => "left hip"
  83..=97  => "left side"
  98..=112 => "left shoulder"
  else     => "head"
}

pub fn verdict(reaction: Reaction) -> Str {
  strength = reaction.touch.strength
  if reaction.flinched {
    if strength > skin.gentle_limit {
      "Too rough! It flinched."
    } else {
      "That tickles! It flinched."
    }
  } else if strength > skin.ticklish_limit {
    "It's used to that here."
  } else {
    "Too light to startle it."
  }
}

pub fn pulses(circling: Circling?) -> Text {
  Circling { surplus, .. } = circling else return "Every pulse meets another."
  "{surplus.abs().with_noun("pulse is", "pulses are")} circling."
}

pub fn timing(circling: Circling?) -> Text {
  Circling { surplus, seconds } = circling else return "They cancel in pairs."
  way = if surplus > 0 { "Clockwise" } else { "Counterclockwise" }
  "{way}, for {seconds / 60}:{(seconds % 60).zero_pad(2)}"
}

pub table appetite(interest: Interest) -> Str {
  :startled => "Too startled to eat."
  :dizzy    => "Too dizzy to eat."
  :smelling => "It smells food."
  :too_far  => "The food is too far off."
}

pub fn tally(food: Food) -> Text {
  "Eaten: {food.eaten}. Dissolved: {food.dissolved}. In the water: {food.morsels.size}."
}
