// The things that a visitor can discover, and the watch that's kept for them.
import ./animal/pacemaker { ticks_per_second }
import ./animal/ring
import ./animal/skin { Touch }
import ./animal/slug { Reaction, Slug }
import ./hands { Tool }

pub table Note | title: Str {
  flinch       | "Ticklish"
  trust        | "Used to you"
  elsewhere    | "But not there"
  somersault   | "Head over tail"
  lap          | "Round and round"
  minute       | "The long dance"
  friends      | "Old friends"
  supper       | "Supper"
  off_its_food | "Off its food"
}

pub table hint(note: Note) -> Str {
  :flinch       => "Touch its skirt with a fingertip, and watch the pulses run."
  :trust        => "Press and stroke one spot slowly, until it stops flinching."
  :elsewhere    => "While one spot is gold, try a fingertip on the other side."
  :somersault   => "Choose Poke, and give it a prod."
  :lap          => "Tap a pulse just where its glow runs out, or choose Twirl it."
  :minute       => "Leave a pulse circling for a whole minute."
  :friends      => "Stroke gently all the way round, until the whole skirt is gold."
  :supper       => "Choose Food, drop a morsel nearby, and watch it hunt."
  :off_its_food => "Drop a morsel, and make it flinch while it smells that."
}

pub table lesson(note: Note) -> Str {
  :flinch       => "It flinches when a touch is stronger than that spot can bear."
  :trust        => "Each gentle touch lets a spot bear more. It forgets within three minutes."
  :elsewhere    => "Every spot keeps its own memory, so the rest stays ticklish."
  :somersault   => "A hard flinch shoves the water on one side, and that rolls it over."
  :lap          => "Resting cells block one way, which leaves a pulse with no partner to cancel."
  :minute       => "The head puts up with this for three minutes, and then sends a pulse to meet it."
  :friends      => "A still fingertip couldn't startle it anywhere. A poke always will."
  :supper       => "A smell starts pulses on the food's side, and their ripples draw it there."
  :off_its_food => "For five seconds after a flinch, it neither smells nor eats."
}

pub type Journal {
  // They're in the order that they were discovered.
  pub readonly notes: List<Note> = [],
  has_turned_over: Bool = false,
}

pub fn Journal.new() -> Journal { Journal {} }

pub fn Journal.next_to_find(self) -> Note? { Note.all.first_where(note => not @notes.has(note)) }

// `was_smelling` is whether it smelled a morsel as the tick began.
pub data Feeding { was_smelling: Bool = false, has_eaten: Bool = false }

// Looks at the animal after a tick.
pub fn Journal.observe(edit self, animal: Slug, reactions: [Reaction], feeding: Feeding) {
  if animal.body.pose.skyward().z < -0.5 { @has_turned_over = true }
  for note in Note.all {
    if not @notes.has(note) and @sees(note, animal, reactions, feeding) { @notes.push(note) }
  }
}

fn Journal.sees(self, note: Note, animal: Slug, reactions: [Reaction], feeding: Feeding) -> Bool {
  match note {
    :flinch => reactions.any(it => it.flinched)
    :trust => reactions.any(it => not it.flinched and it.touch.strength > skin.ticklish_limit)
    :elsewhere => reactions.any(it => it.flinched and is_borne_elsewhere(animal, it.touch))
    :somersault => @has_turned_over and animal.body.pose.skyward().z > 0.8
    :lap => animal.pacemaker.circling_ticks >= ring.size
    :minute => animal.pacemaker.circling_ticks >= 60 * ticks_per_second
    :friends => ring.all_spots.all(spot => animal.skin.tolerance(spot) >= Tool.fingertip.lightest)
    :supper => feeding.has_eaten
    :off_its_food => feeding.was_smelling and reactions.any(it => it.flinched)
  }
}

fn is_borne_elsewhere(animal: Slug, touch: Touch) -> Bool {
  ring.all_spots.any(spot => {
    ring.distance(spot, touch.spot) > 2 * skin.memory_reach
      and animal.skin.tolerance(spot) >= touch.strength
  })
}
