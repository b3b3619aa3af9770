// What the animal leaves in the water. It's only for show, and nothing here acts on the animal.
import random
import ./animal/ring { Spot }
import ./animal/shape { Vector }
import ./animal/slug { Reaction, Slug }
import ./food { Morsel }

pub const glint_ticks = 50
pub const flash_ticks = 16
pub const meal_ticks = 66
pub const remembered_ticks = 72

// A speck of plankton, which lights up when the skirt pushes the water that it's in.
pub data Glint { position: Vector, velocity: Vector, age: Int = 0 }

pub type Cause = collision | caress | flinch | smell

// It marks where something has just happened on the edge.
pub data Flash { spot: Spot, cause: Cause, age: Int = 0 }

// A morsel that has just been eaten, and where it lay.
pub data Meal { position: Vector, age: Int = 0 }

pub type Wake {
  pub readonly glints: List<Glint> = [],
  pub readonly flashes: List<Flash> = [],
  pub readonly meals: List<Meal> = [],
  // The cells that fired on each of the latest ticks, with the newest first.
  pub readonly firings: List<List<Spot>> = [],
  rng: random.Rng = random.new(1),
}

pub fn Wake.new() -> Wake { Wake {} }

pub fn Wake.tick(edit self, slug: Slug, reactions: [Reaction], eaten: [Morsel]) {
  for edit glint in @glints {
    glint.position += glint.velocity
    glint.velocity *= 0.95
    glint.age += 1
  }

  for edit flash in @flashes { flash.age += 1 }
  for edit meal in @meals { meal.age += 1 }
  @glints.retain(glint => glint.age < glint_ticks)
  @flashes.retain(flash => flash.age < flash_ticks)
  @meals.retain(meal => meal.age < meal_ticks)
  for morsel in eaten { @meals.push(Meal { position: morsel.position }) }
  for spot in slug.nerves.collisions() { @flashes.push(Flash { spot, cause: :collision }) }
  for reaction in reactions {
    cause = if reaction.flinched { Cause.flinch } else { Cause.caress }
    @flashes.push(Flash { spot: reaction.touch.spot, cause })
  }

  if slug.fired_by_smell is some(spot) { @flashes.push(Flash { spot, cause: :smell }) }

  @firings.insert(0, slug.nerves.firing_spots())
  @firings.truncate(remembered_ticks)
  @stir(slug)
}

fn Wake.stir(edit self, slug: Slug) {
  pose = slug.body.pose
  for push in slug.skirt.pushes(pose.skyward()) {
    vigor = min(push.force.length().sqrt(), 0.25)
    if not @rng.chance(vigor / 2.0) { continue }
    position = pose.position + pose.attitude.rotate(push.at * (1.0 + 0.12 * @rng.float()))
    velocity = pose.attitude.rotate(push.force.normalize_or_zero()) * (-0.4 * vigor)
    @glints.push(Glint { position, velocity })
  }
}
