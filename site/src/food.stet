// The morsels in the water, and what becomes of them. Times are in the tank's ticks.
import ./animal/pacemaker { ticks_per_second }
import ./animal/shape { Vector }
import ./animal/slug { Slug }

const most_morsels = 5
pub const lasting_ticks = 2 * 60 * ticks_per_second

// These are measured from the mouth.
const smelling_reach = 3.0 * shape.length
const eating_reach = shape.length / 8.0

pub data Morsel { position: Vector, dropped_at: Int }

fn Morsel.distance(self, animal: Slug) -> F64 { (@position - animal.mouth()).length() }

fn Morsel.is_eaten_by(self, animal: Slug) -> Bool {
  @distance(animal) <= eating_reach and animal.has_appetite()
}

pub type Food {
  // Those that are in the water, with the oldest first.
  pub readonly morsels: List<Morsel> = [],
  pub readonly eaten: Int = 0,
  pub readonly dissolved: Int = 0,
  pub readonly dropped: Int = 0,
}
  // No morsel is lost, and none is counted twice.
  claim @dropped == @morsels.size + @eaten + @dissolved
  claim @morsels.size <= 5

pub fn Food.new() -> Food { Food {} }

// Returns false if the water already holds all that it can.
pub fn Food.drop(edit self, morsel: Morsel) -> Bool {
  claim is_dropped_into(old self, morsel, result, self)

  if @morsels.size == most_morsels { return false }
  @morsels.push(morsel)
  @dropped += 1
  true
}

// Has the animal eat what it can, and lets old morsels dissolve. It returns the ones that were
// eaten.
pub fn Food.tick(edit self, animal: Slug, now: Int) -> List<Morsel> {
  claim is_left_of(old self, animal, now, self) and has_only_dwindled(old self, self)
  claim identical(result, (old @morsels).filter(morsel => is_swallowed(morsel, animal)))

  meal = @morsels.filter(it => it.is_eaten_by(animal))
  left = @morsels.filter(it => not it.is_eaten_by(animal) and now - it.dropped_at < lasting_ticks)
  @eaten += meal.size
  @dissolved += @morsels.size - meal.size - left.size
  @morsels = left
  meal
}

// The morsel that the animal smells.
pub fn Food.smelled_by(self, animal: Slug) -> Morsel? {
  claim (result is none)
    == (is_off_its_food(animal) or not @morsels.any(it => is_in_scent(it, animal)))

  // It's the nearest, and the oldest of any that are as near.
  claim if result is some(smelled) {
    any at, morsel in @morsels {
      identical(morsel, smelled) and is_nearest(@morsels, at, animal)
    }
  }

  var nearest: Morsel? = none
  for morsel in @morsels {
    distance = morsel.distance(animal)
    if nearest is some(older) and older.distance(animal) <= distance { continue }
    if distance <= smelling_reach { nearest = morsel }
  }

  if nearest is not none and animal.has_appetite() { nearest } else { none }
}

pub type Interest = startled | dizzy | smelling | too_far

// What the animal makes of the food, or none if there isn't any.
pub fn Food.interest(self, animal: Slug) -> Interest? {
  if @morsels.is_empty() { return none }
  if animal.is_startled() { return :startled }
  if animal.is_dizzy() { return :dizzy }
  if @smelled_by(animal) is none { :too_far } else { :smelling }
}

// A morsel is refused exactly when there are five already, and otherwise it joins them.
pub spec fn is_dropped_into(before: Food, morsel: Morsel, is_taken: Bool, after: Food) -> Bool {
  is_taken == (before.morsels.size < 5)
    and identical(after.morsels, if is_taken { before.morsels + [morsel] } else { before.morsels })
    and after.eaten == before.eaten
    and after.dissolved == before.dissolved
}

// In a tick, each morsel is eaten, or dissolves at two minutes, or stays just as it was.
pub spec fn is_left_of(before: Food, animal: Slug, now: Int, after: Food) -> Bool {
  identical(
    after.morsels,
    before.morsels.filter(it => not is_swallowed(it, animal) and now - it.dropped_at < 3600),
  )
    and after.eaten == before.eaten + before.morsels.count(it => is_swallowed(it, animal))
    and after.dropped == before.dropped
}

// Each morsel that's left was there before, in the same place, and none has been dropped since.
pub spec fn has_only_dwindled(before: Food, after: Food) -> Bool {
  after.dropped == before.dropped
    and after.eaten >= before.eaten
    and after.dissolved >= before.dissolved
    and every morsel in after.morsels {
      any older in before.morsels { identical(morsel, older) }
    }
}

spec fn is_swallowed(morsel: Morsel, animal: Slug) -> Bool {
  from_mouth(morsel, animal) <= shape.length / 8.0 and not is_off_its_food(animal)
}

spec fn is_in_scent(morsel: Morsel, animal: Slug) -> Bool {
  from_mouth(morsel, animal) <= 3.0 * shape.length
}

spec fn is_nearest(morsels: [Morsel], at: Size, animal: Slug) -> Bool {
  require at < morsels.size

  least = from_mouth(morsels[at], animal)
  is_in_scent(morsels[at], animal) and every i, other in morsels {
    if i < at {
      not (from_mouth(other, animal) <= least)
    } else {
      not (from_mouth(other, animal) < least)
    }
  }
}

spec fn is_off_its_food(animal: Slug) -> Bool {
  animal.startled_ticks > 0
    or (animal.pacemaker.circling_ticks > 9 and animal.nerves.surplus() != 0)
}

spec fn from_mouth(morsel: Morsel, animal: Slug) -> F64 {
  pose = animal.body.pose
  (morsel.position - (pose.position + pose.attitude.rotate(shape.mouth))).length()
}
