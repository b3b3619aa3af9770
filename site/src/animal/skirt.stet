// The skirt has a muscle for each nerve cell. A pulse curls it, and as it moves it pushes water.
import math { pi }
import ./ring { Ring, Spot }
import ./shape { Vector, is_within, ribs }

part proofs/skirt

// A muscle is a spring that a pulse plucks, so a ripple or two trail behind each pulse.
const stiffness = 0.11
const damping = 0.16
const pull = 0.17

const flinch_reach = 22
const tightest_clench = 2.7

// Angles are in radians, and speeds are per tick.
data Muscle {
  tension: F64 = 0.0,
  ripple: F64 = 0.0,
  speed: F64 = 0.0,
  // A flinch sets `fright`, which fades. `clench` follows it, so it shuts fast and opens slowly.
  fright: F64 = 0.0,
  clench: F64 = 0.0,
}

fn Muscle.tick(edit self, is_fired: Bool, effort: F64) {
  @tension = if is_fired { effort } else { @tension * 0.72 }
  @speed += pull * @tension - stiffness * @ripple - damping * @speed
  @ripple += @speed
  @clench += (@fright - @clench) * 0.24
  @fright *= 0.95
}

// A tight clench leaves little room to ripple.
fn Muscle.curl(self) -> F64 { @clench + @ripple * max(1.0 - @clench / 2.0, 0.0) }

// A slack edge gives way to the water, but in a bad fright it's as stiff as a paddle.
fn Muscle.firmness(self) -> F64 { 1.0 + 16.0 * max(@fright - 1.4, 0.0) }

// One piece of the edge shoving the water. `force` is how hard the water shoves back.
pub data Push { at: Vector, force: Vector }

pub type Skirt {
  muscles: List<Muscle>,
  // An angle that turns slowly. It favors one side and then the other, so the animal meanders.
  whim: F64 = 0.0,
  pub readonly curls: List<F64>,
  // The curls as they were one tick ago.
  pub readonly last_curls: List<F64>,
}
  claim @muscles.size == ring.size and @curls.size == ring.size and @last_curls.size == ring.size
  // It only moves on a tick, so no move is left out of the pushes.
  claim every method except [tick] {
    identical(@curls, old @curls) and identical(@last_curls, old @last_curls)
  }

pub fn Skirt.new() -> Skirt {
  claim result.is_still()

  flat = List.filled(ring.size, 0.0)
  Skirt { muscles: List.filled(ring.size, Muscle {}), curls: flat, last_curls: flat }
}

pub fn Skirt.tick(edit self, nerves: Ring) {
  claim identical(@last_curls, old @curls)

  favor = 0.06 * @whim.sin()
  @whim += 0.006
  for spot in 0..ring.size {
    @muscles[spot].tick(nerves.is_firing(spot), 1.0 + favor * ribs[spot].outward.y)
  }

  curls = @muscles.map(muscle => muscle.curl())
  @last_curls = replace(edit @curls, curls)
}

// Clenches the muscles round a spot. `vigor` is from 0 to 1.
pub fn Skirt.flinch(edit self, center: Spot, vigor: F64) {
  for spot in 0..ring.size {
    distance = ring.distance(spot, center)
    if distance >= flinch_reach { continue }
    share = 0.5 + 0.5 * (pi * F64(distance) / F64(flinch_reach)).cos()
    edit muscle = @muscles[spot]
    muscle.fright = max(muscle.fright, tightest_clench * vigor * share)
  }
}

pub spec fn Skirt.is_still(self) -> Bool {
  every spot in 0..ring.size { @curls[spot] == @last_curls[spot] }
}

// How the skirt pushed the water in the last tick. `skyward` is the way that the animal feels is
// up.
pub fn Skirt.pushes(self, skyward: Vector) -> List<Push> {
  claim if @is_still() { result.is_empty() }
  claim @are_pushes_of(ring.size, result)

  // A frightened animal forgets to keep its balance.
  poise = max(1.0 - @muscles.sum(muscle => muscle.fright) / 4.0, 0.0)
  var pushes = List<Push>()
  for spot in 0..ring.size {
    invariant @are_pushes_of(spot, pushes)

    if @curls[spot] != @last_curls[spot] { pushes.push(@push_at(spot, skyward * poise)) }
  }

  pushes
}

// Water resists a sheet that moves face on, by the square of its speed. The slope of a traveling
// ripple faces partly along the edge, and that's what drives the animal forward.
fn Skirt.push_at(self, spot: Spot, skyward: Vector) -> Push {
  claim @is_push_of(spot, result)

  rib = ribs[spot]
  tip = @tip(spot)
  facing = @facing(spot, tip)
  speed = (tip - rib.tip(@last_curls[spot])).dot(facing)

  // To right itself, the animal feathers its edge as a rower does an oar. The high side grips the
  // water on its upstroke, and the low side on its downstroke.
  height = (2.5 * rib.outward.dot(skyward)).clamp(-0.9, 0.9)
  grip = @muscles[spot].firmness() + height * speed.sign()
  proof drag_is_small(@travel(spot), facing, grip)
  Push { at: tip, force: facing * (-grip * speed * speed.abs()) }
}

fn Skirt.facing(self, spot: Spot, tip: Vector) -> Vector {
  along_edge = @tip(ring.clockwise_of(spot)) - @tip(ring.counterclockwise_of(spot))
  (tip - ribs[spot].root).cross(along_edge).normalize_or_zero()
}

fn Skirt.tip(self, spot: Spot) -> Vector { ribs[spot].tip(@curls[spot]) }

// How far a rib's tip moved in the last tick.
fn Skirt.travel(self, spot: Spot) -> Vector { @tip(spot) - ribs[spot].tip(@last_curls[spot]) }

// Of the first `count` ribs, each one that has moved has one of these pushes, and there are no
// others.
spec fn Skirt.are_pushes_of(self, count: Size, pushes: [Push]) -> Bool {
  require count <= ring.size

  moved = range_list(0, count).filter(spot => @curls.get(spot) != @last_curls.get(spot))
  pushes.size == moved.size
    and every i, push in pushes { 0 <= moved[i] < ring.size and @is_push_of(moved[i], push) }
}

// A rib pushes at its tip, and one that barely moves barely pushes.
spec fn Skirt.is_push_of(self, spot: Spot, push: Push) -> Bool {
  opaque
  identical(push.at, @tip(spot)) and if @is_in_range(spot) { is_drag_of(@travel(spot), push.force) }
}

// It's limited by the square of the distance traveled. That it's never NaN is only tested.
spec fn is_drag_of(travel: Vector, force: Vector) -> Bool {
  distance = travel.x.abs() + travel.y.abs() + travel.z.abs() + 1e-12
  force.x != force.x or is_within(force, 25.0 * distance * distance)
}

// That a real skirt's numbers stay in these ranges is only tested.
pub fn Skirt.is_in_range(self, spot: Spot) -> Bool {
  is_within(@facing(spot, @tip(spot)), 1.01)
    and is_within(@travel(spot), 2.0)
    and 0.0 <= @muscles[spot].fright <= 2.7
}
