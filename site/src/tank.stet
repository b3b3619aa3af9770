// The animal and its surroundings. Frames come at any rate, and this turns them into whole ticks.
import vectors { vec3 }
import ./animal/body { Pose }
import ./animal/life { Event }
import ./animal/nose
import ./animal/pacemaker { ticks_per_second }
import ./animal/ring { Spot }
import ./animal/shape { Vector }
import ./animal/skin { Touch }
import ./animal/slug { Reaction, Slug }
import ./food { Food, Morsel }
import ./hands { Aim, Hands, Tool }
import ./journal { Feeding, Journal }
import ./picture/camera { Camera }
import ./picture/figure { Figure }
import ./wake { Wake }

const first_heading = -0.45

// `surplus` is how many pulses have no partner to cancel with. It's negative for counterclockwise.
pub data Circling { surplus: Int, seconds: Int }

pub type Tank {
  pub readonly slug: Slug,
  pub readonly food: Food = Food(),
  pub readonly wake: Wake = Wake(),
  pub readonly journal: Journal = Journal(),
  pub hands: Hands = Hands(),
  // What came of the visitor's latest touch. A twirl's touches aren't theirs.
  pub readonly last_reaction: Reaction? = none,
  wants_twirl: Bool = false,
  wants_calm: Bool = false,
  last_pose: Pose,
  pub readonly ticks: Int = 0,
  // How far the picture is between the last tick and this one, from 0 to 1.
  pub readonly blend: F64 = 0.0,
  // The point that the view is centered on, which trails the animal.
  pub readonly focus: Vector = shape.zero,
  // All that has happened to the animal. It's never stored.
  events: ProofOnly<List<Event>> = proof_only([]),
}
  // The animal is what whole ticks and calming have made of it, and nothing else.
  claim identical(some(@slug), life.lived(first_heading, @events))
  claim @ticks == @events.count(event => event is :tick(_, _))
  // Its past is never undone.
  claim every method { (old @events).is_prefix_of(@events) }
  claim every method { (old @journal).notes.is_prefix_of(@journal.notes) }
  claim every pub method except [advance] { identical(@slug, old @slug) }
  claim every pub method except [advance] { @last_reaction == old @last_reaction }
  claim every pub method except [advance, drop] { identical(@food, old @food) }

// The animal is already swimming when it's first seen.
pub fn Tank.new() -> Tank {
  slug = Slug(heading: first_heading)
  var tank = Tank { slug, last_pose: slug.body.pose }
  for _ in 0..12 { tank.advance(0.25) }
  tank
}

pub fn Tank.seconds(self) -> F64 { (F64(@ticks) + @blend) / F64(ticks_per_second) }

pub fn Tank.pose(self) -> Pose { @last_pose.toward(@slug.body.pose, @blend) }

pub fn Tank.circling(self) -> Circling? {
  if not @slug.is_dizzy() { return none }
  Circling {
    surplus: @slug.nerves.pulses().surplus(),
    seconds: @slug.pacemaker.circling_ticks / ticks_per_second,
  }
}

// Starts pulses circling as a person could, by touches of a feather that are timed just right.
pub fn Tank.twirl(edit self) { @wants_twirl = true }

// Calming begins on the next tick, or on the one after if there are late taps to feel first.
pub fn Tank.calm(edit self) {
  // Unless a hand is still pressed, nothing that came before can set a pulse circling after.
  claim if not (old @hands).stages().has(:pressed) { @is_at_peace() }

  // It calls off any twirl, keeps every hand, and leaves the last touch and the discoveries alone.
  claim identical(self, Tank { ..old self, hands: @hands, wants_twirl: false, wants_calm: true })
  claim hands.keeps_every_hand(old @hands, @hands)

  @wants_twirl = false
  @wants_calm = true
  @hands.mark_late_taps()
}

pub fn Tank.is_calming(self) -> Bool { @wants_calm or @slug.is_calming() }

// Nothing will circle until it's touched or twirled anew. Either calming is about to stop the
// pulses, and those of any late taps too, or the animal is at peace and no hand is left to touch
// it.
spec fn Tank.is_at_peace(self) -> Bool {
  not @wants_twirl
    and if @wants_calm {
      @hands.stages().all(it => it == :late_tap)
    } else {
      @hands.stages().is_empty() and @slug.is_at_peace()
    }
}

// How many times it has begun calming, counting one that's about to. Time leaves this as it is, so
// it never calms the animal unasked, or forgets to.
spec fn Tank.calmings(self) -> Int {
  @events.count(event => event == :calm) + if @wants_calm { 1 } else { 0 }
}

// Returns false if the water has no room for another morsel.
pub fn Tank.drop(edit self, position: Vector) -> Bool {
  claim food.is_dropped_into(old @food, Morsel { position, dropped_at: @ticks }, result, @food)
  claim identical(self, Tank { ..old self, food: @food })

  @food.drop(Morsel { position, dropped_at: @ticks })
}

// Where a press drops its morsel, which is always at the animal's depth.
pub fn Tank.place_for_food(self, aim: Aim) -> Vector? {
  match aim {
    :canvas(pixel, clearing) => Camera { focus: @focus, clearing }.place_under(pixel)
    :spot(spot) => {
      (pose, rib) = (@pose(), shape.ribs[spot])
      outward = pose.attitude.rotate(rib.outward).xy().normalize_or_zero()
      beyond = pose.locate(rib.tip(0.0)).xy() + outward * (shape.length / 2.0)
      vec3(beyond.x, beyond.y, pose.position.z)
    }
    :astray => none
  }
}

pub fn Tank.advance(edit self, seconds: F64) {
  // It lives through each whole tick that has come due, and what's left over is kept for later.
  spec owed = old @blend + seconds * F64(ticks_per_second)
  spec whole = max(owed.floor().to_int_clamped(), 0)
  claim @ticks == old @ticks + whole and @calmings() == (old self).calmings()
  claim identical(@blend, owed - owed.floor())
  claim if (old self).is_at_peace() { @is_at_peace() }

  // Time neither drops a morsel nor moves one.
  claim food.has_only_dwindled(old @food, @food)

  due = @blend + seconds * F64(ticks_per_second)
  for done in 0..due.floor().to_int_clamped() {
    invariant @ticks == old @ticks + done and @calmings() == (old self).calmings()

    @tick()
  }

  @blend = due - due.floor()

  // A hunt can lunge any way, so the view follows closely enough to keep the hem in the clearing.
  is_hunting = @food.smelled_by(@slug) is not none or not @wake.meals.is_empty()
  keenness = if is_hunting { 10.0 } else { 4.0 }
  @focus = @pose().position.mix(@focus, (-keenness * seconds).exp())
}

fn Tank.tick(edit self) {
  claim @ticks == old @ticks + 1 and @calmings() == (old self).calmings()
  claim identical(@last_pose, (old @slug).body.pose)

  // The last touch is the latest that a hand gave, with what the animal made of it.
  claim any Hands.tick(_, _) returned given {
    is_all_that_hands_gave(given)
      and if given.is_empty() {
        @last_reaction == old @last_reaction
      } else {
        @last_reaction?.touch == given.last()
          and any Slug.tick(_, _, _) returned felt { @last_reaction == felt.get(given.size - 1) }
      }
  }

  // Its peace lasts, whatever it smells.
  claim if (old self).is_at_peace() {
    @is_at_peace() and (@wants_calm or (@slug.nerves.surplus() == 0 and not @slug.is_dizzy()))
  }

  // Calming waits for just one tick, and only for a late tap.
  claim if @wants_calm {
    old @wants_calm and (old @hands).stages().has(:late_tap) and not @hands.stages().has(:late_tap)
  }

  claim if old @wants_calm and not @wants_calm { @slug.is_calming() and not @slug.is_dizzy() }

  // Until it's asked to twirl, no touch that a hand gives is dropped, and none is made up.
  claim if not old @wants_twirl {
    not @wants_twirl
      and any Hands.tick(_, _) returned given {
        is_all_that_hands_gave(given)
          and any Slug.tick(_, touches, _) returned _ { touches == given }
      }
  }

  // A smell reaches it only from a morsel that it smells, and it eats where its mouth has got to.
  claim before Slug.tick(_, _, smell) {
    (smell is none) == ((old @food).smelled_by(old @slug) is none)
  }

  claim food.is_left_of(old @food, @slug, @ticks, @food)
  claim food.has_only_dwindled(old @food, @food)

  // Calming stops only the pulses that have already begun, so late taps get a tick to themselves.
  var by_hand = @touches_of_late_taps()
  if by_hand.is_empty() {
    if @wants_calm { @begin_calming() }
    by_hand = @touches_of_hands()
  }

  // The prover can find these by itself, but only by a long search.
  prove @calmings() == (old self).calmings()
  prove if (old self).is_at_peace() { @is_at_peace() and (@wants_calm or by_hand.is_empty()) }
  touches = by_hand + @twirling_touches()
  smell = @food.smelled_by(@slug).map(morsel => nose.steer(@slug.body, morsel.position))

  @ticks += 1
  @last_pose = @slug.body.pose
  reactions = @slug.tick(touches, smell: smell)
  @events = proof_only(@events + [Event.tick(touches, smell)])
  meal = @food.tick(@slug, @ticks)
  if reactions[..by_hand.size].last() is some(reaction) { @last_reaction = reaction }
  feeding = Feeding { was_smelling: smell is not none, has_eaten: not meal.is_empty() }
  @journal.observe(@slug, reactions, feeding)
  @wake.tick(@slug, reactions, meal)
}

// In this tick the hands gave no touches but these, whether or not they were late taps.
spec fn is_all_that_hands_gave(touches: [Touch]) -> Bool {
  every Hands.tick(_, _) returned given { given.is_empty() or given == touches }
}

fn Tank.touches_of_late_taps(edit self) -> List<Touch> {
  claim if (old self).is_at_peace() {
    @is_at_peace() and @hands.stages().is_empty() and (@wants_calm or result.is_empty())
  }

  if not @wants_calm { return [] }
  var late = @hands.take_late_taps()
  late.tick(aim => @spot_under(aim))
}

fn Tank.touches_of_hands(edit self) -> List<Touch> {
  claim if (old @hands).stages().is_empty() { @hands.stages().is_empty() and result.is_empty() }

  // They can't be edited in place, since finding their spots reads the whole tank.
  var reaching = @hands
  touches = reaching.tick(aim => @spot_under(aim))
  @hands = reaching
  touches
}

fn Tank.begin_calming(edit self) {
  @wants_calm = false
  @slug.calm()
  @events = proof_only(@events + [Event.calm])
}

fn Tank.spot_under(self, aim: Aim) -> Spot? {
  match aim {
    :canvas(pixel, clearing) => Figure(self, clearing).spot_under(pixel)
    :spot(spot) => spot
    :astray => none
  }
}

fn Tank.twirling_touches(edit self) -> List<Touch> {
  claim if not old @wants_twirl { result.is_empty() and identical(self, old self) }

  // Dying pulses can keep the count uneven for a while, so it's only done once that has lasted.
  if @slug.nerves.pulses().surplus() != 0 {
    if @slug.pacemaker.circling_ticks > ticks_per_second { @wants_twirl = false }
    return []
  }

  // A head that has lost patience would stop the new pulses too.
  if not @wants_twirl or @slug.pacemaker.has_lost_patience { return [] }

  // A smell's pulses are so close together that several left circling would tip it on its side.
  var openings = @slug.nerves.clockwise_openings()
  if @food.smelled_by(@slug) is not none { openings.truncate(1) }
  openings.map(spot => Touch { spot, strength: Tool.feather.lightest })
}
