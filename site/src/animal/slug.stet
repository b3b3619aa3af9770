// The whole animal. Touches and smells reach the nerves, the nerves curl the skirt, and the skirt
// moves the body.
import ./body { Body }
import ./cell
import ./pacemaker { Pacemaker }
import ./ring { Ring, Spot }
import ./shape { Vector }
import ./skin { Skin, Strength, Touch }
import ./skirt { Skirt }

// A flinch fires the cells this close to the touch. Any other touch fires just one.
const startled_reach = 2

// A flinch puts it off its food for this long.
pub const startle_ticks = 5 * pacemaker.ticks_per_second

// Calming takes this long. Its first tick stops every pulse, and it starts afresh with
// `fresh_start` ticks to go, once the cells have rested.
const calm_ticks = pacemaker.ticks_per_second / 2
const fresh_start = calm_ticks - (cell.rest_ticks + 1)

// What came of a touch. `tolerance` is the most that its spot would have taken calmly.
pub data Reaction { touch: Touch, tolerance: Int, flinched: Bool }

pub type Slug {
  pub readonly nerves: Ring,
  pub readonly pacemaker: Pacemaker,
  pub readonly skin: Skin,
  pub readonly skirt: Skirt,
  pub readonly body: Body,
  // How much longer it's put off its food by its latest flinch.
  pub readonly startled_ticks: Int = 0,
  // How much longer its latest calming has to go.
  calming_ticks: Int = 0,
  // The cell that a smell fired on the latest tick.
  pub readonly fired_by_smell: Spot? = none,
}
  claim 0 <= @calming_ticks <= calm_ticks
  // Between ticks, all that anyone can do to it is to start it calming.
  claim every pub method except [tick] {
    identical(self, Slug { ..old self, calming_ticks: @calming_ticks })
  }

pub fn Slug.new(heading: F64 = 0.0) -> Slug {
  // It starts with no speed, no pulses and no history.
  claim result.body.is_at_rest() and result.skirt.is_still()
  claim result.is_at_peace() and result.has_appetite()
  claim every spot in 0..ring.size {
    result.nerves.is_ready(spot) and result.skin.trust[spot] == 0
  }

  Slug { nerves: Ring(), pacemaker: Pacemaker(), skin: Skin(), skirt: Skirt(), body: Body(heading) }
}

// Has the next tick stop every pulse.
pub fn Slug.calm(edit self) {
  claim @calming_ticks == 15 and @is_at_peace()

  @calming_ticks = calm_ticks
}

pub fn Slug.is_calming(self) -> Bool { @calming_ticks > 0 }

pub fn Slug.mouth(self) -> Vector { @body.pose.locate(shape.mouth) }

pub fn Slug.is_startled(self) -> Bool { @startled_ticks > 0 }

// A pulse that's about to die against a resting cell is gone within one rest, and doesn't count.
pub fn Slug.is_dizzy(self) -> Bool {
  claim result == (@pacemaker.circling_ticks > cell.rest_ticks and @nerves.surplus() != 0)

  @pacemaker.circling_ticks > cell.rest_ticks and @nerves.pulses().surplus() != 0
}

pub fn Slug.has_appetite(self) -> Bool { not @is_startled() and not @is_dizzy() }

// Lives through one tick, in which it's given these touches. `smell` is the cell that a smell
// reaches, if there is one.
pub fn Slug.tick(edit self, touches: [Touch], smell: Spot? = none) -> List<Reaction> {
  spec is_hushed = old @calming_ticks == 15

  // No neighbor, beat, touch, smell or calming can cut a cell's rest short.
  claim every spot in 0..ring.size {
    cell.keeps_rest((old @nerves).cells[spot], @nerves.cells[spot])
  }

  // A cell fires exactly when a neighbor passes it a pulse, or when it has rested and the head's
  // beat, a touch or a smell reaches it. On the first tick of calming, no pulse is passed on.
  claim every spot, before in (old @nerves).cells {
    is_passed = before == :ready and (old @nerves).has_firing_neighbor(spot) and not is_hushed
    has_rested = before == :ready or before == :resting(1)
    is_reached = (has_beaten() and spot == ring.head)
      or @fired_by_smell == spot
      or any reaction in result { reaches(reaction, spot) }
    (@nerves.cells[spot] == :firing) == (is_passed or (has_rested and is_reached))
  }

  // A smell fires only the cell that it reaches, and only if that has rested and it has an
  // appetite.
  claim if @fired_by_smell is some(spot) {
    smell == spot
      and @nerves.is_firing(spot)
      and @has_appetite()
      and (old @nerves).cells[spot] is (:ready | :resting(1))
  }

  // From when it's new or calmed until it's touched, no pulse is left over to circle, whatever it
  // smells.
  claim if touches.is_empty() and (old self).is_at_peace() {
    @is_at_peace() and @nerves.surplus() == 0 and @pacemaker.circling_ticks == 0
  }

  // Calming lasts 15 ticks. After the first it isn't dizzy, and only a touch has a cell firing.
  claim @calming_ticks == max(old @calming_ticks - 1, 0)
  claim if is_hushed { not @is_dizzy() }
  claim if is_hushed and touches.is_empty() { @nerves.is_silent() }

  // On the tenth, unless it has been touched, the head beats and a smell fires its cell.
  claim if touches.is_empty() and (old self).is_at_peace() and old @calming_ticks == 6 {
    has_beaten() and @nerves.is_firing(ring.head) and (@is_startled() or @fired_by_smell == smell)
  }

  // The head keeps its time, and goes by the ring as it is once the pulses have moved on.
  spec head_before = if is_hushed { pacemaker.afresh } else { old @pacemaker }
  claim pacemaker.keeps_time(head_before, @pacemaker, has_beaten())
  claim before Pacemaker.tick(_, nerves) {
    every spot, before in (old @nerves).cells {
      nerves.cells[spot] == before.next((old @nerves).has_firing_neighbor(spot) and not is_hushed)
    }
  }

  // Each flinch clenches the skirt where it was touched, and nothing else does.
  claim Skirt.flinch.calls.size == result.count(reaction => reaction.flinched)
  claim before Skirt.flinch(_, center) {
    last Skin.feel(_, touch) returned true and center == touch.spot
  }

  // The skirt moves on from where it was, by one tick of the cells that are now firing.
  claim identical(@skirt.last_curls, (old @skirt).curls)
  claim any Skirt.tick(skirt, nerves) returned _ { identical(skirt, @skirt) and nerves == @nerves }

  // The body is moved by the skirt's pushes, and by nothing else.
  claim identical(@body, (old @body).after(@skirt.pushes((old @body).pose.skyward())))
  claim if @skirt.is_still() and (old @body).is_at_rest() { identical(@body, old @body) }
  claim if @skirt.curls == (old @skirt).curls { identical(@body, (old @body).after([])) }

  // Every spot forgets a little, and then remembers each touch in turn.
  claim every spot in 0..ring.size { @skin.trust[spot] == trust_after(old @skin, spot, touches) }

  // A spot that no touch comes near only forgets.
  claim every spot, before in (old @skin).trust {
    if touches.all(touch => ring.distance(spot, touch.spot) > skin.memory_reach) {
      @skin.trust[spot] == max(before - 1, 0)
    }
  }

  // Every touch is felt, and leaves its cell firing unless that was resting.
  claim result.map(reaction => reaction.touch) == touches
  claim every touch in touches { not @nerves.is_ready(touch.spot) }
  claim every reaction in result {
    reaction.flinched == (reaction.touch.strength > reaction.tolerance)
  }

  // A touch is judged by its own spot's trust, as the touches before it have left that.
  claim every i, reaction in result {
    reaction.tolerance == skin.tolerance_for(trust_after(old @skin, touches[i].spot, touches[..i]))
  }

  // Whatever its history, it's never numb to a rough touch, and never startled by the faintest.
  claim every reaction in result {
    skin.ticklish_limit <= reaction.tolerance <= skin.gentle_limit
  }

  // Stroking elsewhere leaves a spot with no history as ticklish as ever.
  claim every i, reaction in result {
    spot = reaction.touch.spot
    if (old @skin).trust[spot] == 0
        and touches[..i].all(touch => ring.distance(spot, touch.spot) > skin.memory_reach) {
      reaction.tolerance == skin.ticklish_limit
    }
  }

  // Any flinch startles it for five seconds, and nothing else does.
  claim @startled_ticks
    == if result.any(reaction => reaction.flinched) { 150 } else { max(old @startled_ticks - 1, 0) }

  if @calming_ticks == calm_ticks {
    @nerves.hush()
    @pacemaker = pacemaker.afresh
  } else {
    @nerves.tick()
  }

  @calming_ticks = max(@calming_ticks - 1, 0)
  proof ring.silence_leaves_nothing_over(@nerves)
  @skin.tick()
  if @pacemaker.tick(@nerves) { @nerves.excite(ring.head) }

  spec untouched = @nerves
  var reactions = List<Reaction>()
  for done, touch in touches {
    // The prover can find this by itself, but only by a long search.
    invariant every felt in touches[..done] { not @nerves.is_ready(felt.spot) }
    invariant every spot, before in untouched.cells {
      is_reached = any reaction in reactions { reaches(reaction, spot) }
      @nerves.cells[spot] == if before == :ready and is_reached { :firing } else { before }
    }

    invariant if done == 0 { identical(@nerves, untouched) }
    invariant every spot in 0..ring.size {
      @skin.trust[spot] == trust_after(old @skin, spot, touches[..done])
    }

    reactions.push(@feel(touch))
  }

  has_flinched = reactions.any(reaction => reaction.flinched)
  @startled_ticks = if has_flinched { startle_ticks } else { max(@startled_ticks - 1, 0) }
  @sniff(smell)
  @skirt.tick(@nerves)
  @body = @body.after(@skirt.pushes(@body.pose.skyward()))
  reactions
}

fn Slug.feel(edit self, touch: Touch) -> Reaction {
  claim result.touch == touch and result.tolerance == (old @skin).tolerance(touch.spot)
  claim result.flinched == (touch.strength > result.tolerance)
  claim if not result.flinched { identical(@skirt, old @skirt) }

  tolerance = @skin.tolerance(touch.spot)
  flinched = @skin.feel(touch)
  @nerves.excite(touch.spot, reach: if flinched { startled_reach } else { 0 })
  if flinched { @skirt.flinch(touch.spot, vigor(touch.strength, tolerance)) }
  Reaction { touch, tolerance, flinched }
}

// A smell waits for quiet on both sides. Then its pulses go both ways, and so they cancel. They
// come at most every 12 ticks, which outpaces the head and leaves room between them for a twirl.
fn Slug.sniff(edit self, smell: Spot?) {
  claim every spot, before in (old @nerves).cells {
    if @fired_by_smell == spot {
      (before == :ready or (before == :firing and @calming_ticks == fresh_start))
        and @nerves.cells[spot] == :firing
    } else {
      @nerves.cells[spot] == before
    }
  }

  claim @nerves.surplus() == (old @nerves).surplus()
  claim if @fired_by_smell is not none { @fired_by_smell == smell and @has_appetite() }

  // It touches nothing but the nerves, and does fire its cell whenever it may.
  claim identical(self, Slug { ..old self, nerves: @nerves, fired_by_smell: @fired_by_smell })
  claim if smell is some(spot) and (old self).has_appetite() and (old @nerves).is_quiet_at(spot) {
    @fired_by_smell == spot or @calming_ticks > 5
  }

  @fired_by_smell = none
  spot = smell else return
  if not @has_appetite() or not @has_room_at(spot) { return }
  @nerves.excite(spot)
  @fired_by_smell = spot
}

// After calming, a smell waits for the fresh start, as the head does. Then it can fire along with
// the beat, which would otherwise hold up a hunt for food that's dead ahead.
fn Slug.has_room_at(self, spot: Spot) -> Bool {
  if @calming_ticks > fresh_start { return false }
  @nerves.is_quiet_at(spot) or (@calming_ticks == fresh_start and @nerves.is_rested())
}

// Nothing will circle unless it's touched. Either its pulses are about to stop, or they have and
// every rest will be over by the fresh start, or all that it has will cancel.
pub spec fn Slug.is_at_peace(self) -> Bool {
  wait = @calming_ticks - fresh_start
  if @calming_ticks == calm_ticks {
    true
  } else if wait > 0 {
    @nerves.is_ready_within(wait) and @pacemaker.until_beat == wait
  } else {
    @nerves.is_settled() and @nerves.surplus() == 0
  }
}

// A spot's trust partway through a tick, once it has felt these touches.
spec fn trust_after(before: Skin, spot: Spot, touches: [Touch]) -> Int {
  skin.remembering_all(max(before.trust[spot] - 1, 0), spot, touches)
}

spec fn has_beaten() -> Bool { Pacemaker.tick returned true }

spec fn reaches(reaction: Reaction, spot: Spot) -> Bool {
  spot == reaction.touch.spot
    or (reaction.flinched and ring.distance(spot, reaction.touch.spot) <= startled_reach)
}

// A touch that's barely too strong gets a twitch, and one that's far too strong gets a full curl.
fn vigor(strength: Strength, tolerance: Int) -> F64 {
  min(0.25 + F64(strength - tolerance) / 90.0, 1.0)
}
