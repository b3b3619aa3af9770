// The whole animal. Touches and smells reach the nerves, the nerves curl the skirt, and the skirt
// moves the body.
import ./body { Body }
import ./cell
import ./pacemaker { Pacemaker }
import ./ring { Ring, Spot }
import ./shape { Vector }
import ./skin { Skin, Strength, Touch }
import ./skirt { Skirt }

part slug_rules

// A flinch fires the cells this close to the touch. Any other touch fires just one.
const startled_reach = 2

// A flinch puts it off its food for this long.
pub const startle_ticks = 5 * pacemaker.ticks_per_second

// Calming takes this long. Its first tick stops every pulse, and it starts afresh with
// `fresh_start` ticks to go, once the cells have rested.
const calm_ticks = pacemaker.ticks_per_second / 2
const fresh_start = calm_ticks - (cell.rest_ticks + 1)

// What came of a touch. `tolerance` is the most that its spot would have taken calmly.
pub data Reaction { touch: Touch, tolerance: Int, flinched: Bool }

pub type Slug {
  pub readonly nerves: Ring,
  pub readonly pacemaker: Pacemaker,
  pub readonly skin: Skin,
  pub readonly skirt: Skirt,
  pub readonly body: Body,
  // How much longer it's put off its food by its latest flinch.
  pub readonly startled_ticks: Int = 0,
  // How much longer its latest calming has to go.
  calming_ticks: Int = 0,
  // The cell that a smell fired on the latest tick.
  pub readonly fired_by_smell: Spot? = none,
}
  claim 0 <= @calming_ticks <= calm_ticks
  // Between ticks, all that anyone can do to it is to start it calming.
  claim every pub method except [tick] {
    identical(self, Slug { ..old self, calming_ticks: @calming_ticks })
  }

pub fn Slug.new(heading: F64 = 0.0) -> Slug {
  // It starts with no speed, no pulses and no history.
  claim result.body.is_at_rest() and result.skirt.is_still()
  claim result.is_at_peace() and result.has_appetite()
  claim every spot in 0..ring.size {
    result.nerves.is_ready(spot) and result.skin.trust[spot] == 0
  }

  Slug { nerves: Ring(), pacemaker: Pacemaker(), skin: Skin(), skirt: Skirt(), body: Body(heading) }
}

// Has the next tick stop every pulse.
pub fn Slug.calm(edit self) {
  claim @calming_ticks == promised_calm_ticks and @is_at_peace()

  @calming_ticks = calm_ticks
}

pub fn Slug.is_calming(self) -> Bool { @calming_ticks > 0 }

pub fn Slug.mouth(self) -> Vector { @body.pose.locate(shape.mouth) }

pub fn Slug.is_startled(self) -> Bool { @startled_ticks > 0 }

// A pulse that's about to die against a resting cell is gone within one rest, and doesn't count.
pub fn Slug.is_dizzy(self) -> Bool {
  claim result == (@pacemaker.circling_ticks > cell.rest_ticks and @nerves.surplus() != 0)

  @pacemaker.circling_ticks > cell.rest_ticks and @nerves.pulses().surplus() != 0
}

pub fn Slug.has_appetite(self) -> Bool { not @is_startled() and not @is_dizzy() }

// Lives through one tick, in which it's given these touches. `smell` is the cell that a smell
// reaches, if there is one. slug_rules.stet spells out its claims, rule by rule.
pub fn Slug.tick(edit self, touches: [Touch], smell: Spot? = none) -> List<Reaction> {
  // A cell rests for 9 ticks after it fires.
  claim keeps_every_rest(old self, self)
  claim fires_just_the_cells_reached(old self, self, result)
  claim head_keeps_time(old self, self)
  claim before Pacemaker.tick(_, nerves) { has_only_moved_on(old self, nerves) }

  // After Calm it, nothing circles.
  claim stays_at_peace(old self, self, touches)
  claim @calming_ticks == max(old @calming_ticks - 1, 0)
  claim calming_begins_with_a_hush(old self, self, touches)
  claim starts_afresh_on_time(old self, self, touches, smell)

  // A flinch depends on the touch's strength and that spot's history.
  claim feels_every_touch(self, touches, result)
  claim flinches_just_when_too_strong(result)
  claim judges_each_by_its_spot(old self, touches, result)
  claim is_never_numb_or_jumpy(result)
  claim stays_ticklish_elsewhere(old self, touches, result)
  claim remembers_each_touch(old self, self, touches)
  claim only_forgets_where_untouched(old self, self, touches)
  claim is_startled_just_by_flinches(old self, self, result)
  claim Skirt.flinch.calls.size == result.count(reaction => reaction.flinched)
  claim before Skirt.flinch(_, center) {
    last Skin.feel(_, touch) returned true and center == touch.spot
  }

  // All swimming comes from the skirt's motion.
  claim skirt_follows_the_nerves(old self, self)
  claim is_moved_only_by_its_skirt(old self, self)
  claim if @skirt.is_still() and (old @body).is_at_rest() { identical(@body, old @body) }
  claim if @skirt.curls == (old @skirt).curls { identical(@body, (old @body).after([])) }

  // It finds food by its own nerves.
  claim smell_fires_only_its_cell(old self, self, smell)

  if @calming_ticks == calm_ticks {
    @nerves.hush()
    @pacemaker = pacemaker.afresh
  } else {
    @nerves.tick()
  }

  @calming_ticks = max(@calming_ticks - 1, 0)
  proof ring.silence_leaves_nothing_over(@nerves)
  @skin.tick()
  if @pacemaker.tick(@nerves) { @nerves.excite(ring.head) }

  spec untouched = @nerves
  var reactions = List<Reaction>()
  for done, touch in touches {
    // The prover can find this by itself, but only by a long search.
    invariant every felt in touches[..done] { not @nerves.is_ready(felt.spot) }
    invariant every spot, before in untouched.cells {
      is_reached = any reaction in reactions { reaches(reaction, spot) }
      @nerves.cells[spot] == if before == :ready and is_reached { :firing } else { before }
    }

    invariant if done == 0 { identical(@nerves, untouched) }
    invariant every spot in 0..ring.size {
      @skin.trust[spot] == trust_partway(old @skin, spot, touches[..done])
    }

    reactions.push(@feel(touch))
  }

  has_flinched = reactions.any(reaction => reaction.flinched)
  @startled_ticks = if has_flinched { startle_ticks } else { max(@startled_ticks - 1, 0) }
  @sniff(smell)
  @skirt.tick(@nerves)
  @body = @body.after(@skirt.pushes(@body.pose.skyward()))
  reactions
}

fn Slug.feel(edit self, touch: Touch) -> Reaction {
  claim result.touch == touch and result.tolerance == (old @skin).tolerance(touch.spot)
  claim result.flinched == (touch.strength > result.tolerance)
  claim if not result.flinched { identical(@skirt, old @skirt) }

  tolerance = @skin.tolerance(touch.spot)
  flinched = @skin.feel(touch)
  @nerves.excite(touch.spot, reach: if flinched { startled_reach } else { 0 })
  if flinched { @skirt.flinch(touch.spot, vigor(touch.strength, tolerance)) }
  Reaction { touch, tolerance, flinched }
}

// A smell waits for quiet on both sides. Then its pulses go both ways, and so they cancel. They
// come at most every 12 ticks, which outpaces the head and leaves room between them for a twirl.
fn Slug.sniff(edit self, smell: Spot?) {
  claim every spot, before in (old @nerves).cells {
    if @fired_by_smell == spot {
      (before == :ready or (before == :firing and @calming_ticks == fresh_start))
        and @nerves.cells[spot] == :firing
    } else {
      @nerves.cells[spot] == before
    }
  }

  claim @nerves.surplus() == (old @nerves).surplus()
  claim if @fired_by_smell is not none { @fired_by_smell == smell and @has_appetite() }

  // It touches nothing but the nerves, and does fire its cell whenever it may.
  claim identical(self, Slug { ..old self, nerves: @nerves, fired_by_smell: @fired_by_smell })
  claim if smell is some(spot) and (old self).has_appetite() and (old @nerves).is_quiet_at(spot) {
    @fired_by_smell == spot or @ticks_calmed() < promised_first_beat
  }

  @fired_by_smell = none
  spot = smell else return
  if not @has_appetite() or not @has_room_at(spot) { return }
  @nerves.excite(spot)
  @fired_by_smell = spot
}

// After calming, a smell waits for the fresh start, as the head does. Then it can fire along with
// the beat, which would otherwise hold up a hunt for food that's dead ahead.
fn Slug.has_room_at(self, spot: Spot) -> Bool {
  if @calming_ticks > fresh_start { return false }
  @nerves.is_quiet_at(spot) or (@calming_ticks == fresh_start and @nerves.is_rested())
}

// A touch that's barely too strong gets a twitch, and one that's far too strong gets a full curl.
fn vigor(strength: Strength, tolerance: Int) -> F64 {
  min(0.25 + F64(strength - tolerance) / 90.0, 1.0)
}
