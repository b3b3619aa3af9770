// What `Slug.tick` claims, under the rule of README.md that each claim serves. Only proofs use
// this. `was` is the animal as the tick began, and `now` is the animal as it ends.
part of slug

// README.md's numbers. They're written out here, and not taken from the code's constants, so that a
// slip in one of those breaks a claim.
const promised_calm_ticks = 15
const promised_first_beat = 10
const promised_startle_ticks = 150

// Rule: A cell rests for 9 ticks after it fires, and can't fire during that rest.

// No neighbor, beat, touch, smell or calming can cut a cell's rest short.
spec fn keeps_every_rest(was: Slug, now: Slug) -> Bool {
  every spot in 0..ring.size {
    cell.keeps_rest(was.nerves.cells[spot], now.nerves.cells[spot])
  }
}

// A cell fires exactly when a neighbor passes it a pulse, or when it has rested and the head's
// beat, a touch or a smell reaches it.
spec fn fires_just_the_cells_reached(was: Slug, now: Slug, reactions: [Reaction]) -> Bool {
  every spot, before in was.nerves.cells {
    is_passed = before == :ready and is_offered_a_pulse(was, spot)
    has_rested = before == :ready or before == :resting(1)
    is_reached = (has_beaten() and spot == ring.head)
      or now.fired_by_smell == spot
      or any reaction in reactions { reaches(reaction, spot) }
    (now.nerves.cells[spot] == :firing) == (is_passed or (has_rested and is_reached))
  }
}

// The head keeps its time, which calming starts afresh.
spec fn head_keeps_time(was: Slug, now: Slug) -> Bool {
  head = if is_about_to_hush(was) { pacemaker.afresh } else { was.pacemaker }
  pacemaker.keeps_time(head, now.pacemaker, has_beaten())
}

// The head goes by this ring, in which the pulses have moved on and nothing else has happened yet.
spec fn has_only_moved_on(was: Slug, nerves: Ring) -> Bool {
  every spot, before in was.nerves.cells {
    nerves.cells[spot] == before.next(is_offered_a_pulse(was, spot))
  }
}

// On the first tick of calming, no pulse is passed on.
spec fn is_offered_a_pulse(was: Slug, spot: Spot) -> Bool {
  was.nerves.has_firing_neighbor(spot) and not is_about_to_hush(was)
}

spec fn has_beaten() -> Bool { Pacemaker.tick returned true }

spec fn reaches(reaction: Reaction, spot: Spot) -> Bool {
  spot == reaction.touch.spot
    or (reaction.flinched and ring.distance(spot, reaction.touch.spot) <= startled_reach)
}

// Rule: After Calm it, nothing circles until it's touched or twirled again.

// From when it's new or calmed until it's touched, no pulse is left over to circle, whatever it
// smells.
spec fn stays_at_peace(was: Slug, now: Slug, touches: [Touch]) -> Bool {
  if touches.is_empty() and was.is_at_peace() {
    now.is_at_peace() and now.nerves.surplus() == 0 and now.pacemaker.circling_ticks == 0
  }
}

// After the first tick of calming it isn't dizzy, and only a touch has a cell firing.
spec fn calming_begins_with_a_hush(was: Slug, now: Slug, touches: [Touch]) -> Bool {
  if is_about_to_hush(was) {
    not now.is_dizzy() and (now.nerves.is_silent() or not touches.is_empty())
  }
}

// On the tenth, unless it has been touched, the head beats and a smell fires its cell.
spec fn starts_afresh_on_time(was: Slug, now: Slug, touches: [Touch], smell: Spot?) -> Bool {
  if touches.is_empty() and was.is_at_peace() and was.ticks_calmed() + 1 == promised_first_beat {
    has_beaten()
      and now.nerves.is_firing(ring.head)
      and (now.is_startled() or now.fired_by_smell == smell)
  }
}

// How many ticks of its latest calming it has lived through.
spec fn Slug.ticks_calmed(self) -> Int { promised_calm_ticks - @calming_ticks }

spec fn is_about_to_hush(was: Slug) -> Bool { was.ticks_calmed() == 0 }

// Nothing will circle unless it's touched. Either its pulses are about to stop, or they have and
// every rest will be over by the fresh start, or all that it has will cancel.
pub spec fn Slug.is_at_peace(self) -> Bool {
  wait = @calming_ticks - fresh_start
  if @calming_ticks == calm_ticks {
    true
  } else if wait > 0 {
    @nerves.is_ready_within(wait) and @pacemaker.until_beat == wait
  } else {
    @nerves.is_settled() and @nerves.surplus() == 0
  }
}

// Rule: A flinch depends on the touch's strength and that spot's recent history.

// Every touch is felt, and leaves its cell firing unless that was resting.
spec fn feels_every_touch(now: Slug, touches: [Touch], reactions: [Reaction]) -> Bool {
  reactions.map(reaction => reaction.touch) == touches
    and every touch in touches { not now.nerves.is_ready(touch.spot) }
}

spec fn flinches_just_when_too_strong(reactions: [Reaction]) -> Bool {
  every reaction in reactions {
    reaction.flinched == (reaction.touch.strength > reaction.tolerance)
  }
}

// A touch is judged by its own spot's trust, as the touches before it have left that.
spec fn judges_each_by_its_spot(was: Slug, touches: [Touch], reactions: [Reaction]) -> Bool {
  reactions.size == touches.size and every i, reaction in reactions {
    trust = trust_partway(was.skin, touches[i].spot, touches[..i])
    reaction.tolerance == skin.tolerance_for(trust)
  }
}

// Whatever its history, it's never numb to a rough touch, and never startled by the faintest.
spec fn is_never_numb_or_jumpy(reactions: [Reaction]) -> Bool {
  every reaction in reactions {
    skin.ticklish_limit <= reaction.tolerance <= skin.gentle_limit
  }
}

// Stroking elsewhere leaves a spot with no history as ticklish as ever.
spec fn stays_ticklish_elsewhere(was: Slug, touches: [Touch], reactions: [Reaction]) -> Bool {
  reactions.size == touches.size and every i, reaction in reactions {
    spot = reaction.touch.spot
    if was.skin.trust[spot] == 0 and are_far_from(spot, touches[..i]) {
      reaction.tolerance == skin.ticklish_limit
    }
  }
}

// Every spot forgets a little, and then remembers each touch in turn.
spec fn remembers_each_touch(was: Slug, now: Slug, touches: [Touch]) -> Bool {
  every spot in 0..ring.size {
    now.skin.trust[spot] == trust_partway(was.skin, spot, touches)
  }
}

spec fn only_forgets_where_untouched(was: Slug, now: Slug, touches: [Touch]) -> Bool {
  every spot, before in was.skin.trust {
    if are_far_from(spot, touches) { now.skin.trust[spot] == max(before - 1, 0) }
  }
}

// Any flinch startles it for five seconds, and nothing else does.
spec fn is_startled_just_by_flinches(was: Slug, now: Slug, reactions: [Reaction]) -> Bool {
  has_flinched = reactions.any(reaction => reaction.flinched)
  now.startled_ticks
    == if has_flinched { promised_startle_ticks } else { max(was.startled_ticks - 1, 0) }
}

// A spot's trust partway through a tick, once it has felt these touches.
spec fn trust_partway(before: Skin, spot: Spot, touches: [Touch]) -> Int {
  skin.remembering_all(max(before.trust[spot] - 1, 0), spot, touches)
}

spec fn are_far_from(spot: Spot, touches: [Touch]) -> Bool {
  touches.all(touch => ring.distance(spot, touch.spot) > skin.memory_reach)
}

// Rule: All swimming comes from the skirt's motion.

// The skirt moves on from where it was, by one tick of the cells that are now firing.
spec fn skirt_follows_the_nerves(was: Slug, now: Slug) -> Bool {
  identical(now.skirt.last_curls, was.skirt.curls)
    and any Skirt.tick(skirt, nerves) returned _ {
      identical(skirt, now.skirt) and nerves == now.nerves
    }
}

spec fn is_moved_only_by_its_skirt(was: Slug, now: Slug) -> Bool {
  identical(now.body, was.body.after(now.skirt.pushes(was.body.pose.skyward())))
}

// Rule: It finds food by its own nerves.

// A smell fires only the cell that it reaches, and only if that has rested and it has an appetite.
spec fn smell_fires_only_its_cell(was: Slug, now: Slug, smell: Spot?) -> Bool {
  if now.fired_by_smell is some(spot) {
    smell == spot
      and now.nerves.is_firing(spot)
      and now.has_appetite()
      and was.nerves.cells[spot] is (:ready | :resting(1))
  }
}
