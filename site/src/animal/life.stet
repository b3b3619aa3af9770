// All that can happen to the animal. Only proofs use this, to say how a Slug came to be as it is.
import ./ring { Spot }
import ./skin { Touch }
import ./slug { Slug }

pub type Event = tick(touches: List<Touch>, smell: Spot?) | calm

// The animal that started with this heading, once it has lived through these events.
pub spec fn lived(heading: F64, events: [Event]) -> Slug? {
  last = events.last() else return newborn(heading)
  after(try lived(heading, events[..events.size - 1]), last)
}

// These two results are optional because, to a proof, a call that panics gives none.
fn newborn(heading: F64) -> Slug? { Slug(heading: heading) }

fn after(take slug: Slug, event: Event) -> Slug? {
  match event {
    :tick(touches, smell) => _ = slug.tick(touches, smell: smell)
    :calm => slug.calm()
  }

  slug
}

// Whatever came before, nothing circles on any tick between a calming and the next touch.
pub proof fn calming_lasts(heading: F64, events: [Event], calmed: Size) {
  require calmed < events.size and events[calmed] == :calm
  require every at in calmed..events.size { is_free_of_touches(events[at]) }
  claim if lived(heading, events) is some(slug) {
    slug.is_at_peace()
      and (events[events.size - 1] == :calm or (slug.nerves.surplus() == 0 and not slug.is_dizzy()))
  }

  if calmed < events.size - 1 { calming_lasts(heading, events[..events.size - 1], calmed) }
}

spec fn is_free_of_touches(event: Event) -> Bool {
  if event is :tick(touches, _) { touches.is_empty() } else { true }
}
