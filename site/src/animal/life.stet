// All that can happen to the animal. Only proofs use this, to say how a Slug came to be as it is.
import ./ring { Spot }
import ./skin { Touch }
import ./slug { Slug }

pub type Event = tick(touches: List<Touch>, smell: Spot?) | calm

// The animal that started with this heading, once it has lived through these events.
pub spec fn lived(heading: F64, events: [Event]) -> Slug? {
  last = events.last() else return newborn(heading)
  after(try lived(heading, events[..events.size - 1]), last)
}

// These two results are optional because, to a proof, a call that panics gives none.
fn newborn(heading: F64) -> Slug? { Slug(heading: heading) }

fn after(take slug: Slug, event: Event) -> Slug? {
  match event {
    :tick(touches, smell) => _ = slug.tick(touches, smell: smell)
    :calm => slug.calm()
  }

  slug
}
