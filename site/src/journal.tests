import ./animal/circling

data Visit { animal: Slug = Slug(), journal: Journal = Journal() }

fn Visit.watch(edit self, ticks: Int) {
  for _ in 0..ticks { @tick([]) }
}

fn Visit.tick(edit self, touches: [Touch]) {
  reactions = @animal.tick(touches)
  @journal.observe(@animal, reactions, Feeding {})
}

test "nothing is discovered by only watching" {
  var visit = Visit {}
  visit.watch(2000)
  expect visit.journal.notes.is_empty() and visit.journal.next_to_find() == :flinch
}

test "the first three hints lead to their notes, once each" {
  var visit = Visit {}
  visit.tick([Touch { spot: 30, strength: 5 }])
  expect visit.journal.notes.is_empty()
  visit.tick([Touch { spot: 30, strength: 30 }])
  expect visit.journal.notes == [:flinch]
  for _ in 0..9 { visit.tick([Touch { spot: 30, strength: 30 }]) }
  expect visit.journal.notes == [:flinch, :trust]
  visit.tick([Touch { spot: 90, strength: 30 }])
  expect visit.journal.notes == [:flinch, :trust, :elsewhere]
}

test "a somersault counts once it's upright again" {
  var visit = Visit {}
  visit.tick([Touch { spot: 30, strength: 90 }])
  visit.watch(25)
  expect visit.journal.notes == [:flinch]
  visit.watch(200)
  expect visit.journal.notes == [:flinch, :somersault]
}

test "a circling pulse is noted after a lap, and after a minute" {
  var visit = Visit {}
  visit.watch(circling.ticks_before_touch)
  visit.tick([circling.light_touch])
  visit.watch(119)
  expect visit.journal.notes.is_empty()
  visit.watch(1680)
  expect visit.journal.notes == [:lap]
  visit.watch(1)
  expect visit.journal.notes == [:lap, :minute]
}

test "one slow stroke all the way round makes friends, and half of it doesn't" {
  var visit = Visit {}
  for spot in 0..ring.size {
    visit.tick([Touch { spot, strength: 33 }])
    visit.watch(5)
    if spot == 60 { expect not visit.journal.notes.has(:friends) }
  }

  expect visit.journal.notes.has(:friends)
}
