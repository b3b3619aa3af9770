import vectors { vec3 }
import ./animal/circling
import ./animal/skin { Touch }

// It's this far ahead of a new animal's mouth, and this far to its right. A length is 3.18.
fn morsel_at(ahead: F64, aside: F64, dropped_at: Int = 0) -> Morsel {
  Morsel { position: vec3(0.92 + ahead, aside, 0.0), dropped_at }
}

fn food_of(morsels: [Morsel]) -> Food {
  var food = Food()
  for morsel in morsels { expect food.drop(morsel) }
  food
}

test "the water holds five morsels, and takes another once one has gone" {
  var food = food_of(List.filled_by(5, i => morsel_at(F64(i), 0.0)))
  expect not food.drop(morsel_at(9.0, 0.0)) and food.morsels.size == 5
  expect food.tick(Slug(), 1) == [morsel_at(0.0, 0.0)]
  expect food.drop(morsel_at(9.0, 0.0)) and food.dropped == 6
}

test "it eats every morsel within an eighth of a length at once, and no other" {
  near = [morsel_at(0.397, 0.0), morsel_at(0.0, -0.397)]
  far = [morsel_at(-0.398, 0.0), morsel_at(0.3, 0.3)]
  var food = food_of([near[0], far[0], near[1], far[1]])
  expect food.tick(Slug(), 1) == near and food.morsels == far
  expect (food.eaten, food.dissolved) == (2, 0)
}

test "each morsel dissolves two minutes after it was dropped" {
  later = morsel_at(5.0, 0.0, dropped_at: 8)
  var food = food_of([morsel_at(5.0, 0.0, dropped_at: 7), later])
  expect food.tick(Slug(), 3606) == [] and food.morsels.size == 2
  expect food.tick(Slug(), 3607) == [] and food.morsels == [later]
  expect (food.eaten, food.dissolved) == (0, 1)
}

test "a morsel that's eaten on its last tick doesn't dissolve too" {
  var food = food_of([morsel_at(0.0, 0.0)])
  _ = food.tick(Slug(), 3600)
  expect (food.eaten, food.dissolved) == (1, 0)
}

test "it smells the morsel nearest its mouth, and the older of two that are as near" {
  (right, left) = (morsel_at(0.0, 2.0), morsel_at(0.0, -2.0, dropped_at: 1))
  expect food_of([morsel_at(-2.1, 0.0), right, left]).smelled_by(Slug()) == right
  expect food_of([right, morsel_at(1.9, 0.0)]).smelled_by(Slug()) == morsel_at(1.9, 0.0)
}

test "it smells as far as three lengths" {
  expect Food().interest(Slug()) is none
  expect food_of([morsel_at(-9.53, 0.0)]).interest(Slug()) == :smelling
  expect food_of([morsel_at(-9.55, 0.0)]).interest(Slug()) == :too_far
}

test "startled or dizzy, it neither smells nor eats, and startled is said first" {
  (is_circling, strength, interest) =
    each((false, 16, Interest.startled), (true, 5, Interest.dizzy), (true, 16, Interest.startled))
  var animal = Slug()
  for _ in 0..circling.ticks_before_touch { _ = animal.tick([]) }
  _ = animal.tick(if is_circling { [circling.light_touch] } else { [] })
  for _ in 0..20 { _ = animal.tick([]) }
  _ = animal.tick([Touch { spot: 75, strength }])
  expect animal.is_dizzy() == is_circling

  var food = food_of([Morsel { position: animal.mouth(), dropped_at: 0 }])
  expect food.tick(animal, 1) == [] and food.smelled_by(animal) is none
  expect food.interest(animal) == interest
  expect food_of([morsel_at(50.0, 0.0)]).interest(animal) == interest
}
