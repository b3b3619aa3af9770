import vectors { vec2 }

const clearing = Clearing { corner: vec2(0.0, 0.0), size: vec2(100.0, 100.0) }
const water: Aim = :canvas(vec2(0.0, 0.0), clearing)

// Each touch as its spot and its strength. Every pixel counts as open water.
fn run(edit hands: Hands, ticks: Int) -> List<(Int, Int)> {
  var felt = List<(Int, Int)>()
  for _ in 0..ticks {
    hands.pass_time(1.0 / 30.0)
    for touch in hands.tick(aim => if aim is :spot(spot) { spot } else { none }) {
      felt.push((touch.spot, touch.strength))
    }
  }

  felt
}

test "each tap is felt once, even if both are over before a tick" {
  var hands = Hands()
  for spot in [7, 8] {
    hands.press(1, :poke, :spot(spot))
    hands.lift(1)
  }

  expect run(edit hands, 99) == [(7, 90), (8, 90)]
}

test "a finger that's held touches five times a second, until it lifts" {
  var hands = Hands()
  hands.press(1, :fingertip, :spot(7))
  expect run(edit hands, 30).size == 5
  hands.lift(1)
  hands.move(1, :spot(9), 1.0)
  expect run(edit hands, 30).is_empty()
}

test "a faster stroke is stronger, up to the tool's limit" {
  var hands = Hands()
  hands.press(1, :fingertip, :spot(7))
  expect run(edit hands, 1) == [(7, 30)]
  hands.move(1, :spot(8), 0.5)
  expect run(edit hands, 6) == [(8, 39)]
  hands.move(1, :spot(9), 50.0)
  expect run(edit hands, 12) == [(9, 75), (9, 30)]
}

test "a long way through open water doesn't make the arrival rough" {
  var hands = Hands()
  hands.press(1, :fingertip, water)
  hands.move(1, water, 50.0)
  expect run(edit hands, 2).is_empty()
  hands.move(1, :spot(7), 0.0)
  expect run(edit hands, 1) == [(7, 30)]
}

test "two fingers touch at once, and lift separately" {
  var hands = Hands()
  hands.press(1, :feather, :spot(7))
  hands.press(2, :feather, :spot(70))
  expect run(edit hands, 1) == [(7, 5), (70, 5)]
  hands.lift(1)
  expect run(edit hands, 6) == [(70, 5)]
}

test "each tool keeps its own pace and range, however wildly it's moved" {
  (tool, count, lightest, hardest) =
    each((Tool.feather, 10, 5, 15), (Tool.fingertip, 10, 30, 75), (Tool.poke, 2, 90, 100))
  var hands = Hands()
  hands.press(1, tool, :spot(7))
  expect run(edit hands, 60) == List.filled(count, (7, lightest))
  hands.move(1, :spot(7), each(1e3, F64.infinity()))
  hands.move(2, :spot(70), 1.0)
  expect run(edit hands, 1) == [(7, hardest)]
}
