expect pulses(Circling { surplus: 1, seconds: 0 }) == "1 pulse is circling."
expect pulses(Circling { surplus: -3, seconds: 0 }) == "3 pulses are circling."
expect timing(Circling { surplus: 2, seconds: 59 }) == "Clockwise, for 0:59"
expect timing(Circling { surplus: -1, seconds: 125 }) == "Counterclockwise, for 2:05"

test "the left side's names mirror the right's" {
  for spot in 1..60 {
    expect place(120 - spot) == place(spot).replace("right", "left")
  }
}
