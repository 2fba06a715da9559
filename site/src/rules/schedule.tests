// Gives the light on each seat in turn, starting with the player's.
fn lights(schedule: Schedule, round: Size) -> Text {
  names = List.filled_by(4, seat => match schedule.light_on(seat, round) {
    :through(pane) => pane.name
    :shade => "shade"
  })

  names.join(" ")
}

test "the panes move one seat clockwise each round, and are back after four" {
  schedule = Schedule { ruby_starts_over: 1 }
  expect lights(schedule, 0) == "sapphire ruby amber emerald"
  expect lights(schedule, 1) == "emerald sapphire ruby amber"
  expect lights(schedule, 2) == "amber emerald sapphire ruby"
  expect lights(schedule, 4) == lights(schedule, 0)
}

test "the cat's shade begins in its round, and drifts with its pane" {
  schedule = Schedule { ruby_starts_over: 0, nap: Nap { pane: :amber, from_round: 1 } }
  expect lights(schedule, 0) == "ruby amber emerald sapphire"
  expect lights(schedule, 1) == "sapphire ruby shade emerald"
  expect lights(schedule, 2) == "emerald sapphire ruby shade"
}
