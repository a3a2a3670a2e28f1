import ./calendar { time_text }
import ./helpers { monday, visit }

fn log_of(visits: [Visit]) -> List<Text> {
  Sailing(monday(visits).visits).stops.map(stop => {
    call = stop.call
    "{time_text(stop.at)} {call.boat.label} {call.transfer.name} {call.team().label} {call.turbine().label}"
  })
}

test "a team waits while its boat collects another, but not for another boat" {
  alpha = visit(:alpha, :a1, "08:00", "12:00")
  expect log_of([alpha, visit(:bravo, :b1, "09:00", "12:10")]) == [
    "07:45 Kittiwake drop_off Alpha A1",
    "08:45 Kittiwake drop_off Bravo B1",
    "12:00 Kittiwake pickup Alpha A1",
    "12:25 Kittiwake pickup Bravo B1",
  ]
  expect log_of([alpha, visit(:bravo, :b1, "09:00", "12:10", boat: :fulmar)]).last()
    == "12:10 Fulmar pickup Bravo B1"
}

test "a team that's still on one turbine isn't put on another, or fetched from it" {
  expect log_of([visit(:alpha, :a1, "08:00", "12:00"), visit(:alpha, :a2, "10:00", "11:00")])
    == ["07:45 Kittiwake drop_off Alpha A1", "12:00 Kittiwake pickup Alpha A1"]
}

test "a team can change boats on a turbine, but not at sea" {
  first = visit(:alpha, :a1, "08:00", "10:00")
  second = visit(:alpha, :a2, "12:00", "13:00", boat: :fulmar)
  expect log_of([first, second]).size == 2
  expect log_of([Visit { ..first, pickup_boat: :fulmar }, second]).size == 4
}

test "a pickup goes before a drop-off that's due at the same minute" {
  log = log_of([visit(:alpha, :a2, "10:15", "11:00"), visit(:alpha, :a1, "08:00", "10:00")])
  expect log[1..3] == ["10:00 Kittiwake pickup Alpha A1", "10:20 Kittiwake drop_off Alpha A2"]
}

test "pickups that are due together go in the order they were placed, unless one ends sooner" {
  (alpha, bravo) = (visit(:alpha, :a1, "08:00", "12:00"), visit(:bravo, :a2, "09:00", "12:00"))
  expect log_of([alpha, bravo])[2] == "12:00 Kittiwake pickup Alpha A1"
  expect log_of([bravo, alpha])[2] == "12:00 Kittiwake pickup Bravo A2"
  expect log_of([alpha, visit(:bravo, :a2, "09:00", "11:55")])[2]
    == "11:55 Kittiwake pickup Bravo A2"
}
