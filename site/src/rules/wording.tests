import ./clashes { review }
import ./helpers { monday, steady, visit }

fn details(visits: [Visit], wind: u16 = 60) -> List<Text> {
  problems(review(monday(visits), steady(wind: wind))).map(problem => problem.detail)
}

test "a clash says who, where and when, and gives the limit" {
  alpha = visit(:alpha, :a1, "08:00", "12:00")
  expect details([alpha, visit(:bravo, :b1, "08:00", "13:00")])
    == ["Kittiwake must drop Bravo at B1 at 07:45, but other calls hold it until 08:10."]
  expect details([
    alpha,
    visit(:bravo, :b1, "09:00", "12:00"),
    visit(:delta, :a2, "10:00", "12:00"),
  ]) == ["Delta waits 50 min on A2 for Kittiwake. The limit is 45 min."]
  expect details([alpha, visit(:alpha, :a2, "13:00", "14:00", boat: :fulmar)])
    == ["Alpha is due on A2 at 13:00, but isn't aboard Fulmar then."]
  expect details([alpha, visit(:bravo, :c1, "09:00", "11:00")])
    == ["Alpha is on A1 with no boat within 15 min, 08:41–11:45."]
  expect details([alpha], wind: 163) == [
    "The wind reaches 16.3 m/s while Alpha is on A1. The limit for mechanical work is 15.0 m/s.",
  ]
  expect details([visit(:alpha, :a1, "07:00", "18:00")])
    == ["Kittiwake is out for 13 h. The limit is 12 h."]
}
