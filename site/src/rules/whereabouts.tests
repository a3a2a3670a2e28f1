import ./helpers { Sketch, at, monday, visit }
import ./jobs { Visit }

fn sail(visits: [Visit]) -> Sailing { Sailing(monday(visits).visits) }

fn diary(sailing: Sailing, team: Team) -> List<Text> {
  day = Span { from: at("05:00"), to: at("21:00") }
  stays(sailing, team, day).map(stay => "{stay.span.label()} {stay.place.label()}")
}

test "a team goes out on one boat and comes home on the other" {
  sailing = sail([Visit { ..visit(:alpha, :a1, "08:00", "12:00"), pickup_boat: :fulmar }])
  expect diary(sailing, :alpha) == [
    "05:00–07:00 Ashore",
    "07:00–08:00 Aboard Kittiwake",
    "08:00–12:15 On A1",
    "12:15–13:00 Aboard Fulmar",
    "13:00–21:00 Ashore",
  ]
  expect diary(sailing, :bravo) == ["05:00–21:00 Ashore"]
  expect stranding(sailing, :alpha) is none
}

test "a team with no pickup stays on its turbine" {
  sailing = sail([Visit { ..visit(:alpha, :a1, "08:00", "12:00"), pickup_boat: none }])
  expect diary(sailing, :alpha).last() == "08:00–21:00 On A1"
  expect stranding(sailing, :alpha)?.call.turbine() == :a1
  expect waiting(sailing, :alpha).ending == :stranded_on(:a1)
}

test "one team waits on its turbine, and the other aboard" {
  sailing = sail([visit(:alpha, :a1, "08:00", "12:00"), visit(:bravo, :b1, "09:00", "12:10")])
  expect waiting(sailing, :alpha)
    == Waiting { on_turbine: 0, aboard: 30, ending: :ashore_at(at("13:30")) }

  // Bravo sails at 07:00, and takes until 08:45 to reach B1, which is 50 minutes out.
  expect waiting(sailing, :bravo)
    == Waiting { on_turbine: 15, aboard: 55, ending: :ashore_at(at("13:30")) }
}

fn landing_of(place: Place) -> Point {
  if place is :on_turbine(turbine) { turbine.point() } else { harbour }
}

test "every minute aboard is a wait, but for the team's own passage and drop-off" (
  sketches: List<Sketch>,
  team: Team,
) {
  sailing = sail(sketches.map(sketch => sketch.visit()))
  day = stays(sailing, team, Span { from: 0, to: 2 * 1440 })
  var idle = 0
  for i, stay in day {
    if stay.place is not :aboard(_) { continue }
    (from, to) = (day[i - 1].place, day[i + 1].place)
    idle += stay.span.minutes() - passage_minutes(landing_of(from), landing_of(to))
    if to != :ashore { idle -= 15 }
  }

  expect waiting(sailing, team).aboard == idle
}

test "a roll call finds each technician once" (sketches: List<Sketch>, steps: u8) {
  sailing = sail(sketches.map(sketch => sketch.visit()))
  counted =
    all_places().flat_map(place => people_at(sailing, Roster.usual(), place, Int(steps) * 5))
  expect counted.sorted_by(person => Int(person)) == Technician.all
}

test "people only step on or off a boat that's alongside" (sketches: List<Sketch>, team: Team) {
  sailing = sail(sketches.map(sketch => sketch.visit()))
  day = stays(sailing, team, Span { from: 0, to: 1440 })
  expect day[0].place == :ashore
  for i in 1..day.size {
    (boat, landing) = match (day[i - 1].place, day[i].place) {
      (:ashore, :aboard(boat)) | (:aboard(boat), :ashore) => (boat, harbour)
      (:on_turbine(turbine), :aboard(boat)) | (:aboard(boat), :on_turbine(turbine)) =>
        (boat, turbine.point())
      else => panic("the team moved without a boat")
    }

    expect Route(sailing, boat).position(day[i].span.from) == landing
  }
}

test "a team ends ashore unless it's stranded" (sketches: List<Sketch>, team: Team) {
  sailing = sail(sketches.map(sketch => sketch.visit()))
  expect (place_of_team(sailing, team, 1_000_000) == :ashore) == (stranding(sailing, team) is none)
}
