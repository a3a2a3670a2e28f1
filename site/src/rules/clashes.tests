import random
import ./crew { Skill }
import ./helpers { gale_after, lacking, mon, monday, steady, visit }
import ./inventing { invent_visit }
import ./weather { Weather }
import ./whereabouts { stays }

fn kind(cause: Cause) -> Str {
  match cause {
    :boat_in_two_places(_) => "boat"
    :team_in_two_places => "team"
    :rough_water(_, _) => "waves"
    :high_wind(_) => "wind"
    :missing_skill => "skill"
    :short_handed => "hands"
    :out_of_reach => "reach"
    :no_way_off => "cut off"
    :heavy_sea(_) => "sea"
    :long_trip(_, _) => "trip"
    :long_offshore(_) => "offshore"
    :shared_turbine(_) => "shared"
    :no_forecast(_) => "unknown"
  }
}

fn clashes_of(plan: DayPlan, forecast: Forecast) -> List<Text> {
  review(plan, forecast).clashes
    .map(it => "{kind(it.cause)} {it.visit.job.turbine.label} {it.span.label()}")
}

fn in_calm(visits: [Visit]) -> List<Text> { clashes_of(monday(visits), steady()) }

test "a drop-off may not be late at all" {
  alpha = visit(:alpha, :a1, "08:00", "12:00")
  expect in_calm([alpha, visit(:bravo, :a2, "08:20", "13:00")]) == []
  expect in_calm([alpha, visit(:bravo, :a2, "08:15", "13:00")]) == ["boat A2 08:00–08:20"]
}

test "a pickup may be 45 minutes late, and no more" {
  others: List<Visit> = [visit(:alpha, :a1, "08:00", "12:00"), visit(:bravo, :b1, "09:00", "12:00")]
  expect in_calm(others + [visit(:delta, :a2, "10:00", "12:05")]) == []
  expect in_calm(others + [visit(:delta, :a2, "10:00", "12:00")]) == ["boat A2 12:00–13:05"]
}

test "each boat has its own wave limit, which it may reach" {
  kittiwake = monday([visit(:alpha, :a1, "08:00", "12:00")])
  fulmar = monday([visit(:alpha, :a1, "08:00", "12:00", boat: :fulmar)])
  expect clashes_of(kittiwake, steady(waves: 150)) == []
  expect clashes_of(kittiwake, steady(waves: 151))
    == ["waves A1 07:45–08:00", "waves A1 12:00–12:15"]
  expect clashes_of(fulmar, steady(waves: 175)) == []
  expect clashes_of(fulmar, steady(waves: 176)).size == 2
}

test "a pickup is judged when it happens, and not when it was due" {
  bravo = visit(:bravo, :a2, "09:00", "12:00")
  expect clashes_of(monday([bravo]), gale_after(12)) == ["sea A2 12:41–13:01"]
  expect clashes_of(monday([visit(:alpha, :a1, "08:00", "12:00"), bravo]), gale_after(12))
    == ["waves A2 12:20–12:35", "sea A2 12:41–13:21"]
}

test "the wind limit depends on the work" {
  ropes = monday([visit(:charlie, :a1, "08:00", "12:00", skill: :rope_access)])
  expect clashes_of(ropes, steady(wind: 100)) == []
  expect clashes_of(ropes, steady(wind: 101)) == ["wind A1 07:45–12:15"]
  expect clashes_of(monday([visit(:charlie, :a1, "08:00", "12:00")]), steady(wind: 101)) == []
}

test "a team needs the skill, and two people" {
  var plan = monday([visit(:alpha, :a1, "08:00", "12:00", skill: :gearbox)])
  expect clashes_of(plan, steady()) == []
  plan.roster.assign(:ingrid, :bravo)
  expect clashes_of(plan, steady()) == ["skill A1 08:00–12:00"]
  plan.roster.assign(:femi, none)
  expect clashes_of(plan, steady()) == ["hands A1 08:00–12:00", "skill A1 08:00–12:00"]
}

test "a team is out of reach while the only boat is on the far string" {
  (near, far) = (visit(:alpha, :a1, "08:00", "12:00"), visit(:bravo, :c1, "09:00", "11:00"))

  // The boat leaves A1 at 08:25 and C1 at 11:40. It covers the 7.6 km in 20 minutes, and is over
  // 6 km from A1 for the outer 4 of them.
  expect in_calm([near, far]) == ["reach A1 08:41–11:45"]
  expect in_calm([near, far, visit(:delta, :b2, "08:00", "12:00", boat: :fulmar)]) == []
}

// It's calm, apart from these hours of Monday.
fn squalls(hours: [Size], waves: u16) -> Forecast {
  var forecast = steady(waves: 100)
  for hour in hours { forecast.readings[hour] = Weather { waves, wind: 60 } }
  forecast
}

test "each spell with no way off is a clash, even if it lasts a minute" {
  plan = monday([visit(:alpha, :a1, "08:00", "15:00")])
  expect clashes_of(plan, squalls([10, 13], 150)) == []
  expect clashes_of(plan, squalls([10, 13], 151))
    == ["cut off A1 10:00–10:01", "cut off A1 13:00–13:01"]
}

test "a rough transfer takes the place of its own visit's spells, and not of another's" {
  (alpha, bravo) = (visit(:alpha, :a1, "08:00", "15:00"), visit(:bravo, :a2, "09:00", "14:00"))
  expect clashes_of(monday([alpha, bravo]), squalls([8, 11], 151))
    == ["waves A1 07:45–08:00", "cut off A2 11:00–11:01"]
  expect clashes_of(monday([alpha, bravo]), squalls([11, 15], 151))
    == ["cut off A2 11:00–11:01", "waves A1 15:00–15:15"]
}

test "a team needs a way off while it waits to be fetched" {
  plan = monday([visit(:alpha, :a1, "08:00", "11:40"), visit(:bravo, :b1, "09:00", "11:40")])
  expect clashes_of(plan, squalls([12], 151)) == ["cut off B1 12:00–12:01"]
}

test "no minute is both out of reach and cut off" {
  plan = monday([visit(:alpha, :a1, "08:00", "12:00"), visit(:bravo, :c1, "09:00", "11:00")])
  expect clashes_of(plan, squalls([10], 151)) == ["reach A1 08:41–11:45", "cut off C1 10:00–10:01"]
}

fn heavy_seas(visits: [Visit], forecast: Forecast) -> List<Text> {
  clashes_of(monday(visits), forecast).filter(it => it.starts_with("sea"))
}

// Kittiwake sails at 07:00, calls at A1, A2, A2 and A1, and berths at 16:00.
test "a boat has one clash for a heavy sea, which goes to the visit that it's making for or has left" {
  visits: List<Visit> = [visit(:alpha, :a1, "08:00", "15:00"), visit(:bravo, :a2, "09:00", "14:00")]
  expect heavy_seas(visits, squalls([6, 17], 251)) == []
  expect heavy_seas(visits, squalls([7, 11, 16], 250)) == []
  expect heavy_seas(visits, squalls([7, 11, 16], 251)) == ["sea A1 07:00–07:01"]
  expect heavy_seas(visits, squalls([11, 16], 251)) == ["sea A2 11:00–11:01"]
  expect heavy_seas(visits, squalls([16], 251)) == ["sea A1 16:00–16:01"]
}

test "on any tangled day, each boat's heavy sea is from the first such minute of its trip" (
  seed: Int,
) {
  var rng = random.new(seed), visits = List<Visit>()
  for _ in 0..=rng.below(6) { visits.push(invent_visit(edit rng, mon, visits)) }
  forecast = squalls(List.filled_by(3, _ => rng.below(24)), u16(249 + rng.below(40)))
  found = review(monday(visits), forecast)
  for route in found.routes {
    minutes = List.filled_by(30 * 60, minute => minute)
    out = minutes.filter(minute => route.is_at_sea(minute) or route.is_at_sea(minute - 1))
    first = out.first_where(minute => forecast.waves(mon, minute) > 250)
    named = found.clashes.filter(it => it.cause == :heavy_sea(route.boat)).map(it => it.span.from)
    expect named.size <= 1 and named.first() == first
  }
}

test "a team can't do two jobs at once" {
  first = visit(:alpha, :a1, "08:00", "12:00")
  expect in_calm([first, visit(:alpha, :a2, "11:00", "13:00")]) == ["team A2 11:00–13:00"]
  expect in_calm([first, visit(:alpha, :a2, "12:35", "14:00")]) == []
}

test "a boat may be out for twelve hours" {
  expect in_calm([visit(:alpha, :a1, "07:00", "17:00")]) == []
  expect in_calm([visit(:alpha, :a1, "07:00", "17:05")]) == ["trip A1 17:05–17:20"]
}

// Leaves out a team that's never ashore again, or that leaves and lands from the same boat.
fn overtime_by_roll_call(sailing: Sailing, team: Team) -> List<Cause> {
  diary = stays(sailing, team, Span { from: 0, to: 30 * 60 })
  if diary.size == 1 or diary.last()?.place != :ashore { return [] }
  (outward, homeward) = (diary[1], diary[diary.size - 2])
  minutes = homeward.span.to - outward.span.from
  if minutes > 720 and outward.place != homeward.place { [:long_offshore(minutes)] } else { [] }
}

test "on any tangled day, a team is too long offshore just when the roll call says" (seed: Int) {
  var rng = random.new(seed), visits = List<Visit>()
  for _ in 0..6 { visits.push(invent_visit(edit rng, mon, visits)) }
  found = review(monday(visits), steady())
  for team in Team.all {
    causes = found.clashes.filter(it => it.visit.team == team).map(it => it.cause)
    expect causes.filter(it => it is :long_offshore(_))
      == overtime_by_roll_call(found.sailing, team)
  }
}

fn sharing(visits: [Visit]) -> List<Text> { in_calm(visits).filter(it => it.starts_with("shared")) }

test "two jobs can't share a turbine if either needs ropes or high voltage" {
  (first, second) = (each(Skill.all), each(Skill.all))
  var bravo = visit(:bravo, :a1, "11:55", "14:00", skill: second)
  bravo.job.id = 99
  found = sharing([visit(:alpha, :a1, "08:00", "12:00", skill: first), bravo])
  if [first, second].all(skill => skill is :mechanical | :gearbox | :hydraulics) {
    expect found == []
  } else {
    expect found == ["shared A1 11:55–12:00"]
  }
}

test "each pair that shares is one clash, unless it's one team or one job" {
  ropes = visit(:charlie, :a1, "08:00", "12:00", skill: :rope_access)
  same_job = visit(:delta, :a1, "09:00", "13:00", skill: :rope_access)
  expect sharing([ropes, same_job]) == []
  expect sharing([ropes, visit(:charlie, :a1, "10:00", "14:00")]) == []
  expect sharing([ropes, visit(:alpha, :a1, "10:00", "14:00"), same_job])
    == ["shared A1 10:00–12:00", "shared A1 10:00–13:00"]
}

test "a day with no clashes isn't sound if it leaves someone out there" {
  found = review(
    monday([
      Visit { ..visit(:alpha, :a1, "08:00", "12:00"), pickup_boat: none },
      visit(:bravo, :a2, "09:00", "13:00"),
    ]),
    steady(),
  )
  expect found.clashes.is_empty() and not found.is_sound()
  expect found.stranded.map(stop => stop.call.team()) == [:alpha]
}

test "on a day that isn't covered, one clash replaces the weather's, and the others stay" {
  plan = monday([
    visit(:alpha, :a1, "08:00", "12:00"),
    visit(:bravo, :a2, "09:00", "13:00", skill: :gearbox),
  ])
  gale = steady(waves: 300, wind: 200)
  expect clashes_of(plan, gale).size == 8
  expect clashes_of(plan, lacking([each(0, 3, 24)], gale))
    == ["unknown A1 00:00–24:00", "skill A2 09:00–13:00"]
  expect clashes_of(plan, lacking([25], gale)) == clashes_of(plan, gale)
}

test "a squall isn't a clash on a day that isn't covered, and a day with no visits has none" {
  forecast = lacking([24], squalls([10], 151))
  expect clashes_of(monday([visit(:alpha, :a1, "08:00", "15:00")]), forecast)
    == ["unknown A1 00:00–24:00"]
  expect review(monday([]), forecast).is_sound()
}
