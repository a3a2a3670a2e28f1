// Reads the sheets as a master would, and compares them with the plan and with each other.
import random
import ./clashes { review }
import ./helpers { at, fri, monday, opening_week, steady, visit }
import ./inventing { invent_roster, invent_visit, staffed_plan }
import ./jobs { Visit }
import ./weather { Weather }

fn invent_sound_day(seed: Int) -> DayPlan {
  var rng = random.new(seed)
  day = opening_week[rng.below(7)]
  var plan = DayPlan { day, visits: [], roster: invent_roster(edit rng) }
  for _ in 0..30 {
    visits = plan.visits + [invent_visit(edit rng, day, plan.visits)]
    busier = staffed_plan(visits, day, plan.roster).day(day)
    if review(busier, steady()).is_sound() { plan = busier }
  }

  plan
}

fn lines_for(sheets: [Sheet], boat: Boat?, order: Str, place: Str) -> List<Movement> {
  sheets
    .filter(sheet => boat == sheet.boat)
    .flat_map(sheet => sheet.movements)
    .filter(line => line.order == order and line.place == place)
}

test "each visit is on the sheets of the boats chosen for it, and nothing else is" (seed: Int) {
  plan = invent_sound_day(seed)
  sheets = sheets_for(plan, steady(), :draft)
  expect sheets.sum(sheet => sheet.movements.size - 2) == 2 * plan.visits.size
  for placed in plan.visits {
    (team, turbine, hours) = (placed.team.label, placed.job.turbine.label, placed.hours)
    drop_offs = lines_for(sheets, placed.drop_boat, "Drop off {team}", turbine)
    pickups = lines_for(sheets, placed.pickup_boat, "Pick up {team}", turbine)
    expect drop_offs.any(line => line.minute == hours.from - 15)
    expect pickups.any(line => hours.to <= line.minute <= hours.to + 45)
  }
}

test "a master who ticks off the manifest gets each head count, and lands the right people" (
  seed: Int,
) {
  plan = invent_sound_day(seed)
  for sheet in sheets_for(plan, steady(), :draft) {
    (boat, lines) = (sheet.boat.label, sheet.movements)
    var aboard = sheet.passengers.filter(it => it.outward == boat).map(it => it.name)
    expect (lines[0].order, lines[0].aboard) == ("Sail", aboard.size)
    for line in lines[1..lines.size - 1] {
      team = Team.all.first_where(it => line.order.ends_with(it.label)) else panic("no team")
      names = sheet.passengers.filter(it => it.team == team.label).map(it => it.name)
      expect names.join(", ") == plan.roster.members(team).map(person => person.label).join(", ")
      is_drop_off = line.order.starts_with("Drop off")
      expect names.all(name => aboard.has(name) == is_drop_off)
      if is_drop_off { aboard.retain(name => not names.has(name)) } else { aboard.extend(names) }
      expect line.aboard == aboard.size
    }

    expect aboard.sorted()
      == sheet.passengers.filter(it => it.homeward == boat).map(it => it.name).sorted()
    expect lines.last()?.aboard == 0
  }
}

test "a stranded team has no boat home" {
  stranded = Visit { ..visit(:alpha, :a1, "08:00", "12:00"), pickup_boat: none }
  [sheet] = sheets_for(monday([stranded]), steady(), :draft) else panic("only one boat sails")
  expect sheet.passengers.map(it => it.homeward) == ["No boat", "No boat", "No boat"]
  expect sheet.movements.map(line => line.aboard) == [3, 0, 0]
}

test "a line has its own day's worst weather, even if that's in the middle of the transfer" {
  var forecast = steady()
  forecast.readings[4 * 24 + 12] = Weather { waves: 170, wind: 120 }
  plan = DayPlan { ..monday([visit(:alpha, :a1, "08:00", "11:55")]), day: fri }
  expect sheets_for(plan, forecast, :draft)[0].movements
      .map(line => (line.minute, line.waves, line.wind))
    == [
      (at("07:00"), 50, 60), (at("07:45"), 50, 60), (at("11:55"), 170, 120), (at("12:55"), 60, 65),
    ]
}
