// Invents teams, weather and visits that often fall just to one side of a limit.
import random { Rng }
import ./calendar { Day }
import ./crew { Roster, Skill, Team, Technician }
import ./farm { Boat, Turbine }
import ./helpers { at, plan_of, visit }
import ./jobs { Hours, Visit }
import ./plan { Plan }
import ./weather { Forecast, Weather }

fn one_of<T: Copy>(edit rng: Rng, choices: [T]) -> T { choices[rng.below(choices.size)] }

pub fn invent_roster(edit rng: Rng) -> Roster {
  var roster = Roster.usual()
  for person in Technician.all {
    if rng.chance(0.15) { roster.assign(person, one_of(edit rng, Team.all)) }
    if rng.chance(0.1) { roster.assign(person, none) }
  }

  roster
}

// A calm week with squalls of an hour or two, most of which peak at a limit or just over it.
pub fn invent_forecast(edit rng: Rng) -> Forecast {
  worst = u16(one_of(edit rng, [230, 250, 251]))
  (seas, winds): (List<u16>, List<u16>) =
    ([150, 151, 175, 176, worst], [100, 101, 120, 121, 150, 151, 180, 181, 240])
  var readings = List.filled(169, Weather { waves: 90, wind: 70 })
  for edit reading in readings {
    if rng.chance(0.3) { reading.waves = one_of(edit rng, seas) }
    if rng.chance(0.15) { reading.wind = one_of(edit rng, winds) }
  }

  Forecast { source: "Squalls", readings: readings.map(reading => some(reading)) }
}

// It often finishes along with one of the `others`, so that pickups queue for a boat.
pub fn invent_visit(edit rng: Rng, day: Day, others: [Visit]) -> Visit {
  var boat = one_of(edit rng, Boat.all), to = at("07:30") + 5 * rng.below(139)
  if not others.is_empty() and rng.chance(0.5) {
    rival = one_of(edit rng, others)
    (boat, to) = (rival.drop_boat, rival.hours.to)
  }

  longest = if rng.chance(0.3) { 138 } else { 30 }
  hours = Hours { from: max(at("07:00"), to - 30 - 5 * rng.below(longest)), to }
  (team, turbine) = (one_of(edit rng, Team.all), one_of(edit rng, Turbine.all))
  skill = if rng.chance(0.6) { Skill.mechanical } else { one_of(edit rng, Skill.all) }
  pickup_boat: Boat? = match rng.below(12) {
    0 => none
    1..=3 => one_of(edit rng, Boat.all)
    else => boat
  }

  Visit {
    ..visit(team, turbine, "07:00", "08:00", boat: boat, skill: skill),
    day,
    hours,
    pickup_boat,
  }
}

// The other days keep their usual teams.
pub fn staffed_plan(visits: [Visit], day: Day, roster: Roster) -> Plan {
  var plan = plan_of(visits)
  for person in Technician.all { plan.assign(day, person, roster.teams[Int(person)]) }
  plan
}
