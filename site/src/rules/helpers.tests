// Short ways to write the plans and the weather that tests need.
import ./calendar { Day, opening_day }
import ./crew { Skill, Team }
import ./farm { Boat, Turbine }
import ./jobs { Brief, Hours, Job, Visit }
import ./plan { DayPlan, Plan }
import ./weather { Forecast, Weather }

// The days from 12 to 18 April.
pub const opening_week = opening_day.week()
pub const mon = Day { number: 0 }
pub const tue = Day { number: 1 }
pub const wed = Day { number: 2 }
pub const thu = Day { number: 3 }
pub const fri = Day { number: 4 }
pub const sat = Day { number: 5 }
pub const sun = Day { number: 6 }

// Reads a time such as "08:30".
pub fn at(time: Str) -> Int {
  (hour, some(minute)) = time.cut(':') else panic("a time needs a colon")
  (hour.to_int() else panic("bad hour")) * 60 + (minute.to_int() else panic("bad minute"))
}

// A Monday visit, with the same boat both ways.
pub fn visit(
  team: Team,
  turbine: Turbine,
  from: Str,
  to: Str,
  boat: Boat = :kittiwake,
  skill: Skill = :mechanical,
) -> Visit {
  job = Brief { id: Int(turbine), title: "Service", turbine, skill, fault: :running }
  hours = Hours { from: at(from), to: at(to) }
  Visit { id: 0, job, day: mon, hours, team, drop_boat: boat, pickup_boat: boat }
}

pub fn four_hour_job(brief: Brief) -> Job {
  Brief { id, title, turbine, skill, fault } = brief
  Job { id, title, turbine, skill, minutes: 240, fault }
}

pub fn plan_of(visits: [Visit]) -> Plan {
  var jobs = List<Job>()
  for placed in visits {
    job = four_hour_job(placed.job)
    if not jobs.has(job) { jobs.push(job) }
  }

  var built = Plan(jobs)
  for placed in visits { _ = built.add_visit(placed) }
  built
}

pub fn monday(visits: [Visit]) -> DayPlan { plan_of(visits).day(mon) }

type Quarter = Int where 0 <= it <= 30
type Quarters = Int where 2 <= it <= 18

// A visit for tests to generate, in quarter hours so that calls often fall together.
pub data Sketch {
  team: Team,
  turbine: Turbine,
  start: Quarter,
  length: Quarters,
  drop_boat: Boat,
  pickup_boat: Boat?,
}

pub fn Sketch.visit(self) -> Visit {
  from = at("07:00") + @start * 15
  Visit {
    ..visit(@team, @turbine, "07:00", "08:00", boat: @drop_boat),
    hours: Hours { from, to: from + @length * 15 },
    pickup_boat: @pickup_boat,
  }
}

pub fn steady(waves: u16 = 50, wind: u16 = 60) -> Forecast {
  Forecast { source: "Steady", readings: List.filled(169, some(Weather { waves, wind })) }
}

// Calm until this hour of the week, and a gale from an hour later.
pub fn gale_after(calm_until: Int) -> Forecast {
  (calm, gale) = (Weather { waves: 50, wind: 60 }, Weather { waves: 350, wind: 140 })
  readings = List.filled_by(169, hour => some(if hour <= calm_until { calm } else { gale }))
  Forecast { source: "Gale", readings }
}

// The same forecast, with no reading at these hours.
pub fn lacking(hours: [Int], take forecast: Forecast) -> Forecast {
  for hour in hours { forecast.readings[hour] = none }
  forecast
}

// A steady forecast for just these hours, counting both ends.
pub fn spell(first_hour: Int, last_hour: Int, waves: u16 = 50) -> Forecast {
  readings = List.filled(last_hour - first_hour + 1, some(Weather { waves, wind: 60 }))
  Forecast { source: "Spell", first_hour, readings }
}
