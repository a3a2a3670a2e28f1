// Short ways to write the plans and the weather that tests need.
import ./crew { Roster, Skill, Team }
import ./farm { Boat, Turbine }
import ./jobs { Hours, Job, Visit }
import ./plan { DayPlan, Plan }

// Reads a time such as "08:30".
pub fn at(time: Str) -> Int {
  (hour, some(minute)) = time.cut(':') else panic("a time needs a colon")
  (hour.to_int() else panic("bad hour")) * 60 + (minute.to_int() else panic("bad minute"))
}

// A Monday visit for a four-hour job, with the same boat both ways.
pub fn visit(
  team: Team,
  turbine: Turbine,
  from: Str,
  to: Str,
  boat: Boat = :kittiwake,
  skill: Skill = :mechanical,
) -> Visit {
  job = Job { id: Int(turbine), title: "Service", turbine, skill, minutes: 240, fault: :running }
  hours = Hours { from: at(from), to: at(to) }
  Visit { id: 0, job, day: :monday, hours, team, drop_boat: boat, pickup_boat: boat }
}

pub fn plan_of(visits: [Visit]) -> Plan {
  var built = Plan([])
  for placed in visits {
    if not built.jobs.has(placed.job) { built.jobs.push(placed.job) }
    _ = built.add_visit(placed)
  }

  built
}

pub fn monday(visits: [Visit]) -> DayPlan { plan_of(visits).day(:monday) }
