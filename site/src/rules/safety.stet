// What a technician can count on in a day that can be issued. It's worded from their side, with
// the limits written out, so that it doesn't share the mistakes of the code that finds clashes.
// Nothing here is ever run.
import ./calendar { Day }
import ./course
import ./crew { Roster, Team, Technician }
import ./farm { Boat, Turbine, harbour, passage_minutes }
import ./jobs { Visit, wind_limit }
import ./plan { DayPlan }
import ./sailing { Sailing, Stop, last_stop }
import ./weather { Forecast }
import ./whereabouts { is_on_its_turbine_while_it_works, place_by_stops, true_place }

// Work ends by 19:00. The longest wait, a transfer and the longest run home bring that to 21:05.
pub const nightfall = 21 * 60 + 5

pub spec fn is_safe_day(plan: DayPlan, sailing: Sailing, forecast: Forecast) -> Bool {
  is_clear_of_clashes(plan, sailing, forecast)
    and every team: Team { place_by_stops(sailing, team, nightfall) == :ashore }
}

pub spec fn is_clear_of_clashes(plan: DayPlan, sailing: Sailing, forecast: Forecast) -> Bool {
  has_forecast(plan, forecast)
    and is_work_safe(plan, sailing, forecast)
    and can_get_on_and_off(plan, sailing, forecast)
    and keeps_out_of_heavy_seas(sailing, plan.day, forecast)
    and is_within_hours(sailing)
    and are_kept_apart(plan.visits)
}

// Nobody is sent out on a day that has an hour of unknown weather.
pub spec fn has_forecast(plan: DayPlan, forecast: Forecast) -> Bool {
  opaque
  plan.visits.is_empty()
    or every hour in 0..=24 { forecast.reading(plan.day.number * 24 + hour) is not none }
}

pub spec fn is_work_safe(plan: DayPlan, sailing: Sailing, forecast: Forecast) -> Bool {
  opaque
  (every visit in plan.visits { is_well_crewed(visit, plan.roster) })
    and (every visit in plan.visits { is_safe_aloft(visit, sailing, forecast) })
}

pub spec fn can_get_on_and_off(plan: DayPlan, sailing: Sailing, forecast: Forecast) -> Bool {
  opaque
  (every stop in sailing.stops {
    is_on_time(stop) and is_in_calm_water(stop, plan.day, forecast)
  }) and (every visit in plan.visits { has_way_off(visit, sailing, plan.day, forecast) })
}

pub spec fn keeps_out_of_heavy_seas(sailing: Sailing, day: Day, forecast: Forecast) -> Bool {
  opaque
  every boat: Boat { is_bearable_trip(sailing, boat, day, forecast) }
}

pub spec fn is_bearable_trip(sailing: Sailing, boat: Boat, day: Day, forecast: Forecast) -> Bool {
  opaque
  stops = course.stops_of(sailing, boat)
  stops.is_empty() or every minute in course.leaves_at(stops, 0)..=course.home_at(stops) {
    forecast.waves(day, minute) <= 250
  }
}

pub spec fn is_within_hours(sailing: Sailing) -> Bool {
  opaque
  (every boat: Boat { is_short_trip(sailing, boat) })
    and (every team: Team { is_short_day(sailing, team) })
}

pub spec fn is_short_trip(sailing: Sailing, boat: Boat) -> Bool {
  opaque
  stops = course.stops_of(sailing, boat)
  stops.is_empty() or course.home_at(stops) - course.leaves_at(stops, 0) <= 12 * 60
}

// A stranded team has no time of coming home. Its day is unsafe because it doesn't end ashore.
pub spec fn is_short_day(sailing: Sailing, team: Team) -> Bool {
  opaque
  first = sailing.stops.first_where(stop => stop.call.visit.team == team) else return true
  last = sailing.stops.last_where(stop => stop.call.visit.team == team) else return true
  sails_at = course.leaves_at(course.stops_of(sailing, first.call.boat), 0)
  last.call.transfer == :drop_off
    or course.home_at(course.stops_of(sailing, last.call.boat)) - sails_at <= 12 * 60
}

pub spec fn is_well_crewed(visit: Visit, roster: Roster) -> Bool {
  opaque
  hands = Technician.all.count(person => roster.team_of(person) == visit.team)
  hands >= 2 and any person: Technician {
    roster.team_of(person) == visit.team and person.skills.has(visit.job.skill)
  }
}

pub spec fn are_kept_apart(visits: [Visit]) -> Bool {
  opaque
  every visit in visits {
    every other in visits { not intrudes_on(visit, other) }
  }
}

pub spec fn intrudes_on(visit: Visit, other: Visit) -> Bool {
  other.job.skill is :high_voltage | :rope_access
    and visit.job.turbine == other.job.turbine
    and visit.team != other.team
    and visit.job != other.job
    and visit.hours.from < other.hours.to
    and other.hours.from < visit.hours.to
}

pub spec fn is_on_time(stop: Stop) -> Bool {
  hours = stop.call.visit.hours
  match stop.call.transfer {
    :drop_off => stop.at + 15 <= hours.from
    :pickup => stop.at <= hours.to + 45
  }
}

pub spec fn is_in_calm_water(stop: Stop, day: Day, forecast: Forecast) -> Bool {
  opaque
  every minute in stop.at..=stop.end() { forecast.waves(day, minute) <= stop.call.boat.wave_limit }
}

// The team gets to the job, and until it's off again, a boat is near and the wind is low enough.
pub spec fn is_safe_aloft(visit: Visit, sailing: Sailing, forecast: Forecast) -> Bool {
  opaque
  drop_off = sailing.stop_for(visit, :drop_off) else return false
  until = sailing.stop_for(visit, :pickup)?.end() else visit.hours.to
  limit = wind_limit(visit.job.skill)
  forecast.wind(visit.day, drop_off.at) <= limit
    and (every minute in drop_off.at..=until { forecast.wind(visit.day, minute) <= limit })
    and (every minute in drop_off.at..until { has_boat_near(sailing, visit.job.turbine, minute) })
}

pub spec fn has_boat_near(sailing: Sailing, turbine: Turbine, minute: Int) -> Bool {
  opaque
  any boat: Boat {
    is_near(course.position(course.stops_of(sailing, boat), minute), turbine)
  }
}

pub spec fn has_way_off(visit: Visit, sailing: Sailing, day: Day, forecast: Forecast) -> Bool {
  opaque
  drop_off = sailing.stop_for(visit, :drop_off) else return true
  until = sailing.stop_for(visit, :pickup)?.end() else visit.hours.to
  every minute in drop_off.at..until {
    has_help(sailing, visit.job.turbine, minute, forecast.waves(day, minute))
  }
}

// Some boat is near, and may make a transfer in these waves.
pub spec fn has_help(sailing: Sailing, turbine: Turbine, minute: Int, waves: Int) -> Bool {
  opaque
  any boat: Boat {
    waves <= boat.wave_limit
      and is_near(course.position(course.stops_of(sailing, boat), minute), turbine)
  }
}

pub spec fn is_near(position: (Int, Int), turbine: Turbine) -> Bool {
  (east, south) = (position.0 - turbine.east, position.1 - turbine.south)
  east * east + south * south <= 6000 * 6000
}

// On a safe day, the roll call has each job's technicians on its turbine for all its hours.
pub proof fn is_at_work_on_a_safe_day(
  plan: DayPlan,
  sailing: Sailing,
  forecast: Forecast,
  visit: Visit,
  person: Technician,
  minute: Int,
) {
  require is_safe_day(plan, sailing, forecast) and plan.visits.has(visit)
  require plan.roster.team_of(person) == visit.team and visit.hours.from <= minute < visit.hours.to
  claim true_place(sailing, plan.roster, person, minute) == :on_turbine(visit.job.turbine)

  if sailing.stop_for(visit, :drop_off) is some(drop_off) {
    is_on_its_turbine_while_it_works(sailing, drop_off, minute)
  }
}

// On a safe day, whoever the roll call has on a turbine could be taken off at that very minute.
pub proof fn can_be_taken_off_on_a_safe_day(
  plan: DayPlan,
  forecast: Forecast,
  person: Technician,
  minute: Int,
) {
  spec sailing = Sailing(plan.visits)

  require is_safe_day(plan, sailing, forecast)

  claim if true_place(sailing, plan.roster, person, minute) is :on_turbine(turbine) {
    has_help(sailing, turbine, minute, forecast.waves(plan.day, minute))
  }

  if plan.roster.team_of(person) is some(team)
      and whereabouts.latest_stop(sailing.stops, team, minute) is some(latest)
      and latest.call.transfer == :drop_off {
    is_not_stranded_on_a_safe_day(plan, sailing, forecast, team)
    is_fetched_from_each_job(sailing, latest.call.visit)
    is_within_its_visit(plan.visits, latest, minute)
    prove has_way_off(latest.call.visit, sailing, plan.day, forecast)
  }
}

// On a safe day, whoever the roll call has offshore is ashore 12 hours later, and stays there.
pub proof fn is_ashore_within_twelve_hours_on_a_safe_day(
  plan: DayPlan,
  sailing: Sailing,
  forecast: Forecast,
  person: Technician,
  minute: Int,
  later: Int,
) {
  require is_safe_day(plan, sailing, forecast) and later >= minute + 12 * 60
  require true_place(sailing, plan.roster, person, minute) != :ashore
  claim true_place(sailing, plan.roster, person, later) == :ashore

  if plan.roster.team_of(person) is some(team) {
    is_not_stranded_on_a_safe_day(plan, sailing, forecast, team)
    prove is_short_day(sailing, team)
    whereabouts.is_offshore_only_between_its_boats(sailing, team, minute)
    if place_by_stops(sailing, team, later) != :ashore {
      whereabouts.is_offshore_only_between_its_boats(sailing, team, later)
    }
  }
}

// On a safe day, whenever the waves are over 2.50 m, each boat is in the harbour.
pub proof fn is_in_harbour_in_a_heavy_sea_on_a_safe_day(
  plan: DayPlan,
  sailing: Sailing,
  forecast: Forecast,
  boat: Boat,
  minute: Int,
) {
  require is_safe_day(plan, sailing, forecast) and forecast.waves(plan.day, minute) > 250
  claim course.position(course.stops_of(sailing, boat), minute) == (0, 0)

  prove is_bearable_trip(sailing, boat, plan.day, forecast)

  course.is_in_harbour_outside_its_trip(sailing, boat, minute)
}

// On a safe day, whenever the waves are over 2.50 m, the roll call has everyone ashore.
pub proof fn is_ashore_in_a_heavy_sea_on_a_safe_day(
  plan: DayPlan,
  forecast: Forecast,
  person: Technician,
  minute: Int,
) {
  spec sailing = Sailing(plan.visits)

  require is_safe_day(plan, sailing, forecast) and forecast.waves(plan.day, minute) > 250

  claim true_place(sailing, plan.roster, person, minute) == :ashore

  can_be_taken_off_on_a_safe_day(plan, forecast, person, minute)
  if plan.roster.team_of(person) is some(team)
      and place_by_stops(sailing, team, minute) is :aboard(boat) {
    prove is_bearable_trip(sailing, boat, plan.day, forecast)
    whereabouts.is_aboard_only_during_the_trip(sailing, team, boat, minute)
  }
}

// On a safe day, anyone who's at work beside a team on ropes or high voltage is on that same job.
pub proof fn has_the_turbine_to_itself_on_a_safe_day(
  plan: DayPlan,
  sailing: Sailing,
  forecast: Forecast,
  visit: Visit,
  minute: Int,
) {
  require is_safe_day(plan, sailing, forecast) and plan.visits.has(visit)
  require visit.job.skill is :high_voltage | :rope_access
  require visit.hours.from <= minute < visit.hours.to
  claim every other in plan.visits {
    if other.job.turbine == visit.job.turbine and other.hours.from <= minute < other.hours.to {
      other.team == visit.team or other.job == visit.job
    }
  }
}

pub proof fn ends_ashore_on_a_safe_day(
  plan: DayPlan,
  sailing: Sailing,
  forecast: Forecast,
  person: Technician,
  minute: Int,
) {
  require is_safe_day(plan, sailing, forecast) and minute >= nightfall
  claim true_place(sailing, plan.roster, person, minute) == :ashore

  punctual_boats_are_home_by_nightfall(sailing)
  if plan.roster.team_of(person) is some(team) {
    whereabouts.last_stop_decides(sailing, team, minute)
  }
}

pub proof fn punctual_boats_are_home_by_nightfall(sailing: Sailing) {
  claim if every stop in sailing.stops { is_on_time(stop) } {
    course.are_all_home(sailing, nightfall)
  }

  // The last transfer is over by 20:00, and no turbine is more than 65 minutes out.
  prove every turbine: Turbine { passage_minutes(turbine.point(), harbour) <= 65 } by {
    course.run_home_is_short(turbine)
  }
}

// If a team's last transfer is a pickup, it was fetched from every job that it was taken to.
pub proof fn is_fetched_from_each_job(sailing: Sailing, visit: Visit) {
  claim if sailing.stop_for(visit, :drop_off) is not none
      and last_stop(sailing.stops, visit.team)?.call.transfer != :drop_off {
    sailing.stop_for(visit, :pickup) is not none
  }

  dropped =
    sailing.stops.find_where(stop => stop.call.transfer == :drop_off and stop.call.visit == visit)
  if dropped is some(index) { stays_until_fetched(sailing, index, sailing.stops.size) }
}

// Among the first `count` stops, a drop-off is its team's last unless its own pickup follows it.
proof fn stays_until_fetched(sailing: Sailing, dropped: Size, count: Size) {
  require dropped < count <= sailing.stops.size
    and sailing.stops[dropped].call.transfer == :drop_off

  spec visit = sailing.stops[dropped].call.visit
  claim sailing.stop_for(visit, :pickup) is not none
    or last_stop(sailing.stops[..count], visit.team) == sailing.stops[dropped]

  if count > dropped + 1 { stays_until_fetched(sailing, dropped, count - 1) }
}

proof fn is_not_stranded_on_a_safe_day(
  plan: DayPlan,
  sailing: Sailing,
  forecast: Forecast,
  team: Team,
) {
  require is_safe_day(plan, sailing, forecast)
  claim last_stop(sailing.stops, team)?.call.transfer != :drop_off

  punctual_boats_are_home_by_nightfall(sailing)
  whereabouts.last_stop_decides(sailing, team, nightfall)
}

// While a drop-off is a team's latest transfer, that visit has begun and its pickup isn't over.
proof fn is_within_its_visit(visits: [Visit], latest: Stop, minute: Int) {
  spec sailing = Sailing(visits)
  spec visit = latest.call.visit

  require whereabouts.latest_stop(sailing.stops, visit.team, minute) == latest
  require latest.call.transfer == :drop_off

  claim sailing.stop_for(visit, :drop_off) is some(drop_off) and drop_off.at <= minute
  claim if sailing.stop_for(visit, :pickup) is some(pickup) { minute < pickup.end() }
}
