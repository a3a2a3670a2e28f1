// What a technician can count on in a day that has no clashes. It's worded from their side, with
// the limits written out, so that it doesn't share the mistakes of the code that finds clashes.
// Nothing here is ever run.
import ./calendar { Day }
import ./course
import ./crew { Roster, Technician }
import ./farm { Boat, Turbine }
import ./jobs { Visit, wind_limit }
import ./sailing { Sailing, Stop, last_stop }
import ./weather { Forecast }

pub spec fn is_well_crewed(visit: Visit, roster: Roster) -> Bool {
  roster.members(visit.team).size >= 2 and any person: Technician {
    roster.team_of(person) == visit.team and person.skills.has(visit.job.skill)
  }
}

pub spec fn is_on_time(stop: Stop) -> Bool {
  hours = stop.call.visit.hours
  match stop.call.transfer {
    :drop_off => stop.at + 15 <= hours.from
    :pickup => stop.at <= hours.to + 45
  }
}

pub spec fn is_in_calm_water(stop: Stop, day: Day, forecast: Forecast) -> Bool {
  every minute in stop.at..=stop.end() { forecast.waves(day, minute) <= stop.call.boat.wave_limit }
}

// The team gets to the job, and until it's off again, a boat is near and the wind is low enough.
pub spec fn is_safe_aloft(visit: Visit, sailing: Sailing, forecast: Forecast) -> Bool {
  drop_off = sailing.stop_for(visit, :drop_off) else return false
  until = sailing.stop_for(visit, :pickup)?.end() else visit.hours.to
  every minute in drop_off.at..until {
    forecast.wind(visit.day, minute) <= wind_limit(visit.job.skill)
      and has_boat_near(sailing, visit.job.turbine, minute)
  }
}

pub spec fn has_boat_near(sailing: Sailing, turbine: Turbine, minute: Int) -> Bool {
  opaque
  any boat: Boat {
    is_near(course.position(course.stops_of(sailing, boat), minute), turbine)
  }
}

pub spec fn is_near(position: (Int, Int), turbine: Turbine) -> Bool {
  (east, south) = (position.0 - turbine.east, position.1 - turbine.south)
  east * east + south * south <= 6000 * 6000
}

// If a team's last transfer is a pickup, it was fetched from every job that it was taken to.
pub proof fn is_fetched_from_each_job(sailing: Sailing, visit: Visit) {
  claim if sailing.stop_for(visit, :drop_off) is not none
      and last_stop(sailing.stops, visit.team)?.call.transfer != :drop_off {
    sailing.stop_for(visit, :pickup) is not none
  }

  dropped =
    sailing.stops.find_where(stop => stop.call.transfer == :drop_off and stop.call.visit == visit)
  if dropped is some(index) { stays_until_fetched(sailing, index, sailing.stops.size) }
}

// Among the first `count` stops, a drop-off is its team's last unless its own pickup follows it.
proof fn stays_until_fetched(sailing: Sailing, dropped: Size, count: Size) {
  require dropped < count <= sailing.stops.size
    and sailing.stops[dropped].call.transfer == :drop_off

  spec visit = sailing.stops[dropped].call.visit
  claim sailing.stop_for(visit, :pickup) is not none
    or last_stop(sailing.stops[..count], visit.team) == sailing.stops[dropped]

  if count > dropped + 1 { stays_until_fetched(sailing, dropped, count - 1) }
}
