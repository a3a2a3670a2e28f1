// Why a team's own stops, and its boats' routes, give the place that all the stops do.
part of whereabouts

proof fn own_stops_suffice(stops: [Stop], team: Team, minute: Int) {
  spec own = stops.filter(stop => stop.call.team() == team)
  spec latest = stops.last_where(stop => stop.call.visit.team == team and stop.at + 15 <= minute)
  claim own.last_where(stop => stop.at + 15 <= minute) == latest
  claim if latest is none {
    own.first() == stops.first_where(stop => stop.call.visit.team == team and minute < stop.at + 15)
  }

  if not stops.is_empty() { own_stops_suffice(stops[..stops.size - 1], team, minute) }
}

proof fn boats_are_out_for_their_stops(sailing: Sailing) {
  claim every stop in sailing.stops {
    course.is_out_for(course.stops_of(sailing, stop.call.boat), stop)
  } by {
    course.trip_covers(sailing, stop)
  }
}

spec fn carries_on(latest: Stop?, next: Stop) -> Bool {
  last = latest else return next.call.transfer == :drop_off
  match last.call.transfer {
    :drop_off => next.call.transfer == :pickup and next.call.visit == last.call.visit
    :pickup => next.call.transfer == :drop_off and next.call.boat == last.call.boat
  }
}

proof fn transfers_are_in_order(sailing: Sailing, team: Team) {
  spec stops = sailing.stops
  claim every later in 0..stops.size {
    every earlier in 0..later {
      if stops[earlier].call.visit.team == team and stops[later].call.visit.team == team {
        stops[earlier].at + 15 <= stops[later].at
      }
    }
  }
}

proof fn next_begins_where_latest_ended(sailing: Sailing, team: Team, minute: Int) {
  spec stops = sailing.stops
  claim if next_stop(stops, team, minute) is some(next) {
    carries_on(latest_stop(stops, team, minute), next)
  }

  transfers_are_in_order(sailing, team)
  upcoming = stops.find_where(stop => stop.call.visit.team == team and minute < stop.at + 15)
  if upcoming is some(index) {
    // The latest by the clock is also the last in the list, which Sailing's claim is about.
    prove latest_stop(stops, team, minute) == last_stop(stops[..index], team)
  }
}

proof fn is_latest_as_it_ends(sailing: Sailing, stop: Stop) {
  require sailing.stops.has(stop)
  claim latest_stop(sailing.stops, stop.call.visit.team, stop.at + 15) == stop
}

proof fn nothing_changes_before_the_next(sailing: Sailing, team: Team, from: Int, to: Int) {
  require from <= to and if next_stop(sailing.stops, team, from) is some(next) { to < next.at + 15 }
  claim latest_stop(sailing.stops, team, to) == latest_stop(sailing.stops, team, from)
  claim next_stop(sailing.stops, team, to) == next_stop(sailing.stops, team, from)

  transfers_are_in_order(sailing, team)
}
