// Where everyone is at each minute, and how long they're kept waiting.
import ./calendar { Span, step }
import ./course
import ./crew { Roster, Team, Technician }
import ./farm { Boat, Point, Turbine, harbour, passage_minutes }
import ./route { Route }
import ./sailing { Sailing, Stop, last_stop }

part proofs/whereabouts

pub type Place = ashore | aboard(Boat) | on_turbine(Turbine)

pub fn Place.label(self) -> Text {
  match self {
    :ashore => "Ashore"
    :aboard(boat) => "Aboard {boat.label}"
    :on_turbine(turbine) => "On {turbine.label}"
  }
}

pub fn all_places() -> List<Place> {
  claim every place: Place { result.count(listed => listed == place) == 1 }

  Turbine.all.map(turbine => Place.on_turbine(turbine))
    + Boat.all.map(boat => Place.aboard(boat))
    + [Place.ashore]
}

pub spec fn latest_stop(stops: [Stop], team: Team, minute: Int) -> Stop? {
  stops.last_where(stop => stop.call.visit.team == team and stop.at + 15 <= minute)
}

spec fn next_stop(stops: [Stop], team: Team, minute: Int) -> Stop? {
  stops.first_where(stop => stop.call.visit.team == team and minute < stop.at + 15)
}

// A team is wherever its latest transfer left it. It's ashore only until its first boat sails, and
// once the boat that made its last pickup is home.
pub spec fn place_by_stops(sailing: Sailing, team: Team, minute: Int) -> Place {
  opaque
  match (latest_stop(sailing.stops, team, minute), next_stop(sailing.stops, team, minute)) {
    (none, none) => :ashore
    (none, some(first)) => {
      sails_at = course.leaves_at(course.stops_of(sailing, first.call.boat), 0)
      if minute < sails_at { :ashore } else { :aboard(first.call.boat) }
    }
    (some(stop), _) if stop.call.transfer == :drop_off => :on_turbine(stop.call.visit.job.turbine)
    (some(stop), some(_)) => :aboard(stop.call.boat)
    (some(last), none) => {
      home_at = course.home_at(course.stops_of(sailing, last.call.boat))
      if minute < home_at { :aboard(last.call.boat) } else { :ashore }
    }
  }
}

// A team counts as having moved once its transfer is over.
pub fn place_of_team(sailing: Sailing, team: Team, minute: Int) -> Place {
  claim result == place_by_stops(sailing, team, minute)

  proof own_stops_suffice(sailing.stops, team, minute)
  proof next_begins_where_latest_ended(sailing, team, minute)
  proof boats_are_out_for_their_stops(sailing)
  stops = sailing.stops_of_team(team)
  latest = stops.last_where(stop => stop.end() <= minute)
  if latest is some(stop) and stop.call.transfer == :drop_off {
    return :on_turbine(stop.call.turbine())
  }

  boat = (latest else stops.first() else return :ashore).call.boat
  if Route(sailing, boat).is_at_sea(minute) { :aboard(boat) } else { :ashore }
}

// However tangled the plan is, a team that has been dropped off is there until its job ends.
pub proof fn is_on_its_turbine_while_it_works(sailing: Sailing, drop_off: Stop, minute: Int) {
  require sailing.stops.has(drop_off) and drop_off.call.transfer == :drop_off
  require drop_off.at + 15 <= minute < drop_off.call.visit.hours.to
  claim place_by_stops(sailing, drop_off.call.team(), minute)
    == :on_turbine(drop_off.call.turbine())

  team = drop_off.call.team()
  is_latest_as_it_ends(sailing, drop_off)
  next_begins_where_latest_ended(sailing, team, drop_off.at + 15)
  nothing_changes_before_the_next(sailing, team, drop_off.at + 15, minute)
}

// A team is offshore no sooner than its first boat sails, and no later than its last one berths.
pub proof fn is_offshore_only_between_its_boats(sailing: Sailing, team: Team, minute: Int) {
  require place_by_stops(sailing, team, minute) != :ashore
  claim sailing.stops.first_where(stop => stop.call.visit.team == team) is some(first)
    and course.leaves_at(course.stops_of(sailing, first.call.boat), 0) <= minute
  claim sailing.stops.last_where(stop => stop.call.visit.team == team) is some(last)
    and (last.call.transfer == :drop_off
      or minute < course.home_at(course.stops_of(sailing, last.call.boat)))

  boats_are_out_for_their_stops(sailing)
  transfers_are_in_order(sailing, team)
}

pub proof fn is_aboard_only_during_the_trip(sailing: Sailing, team: Team, boat: Boat, minute: Int) {
  require place_by_stops(sailing, team, minute) == :aboard(boat)

  spec stops = course.stops_of(sailing, boat)
  claim not stops.is_empty() and course.leaves_at(stops, 0) <= minute < course.home_at(stops)

  boats_are_out_for_their_stops(sailing)
  next_begins_where_latest_ended(sailing, team, minute)
}

spec fn is_alongside(sailing: Sailing, boat: Boat, point: Point, minute: Int) -> Bool {
  course.position(course.stops_of(sailing, boat), minute) == (point.east, point.south)
}

// Nobody swims. A team's place changes only by a step on or off a boat that's there.
pub proof fn moves_only_by_a_boat_alongside(sailing: Sailing, team: Team, minute: Int) {
  claim match (place_by_stops(sailing, team, minute - 1), place_by_stops(sailing, team, minute)) {
    (:ashore, :aboard(boat)) | (:aboard(boat), :ashore) =>
      is_alongside(sailing, boat, harbour, minute)
    (:on_turbine(turbine), :aboard(boat)) | (:aboard(boat), :on_turbine(turbine)) =>
      is_alongside(sailing, boat, turbine.point(), minute)
    (was, now) => was == now
  }

  boats_are_out_for_their_stops(sailing)
  next_begins_where_latest_ended(sailing, team, minute - 1)
  next = next_stop(sailing.stops, team, minute - 1)
  if next is some(ending) and ending.at + 15 == minute {
    is_latest_as_it_ends(sailing, ending)
    course.lies_alongside(sailing, ending, minute)
  } else {
    nothing_changes_before_the_next(sailing, team, minute - 1, minute)
    if next is some(first) { course.starts_and_ends_in_harbour(sailing, first.call.boat) }
    if latest_stop(sailing.stops, team, minute) is some(last) {
      course.starts_and_ends_in_harbour(sailing, last.call.boat)
    }
  }
}

pub spec fn true_place(sailing: Sailing, roster: Roster, person: Technician, minute: Int) -> Place {
  if roster.team_of(person) is some(team) { place_by_stops(sailing, team, minute) } else { :ashore }
}

pub fn place_of(sailing: Sailing, roster: Roster, person: Technician, minute: Int) -> Place {
  claim result == true_place(sailing, roster, person, minute)

  place_of_team(sailing, roster.team_of(person) else return :ashore, minute)
}

pub fn people_at(sailing: Sailing, roster: Roster, place: Place, minute: Int) -> List<Technician> {
  // Everyone is counted in their own place, and in no other.
  claim every person: Technician {
    result.has(person) == (true_place(sailing, roster, person, minute) == place)
  }

  Technician.all.filter(person => place_of(sailing, roster, person, minute) == place)
}

// The drop-off after which no boat comes back for this team, if there is one.
pub fn stranding(sailing: Sailing, team: Team) -> Stop? {
  claim every minute: Int {
    if course.are_all_home(sailing, minute) {
      (result is none) == (place_by_stops(sailing, team, minute) == :ashore)
    }
  } by {
    last_stop_decides(sailing, team, minute)
  }

  last = try last_stop(sailing.stops, team)
  if last.call.transfer == :drop_off { last } else { none }
}

pub proof fn last_stop_decides(sailing: Sailing, team: Team, minute: Int) {
  require course.are_all_home(sailing, minute)
  claim (place_by_stops(sailing, team, minute) == :ashore)
    == (last_stop(sailing.stops, team)?.call.transfer != :drop_off)

  boats_are_out_for_their_stops(sailing)
  prove every stop in sailing.stops { stop.at + 15 <= minute }
}

pub data Stay { place: Place, span: Span }

// Divides `hours` by where the team is.
pub fn stays(sailing: Sailing, team: Team, hours: Span) -> List<Stay> {
  var found = List<Stay>()
  for minute in hours.from..hours.to by step {
    place = place_of_team(sailing, team, minute)
    if edit found.last() is some(stay) and stay.place == place {
      stay.span.to += step
    } else {
      found.push(Stay { place, span: Span { from: minute, to: minute + step } })
    }
  }

  found
}

pub type Ending = never_sails | ashore_at(minute: Int) | stranded_on(Turbine)

// A team waits on a turbine when its pickup is late. It waits aboard for as long as the boat isn't
// taking it straight to its next job, or straight home.
pub data Waiting { on_turbine: Int, aboard: Int, ending: Ending }

pub fn waiting(sailing: Sailing, team: Team) -> Waiting {
  stops = sailing.stops_of_team(team)
  on_turbine = stops.filter(stop => stop.call.transfer == :pickup).sum(stop => stop.minutes_late())
  last = stops.last() else return Waiting { on_turbine, aboard: 0, ending: :never_sails }
  var aboard = 0, from = harbour, since = trip_of(sailing, stops[0]).from
  for stop in stops {
    to = stop.call.turbine().point()
    if stop.call.transfer == :drop_off { aboard += stop.at - since - passage_minutes(from, to) }
    (from, since) = (to, stop.end())
  }

  if last.call.transfer == :drop_off {
    return Waiting { on_turbine, aboard, ending: :stranded_on(last.call.turbine()) }
  }

  home = trip_of(sailing, last).to
  aboard += home - since - passage_minutes(from, harbour)
  Waiting { on_turbine, aboard, ending: :ashore_at(home) }
}

pub fn trip_of(sailing: Sailing, stop: Stop) -> Span {
  Route(sailing, stop.call.boat).trip() else panic("a boat that has a stop makes a trip")
}
