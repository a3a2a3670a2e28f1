// Where everyone is at each minute, and how long they're kept waiting.
import ./calendar { Span, step }
import ./crew { Roster, Team, Technician }
import ./farm { Boat, Turbine, harbour, passage_minutes }
import ./route { Route }
import ./sailing { Sailing, Stop, last_stop }

pub type Place = ashore | aboard(Boat) | on_turbine(Turbine)

pub fn Place.label(self) -> Text {
  match self {
    :ashore => "Ashore"
    :aboard(boat) => "Aboard {boat.label}"
    :on_turbine(turbine) => "On {turbine.label}"
  }
}

pub fn all_places() -> List<Place> {
  Turbine.all.map(turbine => Place.on_turbine(turbine))
    + Boat.all.map(boat => Place.aboard(boat))
    + [Place.ashore]
}

// A team counts as having moved once its transfer is over.
pub fn place_of_team(sailing: Sailing, team: Team, minute: Int) -> Place {
  stops = sailing.stops_of_team(team)
  latest = stops.last_where(stop => stop.end() <= minute)
  if latest is some(stop) and stop.call.transfer == :drop_off {
    return :on_turbine(stop.call.turbine())
  }

  boat = (latest else stops.first() else return :ashore).call.boat
  if Route(sailing, boat).is_at_sea(minute) { :aboard(boat) } else { :ashore }
}

pub fn place_of(sailing: Sailing, roster: Roster, person: Technician, minute: Int) -> Place {
  place_of_team(sailing, roster.team_of(person) else return :ashore, minute)
}

pub fn people_at(sailing: Sailing, roster: Roster, place: Place, minute: Int) -> List<Technician> {
  // Everyone is counted in their own place, and in no other.
  claim every person: Technician {
    result.has(person) == (place_of(sailing, roster, person, minute) == place)
  }

  Technician.all.filter(person => place_of(sailing, roster, person, minute) == place)
}

// The drop-off after which no boat comes back for this team, if there is one.
pub fn stranding(sailing: Sailing, team: Team) -> Stop? {
  last = try last_stop(sailing.stops, team)
  if last.call.transfer == :drop_off { last } else { none }
}

pub data Stay { place: Place, span: Span }

// Divides `hours` by where the team is.
pub fn stays(sailing: Sailing, team: Team, hours: Span) -> List<Stay> {
  var found = List<Stay>()
  for minute in hours.from..hours.to by step {
    place = place_of_team(sailing, team, minute)
    if edit found.last() is some(stay) and stay.place == place {
      stay.span.to += step
    } else {
      found.push(Stay { place, span: Span { from: minute, to: minute + step } })
    }
  }

  found
}

// A team waits on a turbine when its pickup is late. After its last pickup it waits aboard, for as
// long as other calls keep the boat from going straight home.
pub data Waiting { on_turbine: Int, aboard: Int = 0, ashore_at: Int? = none }

pub fn waiting(sailing: Sailing, team: Team) -> Waiting {
  stops = sailing.stops_of_team(team)
  on_turbine = stops.filter(stop => stop.call.transfer == :pickup).sum(stop => stop.minutes_late())
  if stops.last() is some(last)
      and last.call.transfer == :pickup
      and Route(sailing, last.call.boat).trip() is some(trip) {
    straight_home = last.end() + passage_minutes(last.call.turbine().point(), harbour)
    return Waiting { on_turbine, aboard: trip.to - straight_home, ashore_at: trip.to }
  }

  Waiting { on_turbine }
}
