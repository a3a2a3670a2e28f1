// Where a boat has to be, given nothing but its own stops. Routes are proved to agree with this, so
// it mustn't use their code. Nothing here is ever run.
import ./farm { Boat, Point, harbour, passage_minutes }
import ./sailing { Sailing, Stop }

pub spec fn stops_of(sailing: Sailing, boat: Boat) -> [Stop] {
  sailing.stops.filter(stop => stop.call.boat == boat)
}

// Leg 0 is the run out to the first stop, and the leg after the last stop is the run home.
pub spec fn start_of(stops: [Stop], leg: Int) -> Point {
  if 0 < leg <= stops.size { stops[leg - 1].call.visit.job.turbine.point() } else { harbour }
}

pub spec fn minutes_for(stops: [Stop], leg: Int) -> Int {
  passage_minutes(start_of(stops, leg), start_of(stops, leg + 1))
}

// A boat leaves just in time for its next stop, and goes home as soon as its last is over.
pub spec fn leaves_at(stops: [Stop], leg: Int) -> Int {
  if leg < stops.size { stops[leg].at - minutes_for(stops, leg) } else { stops[leg - 1].at + 15 }
}

pub spec fn home_at(stops: [Stop]) -> Int {
  leaves_at(stops, stops.size) + minutes_for(stops, stops.size)
}

pub spec fn is_at_sea(stops: [Stop], minute: Int) -> Bool {
  not stops.is_empty() and leaves_at(stops, 0) <= minute < home_at(stops)
}

// In metres east and south of the harbour.
pub spec fn position(stops: [Stop], minute: Int) -> (Int, Int) {
  opaque
  if stops.is_empty() { return (0, 0) }
  on_leg(stops, stops.find_where(stop => minute < stop.at + 15) else stops.size, minute)
}

// The boat stands by, steams in a straight line at a steady speed, and then lies alongside.
pub spec fn on_leg(stops: [Stop], leg: Int, minute: Int) -> (Int, Int) {
  (from, to) = (start_of(stops, leg), start_of(stops, leg + 1))
  (done, whole) = (minute - leaves_at(stops, leg), minutes_for(stops, leg))
  if done < 0 { return (from.east, from.south) }
  if done >= whole { return (to.east, to.south) }
  (
    from.east + (to.east - from.east) * done / whole,
    from.south + (to.south - from.south) * done / whole,
  )
}
