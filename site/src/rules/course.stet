// Where a boat has to be, given nothing but its own stops. Routes are proved to agree with this, so
// it mustn't use their code. Nothing here is ever run.
import ./farm { Boat, Point, Turbine, harbour, passage_minutes }
import ./sailing { Sailing, Stop }

pub spec fn stops_of(sailing: Sailing, boat: Boat) -> [Stop] {
  sailing.stops.filter(stop => stop.call.boat == boat)
}

// Leg 0 is the run out to the first stop, and the leg after the last stop is the run home.
pub spec fn start_of(stops: [Stop], leg: Int) -> Point {
  if 0 < leg <= stops.size { stops[leg - 1].call.visit.job.turbine.point() } else { harbour }
}

pub spec fn minutes_for(stops: [Stop], leg: Int) -> Int {
  passage_minutes(start_of(stops, leg), start_of(stops, leg + 1))
}

// A boat leaves just in time for its next stop, and goes home as soon as its last is over.
pub spec fn leaves_at(stops: [Stop], leg: Int) -> Int {
  if leg < stops.size { stops[leg].at - minutes_for(stops, leg) } else { stops[leg - 1].at + 15 }
}

pub spec fn home_at(stops: [Stop]) -> Int {
  leaves_at(stops, stops.size) + minutes_for(stops, stops.size)
}

pub spec fn are_all_home(sailing: Sailing, minute: Int) -> Bool {
  every stop in sailing.stops { home_at(stops_of(sailing, stop.call.boat)) <= minute }
}

// In metres east and south of the harbour.
pub spec fn position(stops: [Stop], minute: Int) -> (Int, Int) {
  opaque
  if stops.is_empty() { return (0, 0) }
  on_leg(stops, stops.find_where(stop => minute < stop.at + 15) else stops.size, minute)
}

// The boat stands by, steams in a straight line at a steady speed, and then lies alongside.
pub spec fn on_leg(stops: [Stop], leg: Int, minute: Int) -> (Int, Int) {
  (from, to) = (start_of(stops, leg), start_of(stops, leg + 1))
  (done, whole) = (minute - leaves_at(stops, leg), minutes_for(stops, leg))
  if done < 0 { return (from.east, from.south) }
  if done >= whole { return (to.east, to.south) }
  (
    from.east + (to.east - from.east) * done / whole,
    from.south + (to.south - from.south) * done / whole,
  )
}

pub spec fn is_paced(stops: [Stop]) -> Bool {
  every later in 0..stops.size {
    every earlier in 0..later {
      stops[earlier].at
          + 15
          + passage_minutes(
            stops[earlier].call.turbine().point(),
            stops[later].call.turbine().point(),
          )
        <= stops[later].at
    }
  }
}

pub proof fn stops_are_paced(sailing: Sailing, boat: Boat) {
  claim is_paced(stops_of(sailing, boat))
}

pub spec fn is_out_for(stops: [Stop], stop: Stop) -> Bool {
  not stops.is_empty() and leaves_at(stops, 0) <= stop.at and stop.at + 15 < home_at(stops)
}

pub proof fn trip_covers(sailing: Sailing, stop: Stop) {
  require sailing.stops.has(stop)
  claim is_out_for(stops_of(sailing, stop.call.boat), stop)

  stops = stops_of(sailing, stop.call.boat)
  stops_are_paced(sailing, stop.call.boat)
  prove stops[0].at <= stop.at <= stops[stops.size - 1].at
}

pub proof fn run_home_is_short(turbine: Turbine) {
  claim 0 < passage_minutes(turbine.point(), harbour) <= 65
}

// A boat is at the turbine from the start of each of its transfers to the end.
pub proof fn lies_alongside(sailing: Sailing, stop: Stop, minute: Int) {
  require sailing.stops.has(stop) and stop.at <= minute <= stop.at + 15

  spec turbine = stop.call.visit.job.turbine
  claim position(stops_of(sailing, stop.call.boat), minute) == (turbine.east, turbine.south)

  stops = stops_of(sailing, stop.call.boat)
  stops_are_paced(sailing, stop.call.boat)
  prove stops.has(stop)
  if stops.find(stop) is some(leg) {
    if minute < stop.at + 15 {
      is_on_leg(stops, leg, minute)
    } else {
      is_on_leg(stops, leg + 1, minute)
    }

    no_time_is_no_distance(start_of(stops, leg + 1), start_of(stops, leg + 2))
  }
}

proof fn is_on_leg(stops: [Stop], leg: Int, minute: Int) {
  require is_paced(stops) and not stops.is_empty() and 0 <= leg <= stops.size
  require leg == 0 or stops[leg - 1].at + 15 <= minute
  require leg == stops.size or minute < stops[leg].at + 15
  claim position(stops, minute) == on_leg(stops, leg, minute)
}

proof fn no_time_is_no_distance(from: Point, to: Point) {
  claim if passage_minutes(from, to) == 0 { from == to }
}

pub proof fn starts_and_ends_in_harbour(sailing: Sailing, boat: Boat) {
  spec stops = stops_of(sailing, boat)
  claim if not stops.is_empty() {
    position(stops, leaves_at(stops, 0)) == (0, 0) and position(stops, home_at(stops)) == (0, 0)
  }

  stops_are_paced(sailing, boat)
}

pub proof fn is_in_harbour_outside_its_trip(sailing: Sailing, boat: Boat, minute: Int) {
  spec stops = stops_of(sailing, boat)
  claim if stops.is_empty() or minute < leaves_at(stops, 0) or minute > home_at(stops) {
    position(stops, minute) == (0, 0)
  }

  stops_are_paced(sailing, boat)
}
