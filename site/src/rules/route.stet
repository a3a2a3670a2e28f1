// Where a boat is through the day. It makes one trip, and after each transfer it stands by at that
// turbine until it has to leave for the next.
import ./calendar { Span }
import ./farm { Boat, Point, Turbine, harbour, passage_minutes }
import ./sailing { Sailing }

// A waypoint with no turbine is the harbour.
pub data Waypoint { minute: Int, turbine: Turbine? }

pub fn Waypoint.point(self) -> Point { @turbine?.point() else harbour }

// A boat that has no calls has no waypoints.
pub data Route { key boat: Boat, waypoints: List<Waypoint> }

pub fn Route.new(sailing: Sailing, boat: Boat) -> Route {
  var waypoints = List<Waypoint>(), here: Turbine? = none
  for stop in sailing.stops_of_boat(boat) {
    next = stop.call.turbine()
    passage = passage_minutes(here?.point() else harbour, next.point())
    waypoints.push(Waypoint { minute: stop.at - passage, turbine: here })
    waypoints.push(Waypoint { minute: stop.at, turbine: next })
    waypoints.push(Waypoint { minute: stop.end(), turbine: next })
    here = next
  }

  if waypoints.last() is some(last) {
    waypoints.push(Waypoint {
      minute: last.minute + passage_minutes(last.point(), harbour),
      turbine: none,
    })
  }

  Route { boat, waypoints }
}

pub fn routes_of(sailing: Sailing) -> List<Route> { Boat.all.map(boat => Route(sailing, boat)) }

// From leaving the harbour until coming back to it.
pub fn Route.trip(self) -> Span? {
  Span { from: (try @waypoints.first()).minute, to: (try @waypoints.last()).minute }
}

pub fn Route.is_at_sea(self, minute: Int) -> Bool {
  @trip() is some(trip) and trip.from <= minute < trip.to
}

pub fn Route.position(self, minute: Int) -> Point {
  next = @waypoints.find_where(waypoint => waypoint.minute > minute) else return harbour
  if next == 0 { return harbour }
  (from, to) = (@waypoints[next - 1], @waypoints[next])
  part_way(from.point(), to.point(), minute - from.minute, to.minute - from.minute)
}

fn part_way(from: Point, to: Point, done: Int, whole: Int) -> Point {
  Point {
    east: from.east + (to.east - from.east) * done / whole,
    south: from.south + (to.south - from.south) * done / whole,
  }
}
