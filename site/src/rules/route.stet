// Where a boat is through the day. It makes one trip, and after each transfer it stands by at that
// turbine until it has to leave for the next.
import ./calendar { Span }
import ./course
import ./farm { Boat, Point, Turbine, harbour, passage_minutes }
import ./sailing { Sailing, Stop }

part proofs/route

// A waypoint with no turbine is the harbour.
pub data Waypoint { minute: Int, turbine: Turbine? }

pub fn Waypoint.point(self) -> Point { @turbine?.point() else harbour }

// A boat that has no calls has no waypoints.
pub data Route { key boat: Boat, waypoints: List<Waypoint> }

// The route sails and comes home when the stops say, and is where they put it at every minute.
pub spec fn follows(route: Route, stops: [Stop]) -> Bool {
  has_trip = match route.trip() {
    some(trip) => not stops.is_empty()
      and trip.from == course.leaves_at(stops, 0)
      and trip.to == course.home_at(stops)
    none => stops.is_empty()
  }

  has_trip and every minute: Int { agrees_at(route, stops, minute) }
}

pub spec fn agrees_at(route: Route, stops: [Stop], minute: Int) -> Bool {
  if route.position(minute) returns point {
    (point.east, point.south) == course.position(stops, minute)
  }
}

pub fn Route.new(sailing: Sailing, boat: Boat) -> Route {
  spec stops = course.stops_of(sailing, boat)
  claim result.boat == boat and follows(result, stops)

  var waypoints = List<Waypoint>(), here: Turbine? = none
  for leg, stop in sailing.stops_of_boat(boat) {
    invariant waypoints.size == 3 * leg
      and (here?.point() else harbour) == course.start_of(stops, leg)
    invariant every done in 0..leg { has_leg(waypoints, stops, done) }

    next = stop.call.turbine()
    passage = passage_minutes(here?.point() else harbour, next.point())
    waypoints.push(Waypoint { minute: stop.at - passage, turbine: here })
    waypoints.push(Waypoint { minute: stop.at, turbine: next })
    waypoints.push(Waypoint { minute: stop.end(), turbine: next })
    here = next
  }

  if waypoints.last() is some(last) {
    waypoints.push(Waypoint {
      minute: last.minute + passage_minutes(last.point(), harbour),
      turbine: none,
    })
  }

  route = Route { boat, waypoints }
  proof course.stops_are_paced(sailing, boat)
  proof threaded_route_follows(route, stops)
  route
}

pub spec fn are_routes_of(routes: [Route], sailing: Sailing) -> Bool {
  opaque
  routes.size == Boat.all.size and every boat: Boat {
    routes[Int(boat)].boat == boat and follows(routes[Int(boat)], course.stops_of(sailing, boat))
  }
}

pub fn routes_of(sailing: Sailing) -> List<Route> {
  claim are_routes_of(result, sailing)

  Boat.all.map(boat => Route(sailing, boat))
}

// From leaving the harbour until coming back to it.
pub fn Route.trip(self) -> Span? {
  Span { from: (try @waypoints.first()).minute, to: (try @waypoints.last()).minute }
}

pub fn Route.is_at_sea(self, minute: Int) -> Bool {
  @trip() is some(trip) and trip.from <= minute < trip.to
}

pub fn Route.position(self, minute: Int) -> Point {
  next = @waypoints.find_where(waypoint => waypoint.minute > minute) else return harbour
  if next == 0 { return harbour }
  (from, to) = (@waypoints[next - 1], @waypoints[next])
  part_way(from.point(), to.point(), minute - from.minute, to.minute - from.minute)
}

fn part_way(from: Point, to: Point, done: Int, whole: Int) -> Point {
  Point {
    east: from.east + (to.east - from.east) * done / whole,
    south: from.south + (to.south - from.south) * done / whole,
  }
}
