// Why three waypoints for each stop, and one for home, keep a boat on its course.
part of route

spec fn marks(waypoint: Waypoint, minute: Int, point: Point) -> Bool {
  waypoint.minute == minute and waypoint.point() == point
}

spec fn has_leg(waypoints: [Waypoint], stops: [Stop], leg: Int) -> Bool {
  marks(waypoints[3 * leg], course.leaves_at(stops, leg), course.start_of(stops, leg))
    and marks(waypoints[3 * leg + 1], stops[leg].at, course.start_of(stops, leg + 1))
    and marks(waypoints[3 * leg + 2], stops[leg].at + 15, course.start_of(stops, leg + 1))
}

spec fn threads(waypoints: [Waypoint], stops: [Stop]) -> Bool {
  if stops.is_empty() { return waypoints.is_empty() }
  waypoints.size == 3 * stops.size + 1
    and marks(waypoints[3 * stops.size], course.home_at(stops), harbour)
    and every leg in 0..stops.size { has_leg(waypoints, stops, leg) }
}

proof fn earlier_legs_are_over(waypoints: [Waypoint], stops: [Stop], leg: Size) {
  require threads(waypoints, stops) and course.is_paced(stops) and 0 < leg <= stops.size
  claim every i in 0..3 * leg { waypoints[i].minute <= stops[leg - 1].at + 15 }

  if leg > 1 { earlier_legs_are_over(waypoints, stops, leg - 1) }
}

proof fn is_on_course(route: Route, stops: [Stop], minute: Int) {
  require threads(route.waypoints, stops) and course.is_paced(stops)
  claim agrees_at(route, stops, minute)

  leg = stops.find_where(stop => minute < stop.at + 15) else stops.size
  if leg > 0 {
    earlier_legs_are_over(route.waypoints, stops, leg)
    prove has_leg(route.waypoints, stops, leg - 1)
  }

  if leg < stops.size { prove has_leg(route.waypoints, stops, leg) }
}

proof fn threaded_route_follows(route: Route, stops: [Stop]) {
  require threads(route.waypoints, stops) and course.is_paced(stops)
  claim follows(route, stops)

  prove every minute: Int { agrees_at(route, stops, minute) } by {
    is_on_course(route, stops, minute)
  }
}
