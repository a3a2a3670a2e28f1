// Each boat is a line from the harbour, through its stops, and home again.
import ../rules/calendar { Span, time_text }
import ../rules/farm { Boat }
import ../rules/route { Route }
import ./row_layout { RowLayout }
import ./scale { Drawing, percent_across }

// A line runs along the foot of a row, under the bars. Each boat has a level of its own there, so
// that neither hides the other.
fn points(route: Route, layout: RowLayout) -> Text {
  lift = 6 - 3 * Int(route.boat)
  route.waypoints
    .map(waypoint => "{waypoint.minute},{layout.bottom(waypoint.turbine) - lift}")
    .join(" ")
}

// The `earlier` routes are dotted in underneath, to show how far a change has bent each line.
pub view BoatLines(routes: [Route], earlier: [Route], layout: RowLayout) {
  <Drawing height={layout.total_height()} class="lines" aria-label="The boats' routes">
    for route in earlier {
      <polyline class="earlier {route.boat.name}" points={points(route, layout)}/>
    }
    for route in routes {
      <polyline class="route {route.boat.name}" points={points(route, layout)}/>
    }
  </Drawing>
  for route in routes {
    if route.trip() is some(trip) { <TripTimes boat={route.boat} trip={trip}/> }
  }
}

// In the harbour's row, a boat has a tick and a label for its sailing, and for its berthing.
view TripTimes(boat: Boat, trip: Span) {
  (from, to) = (min(100.0, percent_across(trip.from)), min(100.0, percent_across(trip.to)))

  <div class="trip-times {boat.name}">
    <div class="ticks" style.left="{from}%" style.width="{to - from}%"></div>
    <div style.width="{from}%"></div>
    <div class="ends" style.width="{to - from}%">
      <span class="quay sails {boat.name}">"{boat.label} sails {time_text(trip.from)}"</span>
      <span class="quay home {boat.name}">"home {time_text(trip.to)}"</span>
    </div>
  </div>
}
