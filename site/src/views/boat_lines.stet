// Each boat is a line from the harbour, through its stops, and home again.
import ../rules/calendar { time_text }
import ../rules/route { Route }
import ./row_layout { RowLayout }
import ./scale { Drawing, percent_across }

// A line runs along the foot of a row, under the bars. Each boat has a level of its own there, so
// that neither hides the other.
fn points(route: Route, layout: RowLayout) -> Text {
  lift = 6 - 3 * Int(route.boat)
  route.waypoints
    .map(waypoint => "{waypoint.minute},{layout.bottom(waypoint.turbine) - lift}")
    .join(" ")
}

// The `earlier` routes are dotted in underneath, to show how far a change has bent each line.
pub view BoatLines(routes: [Route], earlier: [Route], layout: RowLayout) {
  <Drawing height={layout.total_height()} class="lines" aria-label="The boats' routes">
    for route in earlier {
      <polyline class="earlier {route.boat.name}" points={points(route, layout)}/>
    }
    for route in routes {
      <polyline class="route {route.boat.name}" points={points(route, layout)}/>
    }
  </Drawing>
  for route in routes {
    trip = route.trip() else continue
    <span class="quay sails {route.boat.name}" style.left="{percent_across(trip.from)}%">
      "{route.boat.label} sails {time_text(trip.from)}"
    </span>
    <span class="quay home {route.boat.name}" style.left="{min(100.0, percent_across(trip.to))}%">
      "home {time_text(trip.to)}"
    </span>
  }
}
