// The farm from above at the cursor's minute, with a circle as far as each boat can help.
import ../rules/crew { Team }
import ../rules/farm { Turbine, harbour_name, rescue_metres, rescue_minutes }
import ../rules/rescue { can_be_taken_off }
import ../rules/route { Route }
import ../rules/whereabouts { place_of_team }
import ../state/cursor
import ../state/desk

// One unit of the drawing is 50 metres, which is about a pixel.
fn units(metres: Int) -> Int { metres / 50 }

pub view FarmChart() {
  live at_sea = desk.review.routes.filter(route => route.is_at_sea(cursor.minute))

  <svg viewBox="240 -72 306 150" role="img" aria-label="A chart of the farm and the boats">
    for route in @at_sea {
      at = route.position(cursor.minute)
      <circle
        class="reach {route.boat.name}"
        cx={units(at.east)}
        cy={units(at.south)}
        r={units(rescue_metres)}
      />
    }
    for turbine in Turbine.all { <TurbineMark turbine={turbine}/> }
    for route in @at_sea { <BoatMark route={route}/> }
    <text x="246" y="-58">"← {harbour_name}"</text>
  </svg>
  <small>"A boat can reach anyone in its circle within {rescue_minutes} min."</small>
}

view TurbineMark(turbine: Turbine) {
  live is_manned = Team.all.any(
    team => place_of_team(desk.review.sailing, team, cursor.minute) == :on_turbine(turbine)
  )
  live is_alone = @is_manned
    and not can_be_taken_off(desk.review.routes, turbine, desk.day, cursor.minute, desk.forecast)

  <g
    class="turbine"
    class.manned={@is_manned}
    class.alone={@is_alone}
    transform="translate({units(turbine.east)} {units(turbine.south)})"
  >
    <circle r="3.5"/>
    <text x="7" y="3">{turbine.label}</text>
  </g>
}

// The bow is at the boat's position, so it's drawn pushed up against a turbine. The two boats lie
// at different angles, so that both show when they're at the same one.
view BoatMark(route: Route) {
  at = route.position(cursor.minute)
  angle = 20 - 40 * Int(route.boat)

  <path
    class="hull {route.boat.name}"
    d="M-4 0 L-10 -3.5 H-21 V3.5 H-10 Z"
    transform="translate({units(at.east)} {units(at.south)}) rotate({angle})"
  />
}
