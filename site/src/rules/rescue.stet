// Whether a boat could take a team off its turbine. The clashes and the roll call both go by this.
import ./calendar { Day }
import ./farm { Turbine, is_within, rescue_metres }
import ./route { Route, are_routes_of }
import ./safety
import ./sailing { Sailing }
import ./weather { Forecast }

// The waves aren't known on a day that isn't covered, so there any boat within reach will do.
pub fn can_be_taken_off(
  routes: [Route],
  turbine: Turbine,
  day: Day,
  minute: Int,
  forecast: Forecast,
) -> Bool {
  claim every sailing: Sailing {
    if are_routes_of(routes, sailing) {
      result
        == (safety.has_boat_near(sailing, turbine, minute)
          and (not forecast.covers(day)
            or safety.has_help(sailing, turbine, minute, forecast.waves(day, minute))))
    }
  }

  is_too_rough =
    forecast.covers(day) and is_cut_off(routes, turbine, minute, forecast.waves(day, minute))
  is_in_reach(routes, turbine, minute) and not is_too_rough
}

// In an emergency the nearest boat goes, whichever one the team came on.
pub fn is_in_reach(routes: [Route], turbine: Turbine, minute: Int) -> Bool {
  claim every sailing: Sailing {
    if are_routes_of(routes, sailing) { result == safety.has_boat_near(sailing, turbine, minute) }
  }

  routes.any(route => can_reach(route, turbine, minute))
}

// There's a boat within reach, but none that may make a transfer in these waves.
pub fn is_cut_off(routes: [Route], turbine: Turbine, minute: Int, waves: Int) -> Bool {
  claim every sailing: Sailing {
    if are_routes_of(routes, sailing) {
      result
        == (safety.has_boat_near(sailing, turbine, minute)
          and not safety.has_help(sailing, turbine, minute, waves))
    }
  }

  routes.any(route => waves > route.boat.wave_limit and can_reach(route, turbine, minute))
    and not routes.any(
      route => waves <= route.boat.wave_limit and can_reach(route, turbine, minute)
    )
}

fn can_reach(route: Route, turbine: Turbine, minute: Int) -> Bool {
  is_within(route.position(minute), turbine.point(), rescue_metres)
}
