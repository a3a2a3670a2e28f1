// Why a visit that's never cut off always has a way off.
part of clashes

// With a boat always near, a minute is cut off just when there's no help.
proof fn spells_are_when_help_is_lacking(
  visit: Visit,
  sailing: Sailing,
  routes: [Route],
  day: Day,
  forecast: Forecast,
  span: Span,
  spells: [Span],
) {
  spec turbine = visit.job.turbine

  require time_aloft(sailing, visit) == span
  require every minute in span.from..span.to {
    is_cut_off(routes, turbine, minute, forecast.waves(day, minute)) returns _
  }

  require spells.is_empty() == every minute in span.from..span.to {
    not is_cut_off(routes, turbine, minute, forecast.waves(day, minute))
  }

  claim if are_routes_of(routes, sailing) and safety.is_safe_aloft(visit, sailing, forecast) {
    spells.is_empty() == safety.has_way_off(visit, sailing, day, forecast)
  }

  prove if safety.is_safe_aloft(visit, sailing, forecast) {
    every minute in span.from..span.to { safety.has_boat_near(sailing, turbine, minute) }
  }
}
