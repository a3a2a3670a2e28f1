// Finds everything that's wrong with a day. The groups of clashes come in the order that `review`
// calls them, and each is followed by its own checks.
import ./calendar { Day, Span, minutes_per_day }
import ./course
import ./crew { Roster, Team, min_team_size }
import ./farm { Boat }
import ./jobs { Visit, wind_limit }
import ./plan { DayPlan }
import ./rescue { is_cut_off, is_in_reach }
import ./route { Route, are_routes_of, follows, routes_of }
import ./safety
import ./sailing { Sailing, Stop, Transfer, last_stop }
import ./weather { Forecast }
import ./whereabouts { place_by_stops, stranding, trip_of }

part proofs/clashes

// A team may be kept this many minutes on a turbine after its job has ended.
pub const longest_wait = 45

// In minutes, for each boat and for each team.
pub const longest_time_offshore = 12 * 60

// No boat may be at sea in waves higher than this, in centimetres.
pub const sea_limit = 250

pub type Cause =
  | boat_in_two_places(Stop)
  | team_in_two_places
  | rough_water(stop: Stop, waves: Int)
  | high_wind(wind: Int)
  | missing_skill
  | short_handed
  | out_of_reach
  | no_way_off
  | heavy_sea(Boat)
  | long_trip(stop: Stop, minutes: Int)
  | long_offshore(minutes: Int)
  | shared_turbine(other: Visit)
  | no_forecast(first_missing_hour: Int)

pub fn Cause.is_weather(self) -> Bool {
  self is :rough_water(_, _) | :high_wind(_) | :no_way_off | :heavy_sea(_)
}

pub data Clash { visit: Visit, span: Span, cause: Cause }

pub fn Clash.involves(self, visit: Visit) -> Bool {
  match @cause {
    :no_forecast(_) => true
    :shared_turbine(other) => @visit.id == visit.id or other.id == visit.id
    else => @visit.id == visit.id
  }
}

// How a day goes. `stranded` has the drop-off of each team that doesn't end ashore.
pub data Review {
  sailing: Sailing,
  routes: List<Route>,
  clashes: List<Clash>,
  stranded: List<Stop>,
}

pub fn review(plan: DayPlan, forecast: Forecast) -> Review {
  claim result.sailing == Sailing(plan.visits) and are_routes_of(result.routes, result.sailing)

  // Nothing unsafe is missed, and nothing safe is refused.
  claim result.clashes.is_empty() == safety.is_clear_of_clashes(plan, result.sailing, forecast)
  claim result.is_sound() == safety.is_safe_day(plan, result.sailing, forecast)
  claim if result.is_sound() {
    every visit in plan.visits { result.sailing.stop_for(visit, :pickup) is not none }
  }

  sailing = Sailing(plan.visits)
  routes = routes_of(sailing)
  found = work_clashes(plan, sailing, routes, forecast)
    + on_and_off_clashes(plan, sailing, routes, forecast)
    + heavy_sea_clashes(sailing, routes, plan.day, forecast)
    + overtime_clashes(sailing, routes)
    + sharing_clashes(plan.visits)
  clashes = allowing_for_cover(found, plan, forecast)
  stranded = strandings(sailing)

  prove are_routes_of(routes, sailing)
  prove clashes.is_empty() == safety.is_clear_of_clashes(plan, sailing, forecast)
  proof safety.punctual_boats_are_home_by_nightfall(sailing)
  Review { sailing, routes, clashes: clashes.sorted_by(clash => clash.span.from), stranded }
}

pub fn Review.is_sound(self) -> Bool { @clashes.is_empty() and @stranded.is_empty() }

// The work: each job has a fit team that gets to it, a boat in reach, and wind within its limit.

fn work_clashes(
  plan: DayPlan,
  sailing: Sailing,
  routes: [Route],
  forecast: Forecast,
) -> List<Clash> {
  claim if are_routes_of(routes, sailing) {
    result.is_empty() == safety.is_work_safe(plan, sailing, forecast)
  }

  of_crews = plan.visits.flat_map(visit => crew_clashes(visit, plan.roster))
  aloft = plan.visits.flat_map(visit => clashes_aloft(visit, sailing, routes, forecast))
  prove every visit in plan.visits { clashes_aloft(visit, sailing, routes, forecast) returns _ }
  prove if are_routes_of(routes, sailing) {
    aloft.is_empty()
      == every visit in plan.visits { safety.is_safe_aloft(visit, sailing, forecast) }
  }

  of_crews + aloft
}

fn crew_clashes(visit: Visit, roster: Roster) -> List<Clash> {
  claim result.is_empty() == safety.is_well_crewed(visit, roster)

  var found = List<Clash>()
  span = visit.hours.span()
  if roster.members(visit.team).size < min_team_size {
    found.push(Clash { visit, span, cause: :short_handed })
  }

  if not roster.has_skill(visit.team, visit.job.skill) {
    found.push(Clash { visit, span, cause: :missing_skill })
  }

  found
}

fn clashes_aloft(
  visit: Visit,
  sailing: Sailing,
  routes: [Route],
  forecast: Forecast,
) -> List<Clash> {
  claim if are_routes_of(routes, sailing) {
    result.is_empty() == safety.is_safe_aloft(visit, sailing, forecast)
  }

  span = time_aloft(sailing, visit)
    else return [Clash { visit, span: visit.hours.span(), cause: :team_in_two_places }]

  gaps = span.runs_where(minute => not is_in_reach(routes, visit.job.turbine, minute))
  prove if are_routes_of(routes, sailing) {
    gaps.is_empty() or not safety.has_boat_near(sailing, visit.job.turbine, gaps[0].from)
  }

  var found = gaps.map(gap => Clash { visit, span: gap, cause: :out_of_reach })
  wind = forecast.peak_wind(visit.day, span)
  if wind > wind_limit(visit.job.skill) {
    found.push(Clash { visit, span, cause: :high_wind(wind) })
  }

  found
}

// From the start of the drop-off to the end of the pickup, or of the job if there's no pickup.
fn time_aloft(sailing: Sailing, visit: Visit) -> Span? {
  drop_off = try sailing.stop_for(visit, :drop_off)
  Span { from: drop_off.at, to: sailing.stop_for(visit, :pickup)?.end() else visit.hours.to }
}

// Getting on and off: each transfer is on time and in calm water, and there's a way off between.

fn on_and_off_clashes(
  plan: DayPlan,
  sailing: Sailing,
  routes: [Route],
  forecast: Forecast,
) -> List<Clash> {
  claim if are_routes_of(routes, sailing) and safety.is_work_safe(plan, sailing, forecast) {
    result.is_empty() == safety.can_get_on_and_off(plan, sailing, forecast)
  }

  at_transfers = sailing.stops.flat_map(stop => transfer_clashes(stop, plan.day, forecast))
  between =
    plan.visits.flat_map(visit => way_off_clashes(visit, sailing, routes, plan.day, forecast))
  prove every visit in plan.visits {
    way_off_clashes(visit, sailing, routes, plan.day, forecast) returns _
  }

  prove at_transfers.is_empty() == every stop in sailing.stops {
    safety.is_on_time(stop) and safety.is_in_calm_water(stop, plan.day, forecast)
  }

  prove if are_routes_of(routes, sailing)
      and safety.is_work_safe(plan, sailing, forecast)
      and at_transfers.is_empty() {
    every visit in plan.visits {
      way_off_clashes(visit, sailing, routes, plan.day, forecast).is_empty()
        == safety.has_way_off(visit, sailing, plan.day, forecast)
    }
  }

  at_transfers + between
}

fn transfer_clashes(stop: Stop, day: Day, forecast: Forecast) -> List<Clash> {
  claim result.is_empty()
    == (safety.is_on_time(stop) and safety.is_in_calm_water(stop, day, forecast))

  var found = List<Clash>()
  visit = stop.call.visit
  if stop.minutes_late() > minutes_of_grace(stop.call.transfer) {
    span = Span { from: stop.call.due(), to: stop.end() }
    found.push(Clash { visit, span, cause: :boat_in_two_places(stop) })
  }

  if rough_water_clash(stop, day, forecast) is some(clash) { found.push(clash) }
  found
}

// A job has to start when it's shown to, but a team can wait a while to be fetched.
table minutes_of_grace(transfer: Transfer) -> Int {
  :drop_off => 0
  :pickup   => longest_wait
}

fn rough_water_clash(stop: Stop, day: Day, forecast: Forecast) -> Clash? {
  claim (result is none) == safety.is_in_calm_water(stop, day, forecast)

  waves = forecast.peak_waves(day, stop.span())
  if waves <= stop.call.boat.wave_limit { return none }
  Clash { visit: stop.call.visit, span: stop.span(), cause: :rough_water(stop, waves) }
}

// A visit with a transfer in rough water has that clash in place of these.
fn way_off_clashes(
  visit: Visit,
  sailing: Sailing,
  routes: [Route],
  day: Day,
  forecast: Forecast,
) -> List<Clash> {
  claim if are_routes_of(routes, sailing)
      and safety.is_safe_aloft(visit, sailing, forecast)
      and (every stop in sailing.stops { safety.is_in_calm_water(stop, day, forecast) }) {
    result.is_empty() == safety.has_way_off(visit, sailing, day, forecast)
  }

  span = time_aloft(sailing, visit) else return []
  if sailing.stops.any(
    stop => stop.call.visit == visit and rough_water_clash(stop, day, forecast) is not none
  ) {
    return []
  }

  spells = span.runs_where(
    minute => is_cut_off(routes, visit.job.turbine, minute, forecast.waves(day, minute))
  )
  proof spells_are_when_help_is_lacking(visit, sailing, routes, day, forecast, span, spells)
  spells.map(spell => Clash { visit, span: spell, cause: :no_way_off })
}

// Heavy seas: no boat is out in waves over the limit for being at sea.

fn heavy_sea_clashes(
  sailing: Sailing,
  routes: [Route],
  day: Day,
  forecast: Forecast,
) -> List<Clash> {
  claim if are_routes_of(routes, sailing) {
    result.is_empty() == safety.keeps_out_of_heavy_seas(sailing, day, forecast)
  }

  routes.filter_map(route => heavy_sea_clash(route, sailing, day, forecast))
}

// A boat has one clash, for its first spell. It goes to the visit that the boat is then making for,
// or on the run home to the last that it called at.
fn heavy_sea_clash(route: Route, sailing: Sailing, day: Day, forecast: Forecast) -> Clash? {
  claim if follows(route, course.stops_of(sailing, route.boat)) {
    (result is none) == safety.is_bearable_trip(sailing, route.boat, day, forecast)
  }

  trip = try route.trip()

  // A span stops short of its end, but the minute of berthing counts too.
  until_berthed = Span { from: trip.from, to: trip.to + 1 }
  spell = try forecast.spells_over(sea_limit, day, until_berthed).first()
  stops = sailing.stops_of_boat(route.boat)
  stop = stops.first_where(it => spell.from <= it.end()) else try stops.last()
  Clash { visit: stop.call.visit, span: spell, cause: :heavy_sea(route.boat) }
}

// Overtime: no boat and no team is offshore for too long.

fn overtime_clashes(sailing: Sailing, routes: [Route]) -> List<Clash> {
  claim if are_routes_of(routes, sailing) { result.is_empty() == safety.is_within_hours(sailing) }

  of_boats = routes.filter_map(route => trip_clash(route, sailing))
  of_teams = Team.all.filter_map(team => offshore_clash(team, sailing))
  prove if are_routes_of(routes, sailing) {
    every boat: Boat {
      (trip_clash(routes[Int(boat)], sailing) is none) == safety.is_short_trip(sailing, boat)
    }
  }

  prove if are_routes_of(routes, sailing) {
    of_boats.is_empty() == every boat: Boat { safety.is_short_trip(sailing, boat) }
  }

  of_boats + of_teams
}

fn trip_clash(route: Route, sailing: Sailing) -> Clash? {
  claim if follows(route, course.stops_of(sailing, route.boat)) {
    (result is none) == safety.is_short_trip(sailing, route.boat)
  }

  trip = try route.trip()
  if trip.minutes() <= longest_time_offshore { return none }
  last = try sailing.stops.last_where(stop => stop.call.boat == route.boat)
  Clash { visit: last.call.visit, span: last.span(), cause: :long_trip(last, trip.minutes()) }
}

// A team that goes out and home on one boat is covered by that boat's trip.
fn offshore_clash(team: Team, sailing: Sailing) -> Clash? {
  claim if every boat: Boat { safety.is_short_trip(sailing, boat) } {
    (result is none) == safety.is_short_day(sailing, team)
  }

  first = try sailing.stops.first_where(stop => stop.call.team() == team)
  last = try last_stop(sailing.stops, team)
  is_stranded = last.call.transfer == :drop_off
  if is_stranded or first.call.boat == last.call.boat { return none }

  minutes = trip_of(sailing, last).to - trip_of(sailing, first).from
  if minutes <= longest_time_offshore { return none }
  Clash { visit: last.call.visit, span: last.span(), cause: :long_offshore(minutes) }
}

// Sharing: high-voltage and rope-access work have the turbine to themselves.

// Each pair has one clash, which goes to the visit that was placed later.
fn sharing_clashes(visits: [Visit]) -> List<Clash> {
  claim result.is_empty() == safety.are_kept_apart(visits)

  var found = List<Clash>()
  for i, visit in visits {
    found.append(visits[..i].filter_map(other => sharing_clash(visit, other)))
  }

  found
}

fn sharing_clash(visit: Visit, other: Visit) -> Clash? {
  if visit.job.turbine != other.job.turbine { return none }
  if visit.team == other.team or visit.job == other.job { return none }
  if not (visit.job.needs_turbine_to_itself() or other.job.needs_turbine_to_itself()) {
    return none
  }

  (from, to) = (max(visit.hours.from, other.hours.from), min(visit.hours.to, other.hours.to))
  if from >= to { return none }
  Clash { visit, span: Span { from, to }, cause: :shared_turbine(other) }
}

// Cover: if the day has an hour with no reading, one clash replaces all those of the weather.

// That clash is about the whole day, and goes to the visit that was placed first.
fn allowing_for_cover(found: [Clash], plan: DayPlan, forecast: Forecast) -> List<Clash> {
  claim result.is_empty() == (found.is_empty() and safety.has_forecast(plan, forecast))
  claim safety.has_forecast(plan, forecast)
    or every clash in result { not clash.cause.is_weather() }

  if plan.visits.is_empty() { return found }
  missing = forecast.first_missing_hour(plan.day) else return found
  all_day = Span { from: 0, to: minutes_per_day }
  found.filter(clash => not clash.cause.is_weather())
    + [Clash { visit: plan.visits[0], span: all_day, cause: :no_forecast(missing) }]
}

// Strandings: every team ends ashore. One that doesn't is no clash, but stops the day too.

fn strandings(sailing: Sailing) -> List<Stop> {
  claim if course.are_all_home(sailing, safety.nightfall) {
    result.is_empty()
      == every team: Team { place_by_stops(sailing, team, safety.nightfall) == :ashore }
  }

  claim if result.is_empty() {
    every visit: Visit {
      sailing.stop_for(visit, :drop_off) is none or sailing.stop_for(visit, :pickup) is not none
    }
  }

  prove every visit: Visit {
    stranding(sailing, visit.team) is not none
      or sailing.stop_for(visit, :drop_off) is none
      or sailing.stop_for(visit, :pickup) is not none
  } by {
    safety.is_fetched_from_each_job(sailing, visit)
  }

  Team.all.filter_map(team => stranding(sailing, team))
}
