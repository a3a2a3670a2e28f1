// What's wrong with a day, in the coordinator's words.
import ./calendar { duration_text, hour_text, time_text }
import ./clashes { Cause, Clash, Review, longest_time_offshore, longest_wait, sea_limit }
import ./crew { min_team_size }
import ./farm { rescue_minutes }
import ./jobs { Visit, wind_limit }
import ./sailing { Stop }
import ./weather { waves_text, wind_text }

pub data Problem { visit: Visit, headline: Text, detail: Text }

// Stranded teams come first, and then the clashes in order of time.
pub fn problems(review: Review) -> List<Problem> {
  review.stranded.map(describe_stranding) + review.clashes.map(describe)
}

pub fn describe(clash: Clash) -> Problem {
  Problem { visit: clash.visit, headline: headline(clash.cause), detail: detail(clash) }
}

fn describe_stranding(drop_off: Stop) -> Problem {
  call = drop_off.call
  Problem {
    visit: call.visit,
    headline: "Team stranded",
    detail: "{call.team().label} ends the day on {call.turbine().label}, since no boat picks it up.",
  }
}

fn headline(cause: Cause) -> Text {
  match cause {
    :boat_in_two_places(_) => "Boat needed in two places"
    :team_in_two_places => "Team needed in two places"
    :rough_water(stop, _) => "{stop.call.transfer.label} in rough water"
    :high_wind(_) => "Too windy to work"
    :missing_skill => "Skill missing"
    :short_handed => "Team too small"
    :out_of_reach => "No boat near enough to help"
    :no_way_off => "No way off in rough water"
    :heavy_sea(_) => "Too rough to be at sea"
    :long_trip(_, _) => "Too long at sea"
    :long_offshore(_) => "Team too long offshore"
    :shared_turbine(_) => "Unsafe to share a turbine"
    :no_forecast(_) => "No forecast"
  }
}

fn detail(clash: Clash) -> Text {
  visit = clash.visit
  (team, turbine, skill) = (visit.team.label, visit.job.turbine.label, visit.job.skill)
  work = skill.label.lower_ascii()
  match clash.cause {
    :boat_in_two_places(stop) => lateness(stop)
    :team_in_two_places => "{team} is due on {turbine} at {time_text(visit.hours.from)}, but isn't aboard {visit.drop_boat.label} then."
    :rough_water(stop, waves) =>
      "{team} would cross at {turbine} at {time_text(stop.at)} in {waves_text(waves)} waves. "
        + "{stop.call.boat.label}'s limit is {waves_text(stop.call.boat.wave_limit)}."
    :high_wind(wind) => "The wind reaches {wind_text(wind)} while {team} is on {turbine}. "
      + "The limit for {work} work is {wind_text(wind_limit(skill))}."
    :missing_skill => "Nobody in {team} is trained for the {work} work on {turbine}."
    :short_handed => "{team} needs at least {min_team_size} people to work on {turbine}."
    :out_of_reach =>
      "{team} is on {turbine} with no boat within {rescue_minutes} min, {clash.span.label()}."
    :no_way_off =>
      "{team} is on {turbine} in waves too high for any boat within reach, {clash.span.label()}."
    :heavy_sea(boat) => "{boat.label} is at sea in waves over the {waves_text(sea_limit)} limit, "
      + "from {time_text(clash.span.from)}."
    :long_trip(stop, minutes) => "{stop.call.boat.label} is out for {duration_text(minutes)}. "
      + "The limit is {duration_text(longest_time_offshore)}."
    :long_offshore(minutes) => "{team} is offshore for {duration_text(minutes)}. "
      + "The limit is {duration_text(longest_time_offshore)}."
    :shared_turbine(other) =>
      "{other.team.label} and {team} both work on {turbine}, {clash.span.label()}. "
        + "High-voltage and rope-access work need the turbine to themselves."
    :no_forecast(hour) =>
      "The forecast doesn't cover all of {visit.day.label()}, so its weather can't be checked. "
        + missing_hour_text(hour)
  }
}

fn lateness(stop: Stop) -> Text {
  (boat, team, turbine) = (stop.call.boat.label, stop.call.team().label, stop.call.turbine().label)
  match stop.call.transfer {
    :drop_off => "{boat} must drop {team} at {turbine} at {time_text(stop.call.due())}, "
      + "but other calls hold it until {time_text(stop.at)}."
    :pickup => "{team} waits {duration_text(stop.minutes_late())} on {turbine} for {boat}. "
      + "The limit is {duration_text(longest_wait)}."
  }
}

pub fn missing_hour_text(hour: Int) -> Text {
  "The first hour with no reading is {hour_text(hour)}."
}

pub fn withdrawal_text(revision: Int, forecast: Text?) -> Text {
  label =
    forecast else return "Revision {revision} was withdrawn, since today's rules don't allow it."
  "Revision {revision} was withdrawn by the {label}."
}
