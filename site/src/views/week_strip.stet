// The seven days side by side, under one line of waves, with how each of them stands.
import ../rules/calendar { Day, minutes_per_day }
import ../rules/clashes { Review, review }
import ../rules/weather { Forecast }
import ../rules/week { Status }
import ../state/desk
import ../state/store
import ../state/trial

pub view WeekStrip() {
  <nav class="week" aria-label="Days">
    for day in desk.days { <DayCard day={day}/> }
  </nav>
}

view DayCard(day: Day) {
  live plan = desk.week.plan.day(day)
  live found = review(@plan, desk.forecast)
  live is_covered = desk.forecast.covers(day)
  live would_break =
    trial.is_on and @found.is_sound() and not review(@plan, trial.forecast).is_sound()

  <button
    class="plain day"
    id="day-{day.weekday().name}"
    aria-pressed={day == desk.day}
    on.click={desk.open_day(day)}
  >
    <span class="heading">
      <b>{day.short_date()}</b>
      <small>{@plan.visits.size.with_noun("visit", "visits")}</small>
    </span>
    <span class="standing">
      <Standing status={desk.week.status(day)} found={@found}/>
      if @would_break { <span class="warning would-break">"Breaks if early"</span> }
    </span>
    if @is_covered {
      <Swell day={day} found={@found}/>
    } else {
      <span class="no-swell">"No forecast"</span>
    }
  </button>
}

view Standing(status: Status, found: Review) {
  match status {
    :issued(_) => <span class="status success">"Issued"</span>
    :withdrawn(_, _) if not found.is_sound() => <span class="status danger">"Withdrawn"</span>
    _ if not found.stranded.is_empty() => <span class="status danger">"Team stranded"</span>
    _ if not found.is_sound() => <span class="status danger">
      {found.clashes.size.with_noun("clash", "clashes")}
    </span>
    :withdrawn(_, _) | :changed(_) => <span class="status warning">"Issue again"</span>
    :draft => <span class="status">
      if found.sailing.stops.is_empty() { "No sailing" } else { "Ready to issue" }
    </span>
  }
}

// The drawing counts minutes across, and centimetres of sea down from this height.
const sky = 300

fn wave_points(forecast: Forecast, day: Day) -> Text {
  List.filled_by(25, hour => "{hour * 60},{sky - forecast.waves(day, hour * 60)}").join(" ")
}

// Each boat's trip is drawn at the height of its wave limit, so a sea that swamps it can be seen.
view Swell(day: Day, found: Review) {
  live points = wave_points(desk.forecast, day)

  <svg viewBox="0 0 {minutes_per_day} {sky}" preserveAspectRatio="none" aria-hidden="true">
    <polygon points="0,{sky} {@points} {minutes_per_day},{sky}"/>
    for route in found.routes {
      trip = route.trip() else continue
      limit = sky - route.boat.wave_limit
      <line class="{route.boat.name}" x1={trip.from} x2={trip.to} y1={limit} y2={limit}/>
    }
  </svg>
}
