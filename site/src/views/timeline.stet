// One day, hour by hour.
import ../rules/calendar { time_text }
import ../rules/farm { Turbine, harbour_name }
import ../rules/route { Route, routes_of }
import ../state/cursor
import ../state/desk
import ../state/selection
import ./band { Band }
import ./boat_lines { BoatLines }
import ./row_layout { RowLayout, row_height }
import ./scale { percent_across, shown_hours }
import ./team_lanes { TeamLanes }
import ./visit_bar { VisitBar }
import ./weather_bands { NoWeatherBand, WaveBand, WindBand }

pub view Timeline() {
  <div class="scroller" role="region" aria-label="Timeline" tabindex="0">
    <div class="timeline">
      <HourAxis/>
      if desk.forecast.first_missing_hour(desk.day) is some(hour) {
        <NoWeatherBand first_missing_hour={hour}/>
      } else {
        <WaveBand/>
        <WindBand/>
      }
      <TurbineRows/>
      <TeamLanes/>
    </div>
  </div>
}

view HourAxis() {
  <Band class="axis">
    view labels() {}
    for minute in shown_hours.from + 60..shown_hours.to by 60 {
      <span
        class="hour"
        class.covered={(minute - cursor.minute).abs() < 40}
        style.left="{percent_across(minute)}%"
      >
        {time_text(minute)}
      </span>
    }
    <span
      class="hour now screen-only"
      style.left="{percent_across(cursor.minute).clamp(2.5, 97.5)}%"
    >
      {time_text(cursor.minute)}
    </span>
  </Band>
}

view TurbineRows() {
  live layout = RowLayout(desk.day_plan.visits)
  live earlier: List<Route> = selection.sailing_then.map(routes_of) else []

  <Band id="rows">
    view labels() {
      <div class="label" style.height="{row_height}px">
        <b>{harbour_name}</b><small class="wide-only">"harbour"</small>
      </div>
      for turbine in Turbine.all {
        fault = desk.week.plan.fault_at_dawn(turbine, desk.day)
        <div class="label" style.height="{@layout.height(turbine)}px">
          <b>{turbine.label}</b>
          if fault != :running {
            <small class="fault wide-only">{fault.label.lower_ascii()}</small>
          }
        </div>
      }
    }
    <div class="lane harbour" style.height="{row_height}px"></div>
    for turbine in Turbine.all {
      <div
        class="lane"
        class.first-of-string={Int(turbine) % 4 == 0}
        style.height="{@layout.height(turbine)}px"
      ></div>
    }
    <BoatLines routes={desk.review.routes} earlier={@earlier} layout={@layout}/>
    for visit in desk.day_plan.visits { <VisitBar visit={visit} top={@layout.top_of(visit)}/> }
  </Band>
}
