// The forecast waves and wind, drawn above the turbines against the limits that matter.
import ../rules/calendar { Day }
import ../rules/farm { Boat }
import ../rules/jobs { wind_limit }
import ../rules/weather { Forecast, waves_text }
import ../rules/wording { missing_hour_text }
import ../state/desk
import ../state/store
import ../state/trial
import ./band { Band }
import ./scale { Drawing, Strip, percent_across, shown_hours }

// `top` is the reading at the top of the band, and `per_unit` is how many make a metre or a m/s.
table Gauge | label: Str | unit: Str | height: Int | top: Int | per_unit: F64 {
  waves     | "Waves"    | "m"       | 80          | 320      | 100.0
  wind      | "Wind"     | "m/s"     | 52          | 250      | 10.0
}

fn Gauge.y(self, level: Int) -> F64 { F64(@height) * (1.0 - F64(level) / F64(@top)) }

data Reading { key minute: Int, level: Int }

fn Gauge.readings(self, forecast: Forecast, day: Day) -> List<Reading> {
  var found = List<Reading>()
  for minute in shown_hours.from..=shown_hours.to by 60 {
    level = if self == :waves { forecast.waves(day, minute) } else { forecast.wind(day, minute) }
    found.push(Reading { minute, level })
  }

  found
}

fn Gauge.points(self, readings: [Reading]) -> Text {
  readings.map(reading => "{reading.minute},{@y(reading.level).to_fixed(2)}").join(" ")
}

pub view WaveBand() {
  <Band id="waves">
    view labels() {
      <Title gauge={:waves}/>
      for boat in reverse Boat.all {
        <div class="key {boat.name}">
          <span class="wide-only">"{boat.label} "</span>{waves_text(boat.wave_limit)}
        </div>
      }
    }
    for boat in Boat.all { <RoughHours boat={boat}/> }
    <Curve gauge={:waves}/>
    for boat in Boat.all {
      <div class="limit {boat.name}" style.top="{Gauge.waves.y(boat.wave_limit)}px"></div>
    }
  </Band>
}

view RoughHours(boat: Boat) {
  live spans = desk.forecast.spells_over(boat.wave_limit, desk.day, shown_hours)

  for i, span in @spans key i {
    <Strip
      class="rough {boat.name}"
      span={span}
      tabindex="0"
      role="img"
      aria-label="Too rough for {boat.label}"
      data-tip="Too rough for {boat.label} {span.label()}"
    />
    <div class="caption {boat.name}">
      <div style.width="{percent_across(span.from)}%"></div>
      <span>"Too rough for {boat.label}"</span>
    </div>
  }
}

pub view WindBand() {
  live strictest =
    desk.day_plan.visits.map(visit => visit.job.skill).min_by(skill => wind_limit(skill))

  <Band id="wind">
    view labels() {
      <Title gauge={:wind}/>
      if @strictest is some(skill) {
        <div class="key">
          <span class="wide-only">"{skill.label} "</span>"{wind_limit(skill) / 10} m/s"
        </div>
      }
    }
    <Curve gauge={:wind}/>
    if @strictest is some(skill) {
      <div class="limit" style.top="{Gauge.wind.y(wind_limit(skill))}px"></div>
    }
  </Band>
}

// It's as tall as the two that it stands in for, so the rows don't jump from one day to the next.
pub view NoWeatherBand(first_missing_hour: Int) {
  <Band id="no-weather" style.height="{Gauge.waves.height + 1 + Gauge.wind.height}px">
    view labels() { <div class="title"><b>"Weather"</b></div> }
    <p class="unknown">
      "No forecast covers this day. Add one with the forecast button at the top."<br/>
      {missing_hour_text(first_missing_hour)}
    </p>
  </Band>
}

view Title(gauge: Gauge) {
  <div class="title"><b>{gauge.label}</b>" "<small class="wide-only">{gauge.unit}</small></div>
}

view Curve(gauge: Gauge) {
  live readings = gauge.readings(desk.forecast, desk.day)
  live points = gauge.points(@readings)

  <Drawing height={gauge.height} aria-label="{gauge.label} forecast">
    <polygon points="{shown_hours.from},{gauge.height} {@points} {shown_hours.to},{gauge.height}"/>
    <polyline class="forecast" points={@points}/>
    if trial.is_on {
      <polyline class="early" points={gauge.points(gauge.readings(trial.forecast, desk.day))}/>
    }
  </Drawing>
  for reading in @readings[1..@readings.size - 1] {
    <span class="reading" style.left="{percent_across(reading.minute)}%">
      {(F64(reading.level) / gauge.per_unit).to_fixed(1)}
    </span>
  }
}
