// A forecast of waves and wind, hour by hour.
import ./calendar { Day, Span }

pub const hours_per_week = 168

// The significant wave height is in centimetres, and the wind at hub height in tenths of a metre
// per second.
pub data Weather { waves: u16, wind: u16 }

// From the midnight that begins the opening day. The range holds every year that has four digits,
// and rules out overflow.
pub type Hour = Int where -100_000_000 <= it <= 100_000_000

// `readings` has an entry for each hour from the first. An entry is none if it's between one
// forecast's end and the next's start.
pub data Forecast {
  source: Text,
  hours_early: Size = 0,
  first_hour: Hour = 0,
  readings: List<Weather?>,
}

pub fn Forecast.label(self) -> Text {
  if @hours_early == 0 { @source } else { "{@source}, {@hours_early} h early" }
}

pub fn Forecast.reading(self, hour: Int) -> Weather? {
  if @first_hour <= hour < @first_hour + @readings.size {
    @readings[hour - @first_hour]
  } else {
    none
  }
}

pub fn Forecast.covers(self, day: Day) -> Bool {
  claim result == every hour in 0..=24 { @reading(day.number * 24 + hour) is not none }

  @first_missing_hour(day) is none
}

// A day needs both its midnights, so this may be the first hour of the next.
pub fn Forecast.first_missing_hour(self, day: Day) -> Int? {
  spec midnight = day.number * 24
  claim (result is none) == every hour in 0..=24 { @reading(midnight + hour) is not none }
  claim if result is some(missing) {
    midnight <= missing <= midnight + 24
      and @reading(missing) is none
      and every hour in midnight..missing { @reading(hour) is not none }
  }

  for hour in day.first_hour()..=day.first_hour() + 24 {
    if @reading(hour) is none { return hour }
  }

  none
}

// An hour with no reading takes the last before it. If there's none, its day isn't covered, and so
// is never judged or drawn by this answer.
fn Forecast.at_hour(self, hour: Int) -> Weather {
  claim if @reading(hour) is some(weather) { result == weather }
  claim never panics
  claim terminates

  if @reading(hour) is some(weather) { return weather }
  so_far = @readings[..hour.clamp(@first_hour, @first_hour + @readings.size) - @first_hour]
  if so_far.last_where(reading => reading is not none) is some(some(last)) { return last }
  Weather { waves: 0, wind: 0 }
}

pub fn Forecast.waves(self, day: Day, minute: Int) -> Int {
  claim never panics
  claim terminates

  hour = day.first_hour() + minute / 60
  blend(@at_hour(hour).waves, @at_hour(hour + 1).waves, minute % 60)
}

pub fn Forecast.wind(self, day: Day, minute: Int) -> Int {
  claim never panics
  claim terminates

  hour = day.first_hour() + minute / 60
  blend(@at_hour(hour).wind, @at_hour(hour + 1).wind, minute % 60)
}

// The weather changes in a straight line between readings, just as it's drawn.
fn blend(earlier: Int, later: Int, minutes_past: Int) -> Int {
  (earlier * (60 - minutes_past) + later * minutes_past) / 60
}

// On the hour the weather is that hour's reading, and until the next it stays between the two.
pub proof fn keeps_to_its_readings(forecast: Forecast, day: Day, hour: Int, past: Int) {
  require forecast.covers(day) and 0 <= hour < 24 and 0 <= past < 60

  claim forecast.reading(day.number * 24 + hour) is some(from)
    and forecast.reading(day.number * 24 + hour + 1) is some(to)
    and is_on_the_way(forecast.waves(day, hour * 60 + past), from.waves, to.waves, past)
    and is_on_the_way(forecast.wind(day, hour * 60 + past), from.wind, to.wind, past)
}

// It's on the straight line, rounded down.
spec fn is_on_the_way(level: Int, from: Int, to: Int, minutes: Int) -> Bool {
  min(from, to) <= level <= max(from, to) and 0 <= (to - from) * minutes - (level - from) * 60 < 60
}

// A peak counts both ends of its span, since a transfer has to be safe until it's over.
fn peak(span: Span, level: fn(Int) -> Int) -> Int {
  var highest = level(span.from)
  for minute in span.from..=span.to { highest = max(highest, level(minute)) }
  highest
}

pub fn Forecast.peak_waves(self, day: Day, span: Span) -> Int {
  claim every minute in span.from..=span.to { @waves(day, minute) <= result }
  claim any minute in span.from..=max(span.from, span.to) { @waves(day, minute) == result }

  peak(span, minute => @waves(day, minute))
}

pub fn Forecast.peak_wind(self, day: Day, span: Span) -> Int {
  claim every minute in span.from..=span.to { @wind(day, minute) <= result }
  claim any minute in span.from..=max(span.from, span.to) { @wind(day, minute) == result }

  peak(span, minute => @wind(day, minute))
}

// The unbroken runs of minutes, within `span`, in which the waves are higher than `limit`.
pub fn Forecast.spells_over(self, limit: Int, day: Day, span: Span) -> List<Span> {
  span.runs_where(minute => @waves(day, minute) > limit)
}

// The newer one replaces everything from its first hour on. The earlier hours stay, back to the
// start of `first_day`, since nothing reads those of a day that's closed.
pub fn Forecast.replaced_by(self, newer: Forecast, first_day: Day) -> Forecast {
  claim result.source == newer.source and result.hours_early == newer.hours_early
  claim every hour: Int {
    if hour >= first_day.number * 24 {
      result.reading(hour)
        == if hour < newer.first_hour { @reading(hour) } else { newer.reading(hour) }
    }
  }

  first_hour = first_day.first_hour()
  if newer.first_hour <= first_hour { return newer }
  kept = List.filled_by(newer.first_hour - first_hour, i => @reading(first_hour + i))
  Forecast { ..newer, first_hour, readings: kept + newer.readings }
}

// Whether the two have the same name and readings, leaving out the hours of days that are closed.
pub fn Forecast.reads_as(self, other: Forecast, first_day: Day) -> Bool {
  claim result
    == (@label() == other.label() and every hour: Int {
      hour < first_day.number * 24 or @reading(hour) == other.reading(hour)
    })

  end = max(@first_hour + @readings.size, other.first_hour + other.readings.size)
  for hour in first_day.first_hour()..end {
    if @reading(hour) != other.reading(hour) { return false }
  }

  @label() == other.label()
}

// The same weather, arriving this many hours sooner.
pub fn Forecast.earlier(self, hours: Size) -> Forecast {
  claim every hour: Int { (result.reading(hour) is none) == (@reading(hour) is none) }
  claim every hour in @first_hour..@first_hour + @readings.size {
    if @reading(hour) is not none and @reading(hour + hours) is some(later) {
      result.reading(hour) == later
    }
  }

  readings =
    List.filled_by(@readings.size, i => @readings[i].map(_ => @at_hour(@first_hour + i + hours)))
  Forecast { ..self, hours_early: @hours_early + hours, readings }
}

pub fn waves_text(centimetres: Int) -> Text { "{(F64(centimetres) / 100.0).to_fixed(2)} m" }

pub fn wind_text(tenths: Int) -> Text { "{(F64(tenths) / 10.0).to_fixed(1)} m/s" }
