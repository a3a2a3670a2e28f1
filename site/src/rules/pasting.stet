// Reads the forecast that the coordinator pastes in, which has lines like the example here.
import time
import unicode
import ./calendar { Day, days_shown, opening_date }
import ./weather { Forecast, Weather }

pub const example_line = "2027-04-19 06:00, 1.1, 7"

pub const fewest_lines = 2
pub const most_lines = 400
pub const most_hours_apart = 6

// A reading counts in steps of `places` decimal places, so waves are in centimetres.
pub table Measure | label: Str | unit: Str | most: Int | places: Size {
  waves           | "waves"    | "m"       | 20        | 2
  wind            | "wind"     | "m/s"     | 60        | 1
}

pub type Flaw =
  | commas_and_tabs
  | not_three_parts
  | bad_date
  | bad_time
  | not_on_the_hour
  | not_later
  | too_much_later
  | bad_reading(Measure)

pub type Refusal =
  | no_name
  | bad_line(number: Int, flaw: Flaw)
  | too_few_lines
  | too_many_lines
  | not_on_days_shown

// Its hour counts from the midnight that begins the opening day.
data Line { hour: Int, weather: Weather }

pub fn read_forecast(name: Str, text: Str, first_day: Day) -> Forecast fails Refusal {
  source = unicode.trim(name)
  if source.is_empty() { fail Refusal.no_name }
  Forecast { ..read_readings(text, first_day), source }
}

// The forecast has no name yet, which is enough to tell what it would withdraw.
pub fn read_readings(text: Str, first_day: Day) -> Forecast fails Refusal {
  lines = read_lines(text)
  if lines.size < fewest_lines { fail Refusal.too_few_lines }
  if lines.size > most_lines { fail Refusal.too_many_lines }

  (first, last) = (lines[0], lines[lines.size - 1])
  if last.hour < first_day.first_hour() or first.hour >= first_day.plus(days_shown).first_hour() {
    fail Refusal.not_on_days_shown
  }

  Forecast { source: "", first_hour: first.hour, readings: hourly(lines) }
}

fn read_lines(text: Str) -> List<Line> fails Refusal {
  var lines = List<Line>()
  for index, written in text.lines() {
    if unicode.trim(written).is_empty() { continue }
    lines.push(read_line(written, lines.last()?.hour) catch flaw {
      fail Refusal.bad_line(index + 1, flaw)
    })
  }

  lines
}

fn read_line(written: Str, hour_before: Int?) -> Line fails Flaw {
  [when, waves, wind] = parts_of(written) else fail Flaw.not_three_parts
  hour = read_hour(when)
  if hour_before is some(before) {
    if hour <= before { fail Flaw.not_later }
    if hour - before > most_hours_apart { fail Flaw.too_much_later }
  }

  Line {
    hour,
    weather: Weather { waves: Measure.waves.read(waves), wind: Measure.wind.read(wind) },
  }
}

// A comma among tabs may be a decimal comma, and would make one reading pass for two.
fn parts_of(written: Str) -> List<Text> fails Flaw {
  line = unicode.trim(written)
  if line.has(',') and line.has('\t') { fail Flaw.commas_and_tabs }
  line.replace("\t", ",").split(',').list().map(part => unicode.trim(part))
}

fn read_hour(when: Str) -> Int fails Flaw {
  (date_text, rest) = when.cut(' ')
  date = time.Date.parse(date_text) else fail Flaw.bad_date

  // A spreadsheet may write 6:00 or 06:00:00.
  clock_text = (rest else fail Flaw.bad_time).trim()
  clock = time.TimeOfDay.parse(clock_text)
    else time.TimeOfDay.parse("0{clock_text}")
    else fail Flaw.bad_time
  if clock.ms_since_midnight() % 3_600_000 != 0 { fail Flaw.not_on_the_hour }
  time.days_between(opening_date, date) * 24 + clock.hour
}

// It's rounded up from the digits themselves, since as a float 1.1 is a little over 110 hundredths.
fn Measure.read(self, written: Str) -> u16 fails Flaw {
  (whole, after_point) = written.cut('.')
  fraction = after_point else ""
  digits = whole + fraction
  if digits.is_empty() or not digits.bytes.all(byte => byte.is_digit()) {
    fail Flaw.bad_reading(self)
  }

  kept = whole + fraction.first_bytes(@places).pad_end(@places, fill: '0')
  steps = kept.bytes.parse_digits(10) else fail Flaw.bad_reading(self)
  extra = if fraction.bytes[min(@places, fraction.size)..].any(byte => byte != '0') { 1 } else { 0 }
  if steps > @most * 10.pow(@places) - extra { fail Flaw.bad_reading(self) }
  u16(steps + extra)
}

// The hours between two lines are on the straight line from one to the other, rounded down.
fn hourly(lines: [Line]) -> List<Weather?> {
  var readings: List<Weather?> = [lines[0].weather]
  for i in 1..lines.size {
    (from, to) = (lines[i - 1], lines[i])
    hours = to.hour - from.hour
    for past in 1..=hours {
      readings.push(Weather {
        waves: part_way(from.weather.waves, to.weather.waves, past, hours),
        wind: part_way(from.weather.wind, to.weather.wind, past, hours),
      })
    }
  }

  readings
}

fn part_way(from: Int, to: Int, past: Int, hours: Int) -> u16 {
  u16((from * (hours - past) + to * past) / hours)
}

pub fn Refusal.text(self) -> Text {
  match self {
    :no_name => "Give the forecast a name."
    :bad_line(number, flaw) => "Line {number}: {flaw.text()}."
    :too_few_lines => "A forecast needs at least {fewest_lines} lines."
    :too_many_lines => "A forecast can have at most {most_lines} lines."
    :not_on_days_shown => "None of its hours is on the days shown."
  }
}

fn Flaw.text(self) -> Text {
  match self {
    :commas_and_tabs => "its parts must be separated by commas alone or tabs alone, and a decimal needs a point, as in 1.5"
    :not_three_parts =>
      "it needs a date and hour, the waves and the wind, separated by commas or tabs"
    :bad_date => "it doesn't begin with a real date, written like 2027-04-19"
    :bad_time => "the date needs a time after it, from 00:00 to 23:00"
    :not_on_the_hour => "its time isn't a whole hour"
    :not_later => "its time isn't later than the line before"
    :too_much_later => "its time is more than {most_hours_apart} hours after the line before"
    :bad_reading(measure) =>
      "the {measure.label} must be a number from 0 to {measure.most} {measure.unit}"
  }
}
