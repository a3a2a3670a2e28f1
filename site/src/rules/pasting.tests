import ./helpers { mon, tue }

fn pasted(lines: [Str], first_day: Day = mon) -> Forecast {
  read_forecast("Site", lines.join("\n"), first_day)
}

fn levels(forecast: Forecast) -> List<(u16, u16)> {
  forecast.readings.filter_map(reading => reading.map(it => (it.waves, it.wind)))
}

// What's said of a second line, after a good one at noon on Monday.
fn said_of(line: Str) -> Text {
  _ = pasted(["2027-04-12 12:00, 1, 8", line]) catch refusal { return refusal.text() }
  "Nothing."
}

test "the hours between lines are on the straight line, rounded down as they rise or fall" {
  forecast =
    pasted(["2027-04-13 22:00, 1, 7", "2027-04-14 01:00, 1.1, 6", "2027-04-14 02:00, 0, 60"])
  expect forecast.first_hour == 46
  expect levels(forecast) == [(100, 70), (103, 66), (106, 63), (110, 60), (0, 600)]
}

test "a reading is rounded up, and only if it has to be" {
  read = [
    "1.1", "1.501", "1.5000", "0.07", ".5", "20", "19.999", "1.000000000000000000000001", "007.",
  ]
  expect read.map(text => Measure.waves.read(text)) == [110, 151, 150, 7, 50, 2000, 2000, 101, 700]
  expect ["9.5", "9.51", "0", "60.00"].map(text => Measure.wind.read(text)) == [95, 96, 0, 600]
}

test "every number of thousandths is read as the least reading that isn't under it" {
  for thousandths in 0..=20_000 {
    text = "{thousandths / 1000}.{(thousandths % 1000).zero_pad(3)}"
    expect 0 <= Int(Measure.waves.read(text)) * 10 - thousandths < 10
  }
}

test "lines may be written as a spreadsheet or an e-mail has them" {
  line = each(
    "2027-04-12 07:00\t2\t9",
    "2027-04-12 07:00,2,9\r",
    " 2027-04-12  7:00 , 2, 9\t",
    "2027-04-12 07:00:00\t\u{a0}2\t9",
  )
  expect levels(pasted(["", "2027-04-12 06:00, 1, 8", " \t\u{a0}", line, ""]))
    == [(100, 80), (200, 90)]
}

// Every run of up to three commas, tabs and spaces.
fn gaps() -> List<Text> {
  marks: List<Text> = ["", ",", "\t", " "]
  Set.of(marks.flat_map(a => marks.flat_map(b => marks.map(c => a + b + c)))).keys()
}

test "a line is taken exactly when its parts have one comma each between them, or one tab each" {
  edge = each("", " ", "\t")
  for before_waves in gaps() {
    for before_wind in gaps() {
      line = "{edge}2027-04-12 13:00{before_waves}1{before_wind}5{edge}"
      marks = [before_waves, before_wind].map(gap => gap.replace(" ", ""))
      if marks == [",", ","] or marks == ["\t", "\t"] {
        expect levels(pasted(["2027-04-12 12:00, 1, 8", line])) == [(100, 80), (100, 50)]
      } else {
        expect said_of(line).starts_with("Line 2: ")
      }
    }
  }
}

test "a bad line is told why" {
  parts = "it needs a date and hour, the waves and the wind, separated by commas or tabs"
  mixed = "its parts must be separated by commas alone or tabs alone, and a decimal needs a point, as in 1.5"
  (line, why) = each(
    ("2027-04-12 13:00, 1", parts),
    ("2027-04-12 13:00, 1,5, 8", parts),
    ("2027-04-12 13:00\t1,5\t8", mixed),
    ("2027-04-12 13:00,\t1,\t8", mixed),
    ("2027-04-31 13:00, 1, 8", "it doesn't begin with a real date, written like 2027-04-19"),
    ("2027-04-12, 1, 8", "the date needs a time after it, from 00:00 to 23:00"),
    ("2027-04-12 24:00, 1, 8", "the date needs a time after it, from 00:00 to 23:00"),
    ("2027-04-12 13:30, 1, 8", "its time isn't a whole hour"),
    ("2027-04-12 12:00, 1, 8", "its time isn't later than the line before"),
    ("2027-04-12 11:00, 1, 8", "its time isn't later than the line before"),
    ("2027-04-12 19:00, 1, 8", "its time is more than 6 hours after the line before"),
    ("2027-04-12 13:00, 1, 60.01", "the wind must be a number from 0 to 60 m/s"),
    ("2027-04-12 13:00, 1,", "the wind must be a number from 0 to 60 m/s"),
  )
  expect said_of(line) == "Line 2: {why}."
}

test "waves have to be a plain number that's in range" {
  waves = each(
    "",
    ".",
    "-1",
    "-0.001",
    "20.001",
    "1e1",
    "1.2.3",
    "1 m",
    "NaN",
    "1.é",
    "9".repeat(30),
    "92233720368547758.071",
  )
  expect said_of("2027-04-12 13:00, {waves}, 8")
    == "Line 2: the waves must be a number from 0 to 20 m."
}

test "it's the first bad line that's named, and blank lines count toward its number" {
  expect pasted(["", "2027-04-12 06:00, 1, 8", "", "?", "?"]) fails Refusal.bad_line(
    4,
    :not_three_parts,
  )
}

fn line_at(hour: Int, waves: Int = 100, wind: Int = 80) -> Text {
  date = opening_date.plus_days(hour.floor_div(24)) else panic("there's no such date")
  "{date} {hour.floor_mod(24).zero_pad(2)}:00, {waves / 100}.{(waves % 100).zero_pad(2)}, {wind / 10}.{wind % 10}"
}

fn every_six_hours(from: Int, count: Int) -> Text {
  List.filled_by(count, i => line_at(from + 6 * i)).join("\n\n")
}

test "a forecast needs a name, and from 2 to 400 lines that aren't blank" {
  expect read_forecast(" \u{a0} ", every_six_hours(0, 2), mon) fails Refusal.no_name
  expect read_forecast(" Site ", every_six_hours(0, 2), mon).label() == "Site"
  expect read_forecast("Site", every_six_hours(0, each(0, 1)), mon) fails Refusal.too_few_lines
  expect read_forecast("Site", every_six_hours(0, 400), mon).readings.size == 399 * 6 + 1
  expect read_forecast("Site", every_six_hours(0, 401), mon) fails Refusal.too_many_lines
}

test "a forecast needs an hour that's dated on one of the days shown" {
  expect read_forecast("Site", every_six_hours(each(18, 191), 2), tue).readings.size == 7
  expect read_forecast(
    "Site",
    every_six_hours(each(17, 192, -9000), 2),
    tue,
  ) fails Refusal.not_on_days_shown
}

type Gap = Int where 1 <= it <= 6
type Waves = Int where 0 <= it <= 2000
type Wind = Int where 0 <= it <= 600

test "any good lines give their own readings, and the line between them" (
  start: i8,
  first: (Waves, Wind),
  rest: List<(Gap, Waves, Wind)>,
) {
  var points: List<(Int, Int, Int)> = [(Int(start), first.0, first.1)]
  for (gap, waves, wind) in rest { points.push((points[points.size - 1].0 + gap, waves, wind)) }
  text = points.map(((hour, waves, wind)) => line_at(hour, waves: waves, wind: wind)).join("\n")
  last_hour = points[points.size - 1].0
  if not (2 <= points.size <= 400) or last_hour < 0 {
    expect read_forecast("Site", text, mon) fails _
    return
  }

  forecast = read_forecast("Site", text, mon)
  expect forecast.reading(Int(start) - 1) is none and forecast.reading(last_hour + 1) is none
  for i in 1..points.size {
    ((from, waves, wind), (to, later_waves, later_wind)) = (points[i - 1], points[i])
    for hour in from..=to {
      expect forecast.reading(hour) == Weather {
        waves: u16(waves + ((later_waves - waves) * (hour - from)).floor_div(to - from)),
        wind: u16(wind + ((later_wind - wind) * (hour - from)).floor_div(to - from)),
      }
    }
  }
}

test "any text in any part of a line is read or refused, without a panic" (text: Text) {
  for line in [
    text,
    "{text}, 1, 8",
    "2027-04-12 {text}, 1, 8",
    "2027-04-12 13:00, 1.{text}, {text}",
  ] {
    _ = said_of(line)
  }
}
