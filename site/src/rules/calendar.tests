import json
import ./helpers { fri, mon, sun, wed }

expect time_text(time_of(7, 5)) == "07:05"
expect [45, 60, 135].map(duration_text) == ["45 min", "1 h", "2 h 15 min"]
expect wed.first_hour() == 48

expect [0, 47, 19 * 24].map(hour_text)
  == ["Monday 12 April 00:00", "Tuesday 13 April 23:00", "Saturday 1 May 00:00"]

expect days_text([mon, fri, sun]) == "Monday, Friday and Sunday"

test "runs are split at gaps, and cut off at the span's ends" {
  runs = Span { from: 0, to: 10 }.runs_where(minute => minute < 2 or minute == 4 or minute > 7)
  expect runs.map(run => (run.from, run.to)) == [(0, 2), (4, 5), (8, 10)]
}

test "the dates run on through the ends of months and years, and a leap day" {
  expect [18, 19, 264, 323].map(days => mon.plus(days).full_date()) == [
    "Friday 30 April 2027",
    "Saturday 1 May 2027",
    "Saturday 1 January 2028",
    "Tuesday 29 February 2028",
  ]
  expect mon.plus(17).week().map(day => day.short_date())
    == ["Thu 29", "Fri 30", "Sat 1", "Sun 2", "Mon 3", "Tue 4", "Wed 5"]
}

test "a day is saved as its date, and an older page's weekday is in the opening week" (days: u16) {
  expect json.try_decode<Day>(json.encode(mon.plus(days))) == mon.plus(days)
  expect json.encode(mon.plus(7)) == `"2027-04-19"`
  expect ["monday", "sunday", "2027-04-11", "someday"].map(Day.read) == [mon, sun, none, none]
}
