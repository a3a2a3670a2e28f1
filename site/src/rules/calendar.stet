// The days that are being planned. A time of day is a count of minutes since midnight.
import time

pub const minutes_per_day = 1440

// Work is placed, and boats are timed, in steps of this many minutes.
pub const step = 5

pub const days_shown = 7

pub table Weekday | label: Str  | short: Str {
  monday          | "Monday"    | "Mon"
  tuesday         | "Tuesday"   | "Tue"
  wednesday       | "Wednesday" | "Wed"
  thursday        | "Thursday"  | "Thu"
  friday          | "Friday"    | "Fri"
  saturday        | "Saturday"  | "Sat"
  sunday          | "Sunday"    | "Sun"
}

// The range runs past the year 9999, and rules out overflow.
pub type DayCount = Int where 0 <= it <= 3_000_000

// A date, as the number of days since the planner's first, which is a Monday.
pub data Day { key number: DayCount }

pub const opening_day = Day { number: 0 }
pub const opening_date = time.Date { year: 2027, month: 4, day: 12 }

// A day is saved as its date. An older page knew only the opening week, and saved the weekday.
pub Day is Shown, FromText {
  fn text(self) -> Text { "{@date()}" }

  fn read(text: Str) -> Day? {
    if Weekday.from_name(text) is some(weekday) { return weekday.in_opening_week() }
    Day { number: try DayCount.of(time.days_between(opening_date, try time.Date.parse(text))) }
  }
}

pub fn Weekday.in_opening_week(self) -> Day { Day { number: Int(self) } }

pub fn Day.plus(self, days: Size) -> Day { Day { number: @number + days } }

// This day and the six after it.
pub fn Day.week(self) -> List<Day> { List.filled_by(days_shown, i => @plus(i)) }

fn Day.date(self) -> time.Date {
  opening_date.plus_days(@number) else panic("the day is after the year 9999")
}

pub fn Day.weekday(self) -> Weekday { Weekday.all[@number % 7] }

// No two of the days shown have the same weekday, so that's enough to name one.
pub fn Day.label(self) -> Text { @weekday().label }

pub fn Day.dated_label(self) -> Text { "{@label()} {@date().day}" }

pub fn Day.short_date(self) -> Text { "{@weekday().short} {@date().day}" }

fn Day.with_month(self) -> Text { "{@dated_label()} {time.month_names[@date().month - 1]}" }

pub fn Day.full_date(self) -> Text { "{@with_month()} {@date().year}" }

// Counts from the midnight that begins the opening day.
pub fn Day.first_hour(self) -> Int { @number * 24 }

// Names an hour that's counted in that way, as in "Wednesday 14 April 00:00".
pub fn hour_text(hour: Int) -> Text {
  day = Day { number: hour / 24 }
  "{day.with_month()} {time_text(time_of(hour % 24, 0))}"
}

pub fn days_text(days: [Day]) -> Text { listed(days.map(day => day.label())) }

pub fn dates_text(days: [Day]) -> Text { listed(days.map(day => day.dated_label())) }

fn listed(take names: List<Text>) -> Text {
  last = names.pop() else return ""
  if names.is_empty() { last } else { "{names.join(", ")} and {last}" }
}

// The minutes from `from` up to, but not including, `to`.
pub data Span { from: Int, to: Int }

pub fn Span.minutes(self) -> Int { @to - @from }

pub fn Span.label(self) -> Text { "{time_text(@from)}–{time_text(@to)}" }

// Returns each unbroken run of minutes in which `holds` is true.
pub fn Span.runs_where(self, holds: pure fn(Int) -> Bool) -> List<Span> {
  claim result.is_empty() == every minute in @from..@to { not holds(minute) }
  claim every run in result { @from <= run.from < @to and holds(run.from) }

  var runs = List<Span>()
  for minute in @from..@to {
    if not holds(minute) { continue }
    if edit runs.last() is some(run) and run.to == minute {
      run.to += 1
    } else {
      runs.push(Span { from: minute, to: minute + 1 })
    }
  }

  runs
}

pub fn time_of(hour: Int, minute: Int) -> Int { hour * 60 + minute }

pub fn time_text(minute: Int) -> Text { "{(minute / 60).zero_pad(2)}:{(minute % 60).zero_pad(2)}" }

pub fn duration_text(minutes: Int) -> Text {
  if minutes < 60 { return "{minutes} min" }
  if minutes % 60 == 0 { "{minutes / 60} h" } else { "{minutes / 60} h {minutes % 60} min" }
}
