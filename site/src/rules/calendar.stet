// The week that's being planned. A time of day is a count of minutes since midnight.

pub const minutes_per_day = 1440

// Work is placed, and boats are timed, in steps of this many minutes.
pub const step = 5

pub table Day | label: Str  | short: Str | date: Int {
  monday      | "Monday"    | "Mon"      | 12
  tuesday     | "Tuesday"   | "Tue"      | 13
  wednesday   | "Wednesday" | "Wed"      | 14
  thursday    | "Thursday"  | "Thu"      | 15
  friday      | "Friday"    | "Fri"      | 16
  saturday    | "Saturday"  | "Sat"      | 17
  sunday      | "Sunday"    | "Sun"      | 18
}

pub fn Day.full_date(self) -> Text { "{@label} {@date} April 2027" }

// Counts from the midnight that begins Monday.
pub fn Day.minute_of_week(self, minute: Int) -> Int { Int(self) * minutes_per_day + minute }

pub fn days_text(days: [Day]) -> Text {
  var names = days.map(day => day.label)
  last = names.pop() else return ""
  if names.is_empty() { last } else { "{names.join(", ")} and {last}" }
}

// The minutes from `from` up to, but not including, `to`.
pub data Span { from: Int, to: Int }

pub fn Span.minutes(self) -> Int { @to - @from }

pub fn Span.label(self) -> Text { "{time_text(@from)}–{time_text(@to)}" }

// Returns each unbroken run of minutes in which `holds` is true.
pub fn Span.runs_where(self, holds: pure fn(Int) -> Bool) -> List<Span> {
  claim result.is_empty() == every minute in @from..@to { not holds(minute) }
  claim every run in result { @from <= run.from < @to and holds(run.from) }

  var runs = List<Span>()
  for minute in @from..@to {
    if not holds(minute) { continue }
    if edit runs.last() is some(run) and run.to == minute {
      run.to += 1
    } else {
      runs.push(Span { from: minute, to: minute + 1 })
    }
  }

  runs
}

pub fn time_of(hour: Int, minute: Int) -> Int { hour * 60 + minute }

pub fn time_text(minute: Int) -> Text { "{(minute / 60).zero_pad(2)}:{(minute % 60).zero_pad(2)}" }

pub fn duration_text(minutes: Int) -> Text {
  if minutes < 60 { return "{minutes} min" }
  if minutes % 60 == 0 { "{minutes / 60} h" } else { "{minutes / 60} h {minutes % 60} min" }
}
