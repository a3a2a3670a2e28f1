// What Undo and Redo bring back. That's no approval, since a sheet that has gone out, or has been
// torn up, can't be taken back.
import extra/undo { History }
import ./calendar { Day }
import ./plan { Plan }
import ./weather { Forecast }
import ./week { Week }

pub data Version { plan: Plan, forecast: Forecast }

pub fn version_of(week: Week) -> Version { Version { plan: week.plan, forecast: week.forecast } }

pub fn Version.has_forecast_of(self, other: Version) -> Bool {
  @forecast.reads_as(other.forecast, @plan.first_day)
}

spec fn is_change(before: Version, after: Version) -> Bool {
  if after.plan != before.plan or after.forecast.label() != before.forecast.label() { return true }
  any hour: Int {
    hour >= after.plan.first_day.number * 24
      and after.forecast.reading(hour) != before.forecast.reading(hour)
  }
}

// If nothing has changed there's no step, and what could be redone still can.
pub fn record(edit history: History<Version>, before: Version, after: Version) {
  claim if is_change(before, after) {
    not history.can_redo()
  } else {
    identical(history, old history)
  }

  if after.plan != before.plan or not after.has_forecast_of(before) { history.record(before) }
}

pub fn restore(edit week: Week, version: Version) {
  require version.plan.first_day == week.plan.first_day
  claim week.plan == version.plan and week.forecast == version.forecast

  // No sheet that was torn up is valid again, and no day sails in weather that breaks it.
  claim every day: Day {
    if (old week).is_withdrawn(day) { week.is_withdrawn(day) }
  }

  claim every day: Day {
    if version.plan == old week.plan {
      week.is_issued(day) == ((old week).is_issued(day) and week.can_issue(day))
    }
  }

  week.change_plan(version.plan)

  // Replacing the forecast reviews each approved day, which undoing an edit has no need of.
  if version.forecast != week.forecast { week.replace_whole_forecast(version.forecast) }
}

// Undoing a forecast gives back all of the one before it, and redoing it all of the one after.
pub proof fn forecast_comes_back_exactly(history: History<Version>, week: Week, newer: Forecast) {
  spec before = version_of(week)
  spec after = Version { ..before, forecast: week.forecast.replaced_by(newer, week.plan.first_day) }

  require history.max_steps >= 1

  claim if undone_and_redone(history, week, newer) returns met {
    not is_change(before, after) or met == (before, after)
  }
}

// This takes the steps that the store does. Only the claim above calls it.
fn undone_and_redone(
  take history: History<Version>,
  take week: Week,
  newer: Forecast,
) -> (Version, Version) {
  before = version_of(week)
  week.replace_rest_of_forecast(newer)
  var version = version_of(week)
  record(edit history, before, version)
  history.undo(edit version)
  restore(edit week, version)
  undone = version_of(week)
  history.redo(edit version)
  restore(edit week, version)
  (undone, version_of(week))
}

// Whatever came before, two Undos go back through the last two changes, and two Redos come forward.
pub proof fn goes_back_and_forth_in_turn(
  history: History<Version>,
  first: Version,
  second: Version,
  third: Version,
) {
  require history.max_steps >= 2 and is_change(first, second) and is_change(second, third)
  claim versions_met(history, first, second, third) == [second, first, second, third]
}

// Only the claim above calls this.
fn versions_met(
  take history: History<Version>,
  first: Version,
  second: Version,
  third: Version,
) -> List<Version> {
  var now = third
  record(edit history, first, second)
  record(edit history, second, third)
  history.undo(edit now)
  one_back = copy now
  history.undo(edit now)
  two_back = copy now
  history.redo(edit now)
  one_on = copy now
  history.redo(edit now)
  [one_back, two_back, one_on, now]
}
