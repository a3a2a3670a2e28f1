// What Undo and Redo bring back. That's no approval, since a sheet that has gone out, or has been
// torn up, can't be taken back.
import extra/undo { History }
import ./plan { Plan }
import ./weather { Forecast }
import ./week { Week }

pub data Version { plan: Plan, forecast: Forecast }

pub fn version_of(week: Week) -> Version { Version { plan: week.plan, forecast: week.forecast } }

pub fn Version.has_forecast_of(self, other: Version) -> Bool {
  @forecast.reads_as(other.forecast, @plan.first_day)
}

// If nothing has changed there's no step, and what could be redone still can.
pub fn record(edit history: History<Version>, before: Version, after: Version) {
  if after.plan != before.plan or not after.has_forecast_of(before) { history.record(before) }
}

pub fn restore(edit week: Week, version: Version) {
  require version.plan.first_day == week.plan.first_day

  week.change_plan(version.plan)
  // Setting a forecast reviews each approved day, which undoing an edit has no need of.
  if version.forecast != week.forecast { week.set_forecast(version.forecast) }
}
