// The week, as it's saved in the browser. Undo covers its plan and its forecast.
import storage
import extra/undo { History }
import widgets/toasts
import ../rules/calendar { Day, days_text }
import ../rules/example { example_week }
import ../rules/jobs { Need }
import ../rules/plan { Plan }
import ../rules/undoing { Version, record, restore, version_of }
import ../rules/weather { Forecast }
import ../rules/week { Week }

var history = History<Version>.new(max_steps: 200)

// After another tab's change, an undo here would erase that tab's work.
live slot = storage.slot("week", example_week(), on.outside_change: @history.clear())

pub live week = @slot.value
pub live is_unreadable = @slot.is_unreadable
pub live can_undo = @history.can_undo()
pub live can_redo = @history.can_redo()

// Each change is decided from what's on the screen. So a tab that has missed another's save, as a
// frozen one does, only catches up, and returns false.
fn save(make_change: pure fn(edit Week)) -> ignorable Bool {
  shown = copy @week
  @slot.read_again()
  if @week != shown {
    toasts.show(
      "Another tab has changed the week, so that wasn't done. Look it over, and try again.",
      kind: :error,
    )
    return false
  }

  @slot.change(make_change)
  true
}

// Saves a change as one step of Undo.
fn save_step(make_change: pure fn(edit Week)) -> Bool {
  before = version_of(@week)
  if not save(make_change) { return false }
  record(edit @history, before, version_of(@week))
  true
}

// Returns false if the plan wasn't changed.
pub fn change_plan(make_change: fn(edit Plan)) -> ignorable Bool {
  var plan = copy @week.plan
  make_change(edit plan)
  plan != @week.plan and save_step(saved => saved.change_plan(plan))
}

pub fn undo() {
  var version = version_of(@week)
  if @history.undo(edit version) { bring_back(version) }
}

pub fn redo() {
  var version = version_of(@week)
  if @history.redo(edit version) { bring_back(version) }
}

fn bring_back(version: Version) {
  before = copy @week
  is_same_forecast = version.has_forecast_of(version_of(before))
  if not save(saved => restore(edit saved, version)) or is_same_forecast { return }
  toasts.show("The forecast is now “{@week.forecast.label()}”.")
  tell_of_withdrawals(before)
}

// Returns false if it was refused.
pub fn use_forecast(forecast: Forecast) -> ignorable Bool {
  before = copy @week
  if not save_step(saved => saved.replace_rest_of_forecast(forecast)) { return false }
  if not tell_of_withdrawals(before) {
    toasts.show("The forecast has changed. No issued day was withdrawn.")
  }

  true
}

// Names the days that have been withdrawn since `before`. Returns false if there are none.
fn tell_of_withdrawals(before: Week) -> ignorable Bool {
  days = @week.days_withdrawn_since(before)
  if days.is_empty() { return false }
  toasts.show("Approval is withdrawn from {days_text(days)}.", kind: :warning)
  true
}

pub fn issue(day: Day) {
  if save(saved => { _ = saved.issue(day) }) and not @week.is_issued(day) {
    toasts.show("{day.label()} has just changed, and can't be issued.", kind: :error)
  }
}

// `seen` is the week that the form was filled in from. Without it, a form that's open in two tabs
// would close two days.
pub fn close_day(seen: Week, needs: [Need]) -> Bool {
  day = seen.plan.first_day
  if @week != seen {
    toasts.show(
      "The week has changed since that form was opened, so nothing was done. Look it over, and try again.",
      kind: :error,
    )
    return false
  }

  if not save(saved => if not saved.close(day, needs) {
    panic("the form asked about other jobs")
  }) {
    return false
  }

  @history.clear()
  true
}

// The dates and the log stay. So do the approvals, since their sheets may still be aboard.
pub fn start_over() -> Bool {
  example = example_week()
  @history.clear()
  save(saved => {
    saved.change_plan(example.plan.starting_on(saved.plan.first_day))
    saved.replace_rest_of_forecast(example.forecast)
  })
}
