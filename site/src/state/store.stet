// The week, as it's saved in the browser. Undo covers the plan alone, since a forecast that has
// come in and a sheet that has gone out can't be taken back.
import storage
import extra/undo { History }
import widgets/toasts
import ../rules/calendar { Day }
import ../rules/example { example_week }
import ../rules/jobs { Need }
import ../rules/plan { Plan }
import ../rules/weather { Forecast }
import ../rules/week { Week }

var history = History<Plan>.new(max_steps: 200)

// After another tab's change, an undo here would erase that tab's work.
live slot = storage.slot("week", example_week(), on.outside_change: @history.clear())

pub live week = @slot.value
pub live is_unreadable = @slot.is_unreadable
pub live can_undo = @history.can_undo()
pub live can_redo = @history.can_redo()

// Each change is decided from what's on the screen. So a tab that has missed another's save, as a
// frozen one does, only catches up, and returns false.
fn save(make_change: pure fn(edit Week)) -> ignorable Bool {
  shown = copy @week
  @slot.read_again()
  if @week != shown {
    toasts.show(
      "Another tab has changed the week, so that wasn't done. Look it over, and try again.",
      kind: :error,
    )
    return false
  }

  @slot.change(make_change)
  true
}

fn save_plan(plan: Plan) -> ignorable Bool { save(saved => saved.change_plan(plan)) }

// Returns false if the plan wasn't changed.
pub fn change_plan(make_change: fn(edit Plan)) -> ignorable Bool {
  before = copy @week.plan
  var plan = copy before
  make_change(edit plan)
  if plan == before or not save_plan(plan) { return false }
  @history.record(before)
  true
}

pub fn undo() {
  var plan = copy @week.plan
  if @history.undo(edit plan) { save_plan(plan) }
}

pub fn redo() {
  var plan = copy @week.plan
  if @history.redo(edit plan) { save_plan(plan) }
}

pub fn issue(day: Day) {
  if save(saved => { _ = saved.issue(day) }) and not @week.is_issued(day) {
    toasts.show("{day.label()} has just changed, and can't be issued.", kind: :error)
  }
}

pub fn change_forecast(forecast: Forecast) -> Bool {
  save(saved => saved.change_forecast(forecast))
}

// `seen` is the week that the form was filled in from. Without it, a form that's open in two tabs
// would close two days.
pub fn close_day(seen: Week, needs: [Need]) -> Bool {
  day = seen.plan.first_day
  if @week != seen {
    toasts.show(
      "The week has changed since that form was opened, so nothing was done. Look it over, and try again.",
      kind: :error,
    )
    return false
  }

  if not save(saved => if not saved.close(day, needs) {
    panic("the form asked about other jobs")
  }) {
    return false
  }

  @history.clear()
  true
}

// The dates and the log stay. So do the approvals, since their sheets may still be aboard.
pub fn start_over() -> Bool {
  example = example_week()
  @history.clear()
  save(saved => {
    saved.change_plan(example.plan.starting_on(saved.plan.first_day))
    saved.change_forecast(example.forecast)
  })
}
