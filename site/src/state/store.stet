// The week, as it's saved in the browser. Undo covers the plan alone, since a forecast that has
// come in and a sheet that has gone out can't be taken back.
import storage
import extra/undo { History }
import ../rules/calendar { Day }
import ../rules/example { example_week }
import ../rules/plan { Plan }
import ../rules/weather { Forecast }

var history = History<Plan>.new(max_steps: 200)

// After another tab's change, an undo here would erase that tab's work.
live slot = storage.slot("week", example_week(), on.outside_change: @history.clear())

pub live week = @slot.value
pub live is_unreadable = @slot.is_unreadable
pub live can_undo = @history.can_undo()
pub live can_redo = @history.can_redo()

pub fn change_plan(make_change: fn(edit Plan)) {
  before = latest_plan()
  var plan = copy before
  make_change(edit plan)
  if plan == before { return }
  @history.record(before)
  save(plan)
}

pub fn undo() {
  var plan = latest_plan()
  if @history.undo(edit plan) { save(plan) }
}

pub fn redo() {
  var plan = latest_plan()
  if @history.redo(edit plan) { save(plan) }
}

fn latest_plan() -> Plan {
  @slot.read_again()
  @week.plan
}

fn save(plan: Plan) { @slot.change(saved => saved.change_plan(plan)) }

// Returns false if the day is refused.
pub fn issue(day: Day) -> Bool { @slot.change(saved => saved.issue(day)) }

// Returns the days that were issued, and no longer are.
pub fn change_forecast(forecast: Forecast) -> List<Day> {
  @slot.change(saved => {
    withdrawn = saved.days_withdrawn_by(forecast)
    saved.change_forecast(forecast)
    withdrawn
  })
}

// The approvals stay on record, since their sheets may still be aboard.
pub fn start_over() {
  example = example_week()
  @slot.change(saved => {
    saved.change_plan(example.plan)
    saved.change_forecast(example.forecast)
  })

  @history.clear()
}
