// The visit that's being worked on, and how the plan stood when it was picked.
import ../rules/calendar { Day }
import ../rules/jobs { Job, Visit }
import ../rules/placing { suggest }
import ../rules/plan { Plan }
import ../rules/sailing { Sailing }
import ./desk
import ./store

data Pick { id: Int, plan_then: Plan }

var picked: Pick? = none

// It's none once the visit has been removed, or while another day is open.
pub live visit: Visit? = desk.day_plan.visits.first_where(placed => placed.id == @picked?.id)

pub live sailing_then: Sailing? = if @visit is not none and @picked is some(pick) {
  Sailing(pick.plan_then.day(desk.day).visits)
} else {
  none
}

pub fn select(id: Int) {
  if @visit?.id != id { @picked = Pick { id, plan_then: store.week.plan } }
}

// Goes to a visit on the timeline, from any screen.
pub fn show(wanted: Visit) {
  desk.open_screen(:planner)
  desk.open_day(wanted.day)
  select(wanted.id)
  Window.focus("bar-{wanted.id}")
}

pub fn clear() { @picked = none }

// Puts what's left of a job on a day, and selects it.
pub fn place(job: Job, day: Day) {
  desk.open_day(day)
  var id = 0
  is_placed = store.change_plan(plan => {
    left = plan.unplanned_minutes(job)
    id = plan.add_visit(suggest(plan.day(day), desk.forecast, job.brief(), left))
  })

  if is_placed { @picked = Pick { id, plan_then: store.week.plan } }
}

// The page follows a visit that's moved to another day.
pub fn revise(revised: Visit) {
  if store.change_plan(plan => plan.revise(revised)) { desk.open_day(revised.day) }
}

pub fn remove(id: Int) {
  store.change_plan(plan => plan.remove_visit(id))
  clear()
}
