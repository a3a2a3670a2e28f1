// A bar that's being dragged. The page shows its new hours at once, but they aren't saved until
// it's let go, so a drag that's interrupted leaves nothing behind.
import ../rules/calendar { minutes_per_day }
import ../rules/jobs { Hours, Visit }
import ../rules/plan { Plan }
import ./store

pub type Grip = start | middle | finish

// A press is only a click until it has strayed this many pixels sideways.
const least_travel = 4.0

// The place is in the window, and the scale is the timeline's when it was pressed. So the bar stays
// put if the timeline shifts or stretches, as it does when selecting brings up a scroll bar.
data Hold { visit: Visit, grip: Grip, pointer: Int, window_x: F64, minutes_per_pixel: F64 }

var hold: Hold? = none
var new_hours: Hours? = none

pub live is_active = @hold is not none

// A bar that has been removed, or moved to another day, never hears that it's let go.
task drop_removed_bar {
  run while @hold is some(hold) and store.week.plan.visit(hold.visit.id)?.day != hold.visit.day

  cancel()
}

pub fn shifted(hours: Hours, grip: Grip, minutes: Int) -> Hours {
  match grip {
    :start => hours.starting_at(hours.from + minutes)
    :middle => hours.moved_to(hours.from + minutes)
    :finish => hours.finishing_at(hours.to + minutes)
  }
}

pub fn grab(visit: Visit, grip: Grip, pointer: Int, window_x: F64, minutes_per_pixel: F64) {
  @hold = Hold { visit, grip, pointer, window_x, minutes_per_pixel }
  @new_hours = none
}

pub fn move(pointer: Int, window_x: F64) {
  if @hold is some(hold) and hold.pointer == pointer {
    travel = window_x - hold.window_x
    if @new_hours is none and travel.abs() < least_travel { return }
    minutes =
      (travel * hold.minutes_per_pixel).round().to_int_clamped(-minutes_per_day, minutes_per_day)
    hours = shifted(hold.visit.hours, hold.grip, minutes)
    if @new_hours != hours { @new_hours = hours }
  }
}

pub fn release(pointer: Int) {
  if @hold?.pointer != pointer { return }
  store.change_plan(plan => apply_to(edit plan))
  cancel()
}

pub fn cancel() {
  @hold = none
  @new_hours = none
}

pub fn apply_to(edit plan: Plan) {
  if @hold is some(hold)
      and @new_hours is some(hours)
      and plan.visit(hold.visit.id) is some(visit) {
    plan.revise(Visit { ..visit, hours })
  }
}
