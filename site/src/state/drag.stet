// A bar that's being dragged. The page shows its new hours at once, but they aren't saved until
// it's let go, so a drag that's interrupted leaves nothing behind.
import ../rules/jobs { Hours, Visit }
import ../rules/plan { Plan }
import ./store

pub type Grip = start | middle | finish

data Hold { visit: Visit, grip: Grip, pointer: Int, grabbed_at: Int }

var hold: Hold? = none
var new_hours: Hours? = none

pub live is_active = @hold is not none

// A bar that has been removed, or moved to another day, never hears that it's let go.
task drop_removed_bar {
  run while @hold is some(hold) and store.week.plan.visit(hold.visit.id)?.day != hold.visit.day

  cancel()
}

pub fn shifted(hours: Hours, grip: Grip, minutes: Int) -> Hours {
  match grip {
    :start => hours.starting_at(hours.from + minutes)
    :middle => hours.moved_to(hours.from + minutes)
    :finish => hours.finishing_at(hours.to + minutes)
  }
}

pub fn grab(visit: Visit, grip: Grip, pointer: Int, minute: Int) {
  @hold = Hold { visit, grip, pointer, grabbed_at: minute }
  @new_hours = none
}

pub fn move(pointer: Int, minute: Int) {
  if @hold is some(hold) and hold.pointer == pointer {
    hours = shifted(hold.visit.hours, hold.grip, minute - hold.grabbed_at)
    if @new_hours != hours { @new_hours = hours }
  }
}

pub fn release(pointer: Int) {
  if @hold?.pointer != pointer { return }
  store.change_plan(plan => apply_to(edit plan))
  cancel()
}

pub fn cancel() {
  @hold = none
  @new_hours = none
}

pub fn apply_to(edit plan: Plan) {
  if @hold is some(hold)
      and @new_hours is some(hours)
      and plan.visit(hold.visit.id) is some(visit) {
    plan.revise(Visit { ..visit, hours })
  }
}
