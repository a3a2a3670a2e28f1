// What the coordinator is looking at. None of it is saved.
import ../rules/calendar { Day }
import ../rules/clashes
import ../rules/week { Week }
import ./drag
import ./store

pub table Screen | label: Str {
  planner        | "Planner"
  jobs           | "Jobs"
  crews          | "Crews"
  generation     | "Lost generation"
  sheets         | "Sailing sheets"
  log            | "Log"
}

pub var screen = Screen.planner
var chosen_day = store.week.next_to_issue()

// The day that was chosen may have been closed since, here or in another tab.
pub live day = if store.week.plan.shows(@chosen_day) {
  @chosen_day
} else {
  store.week.plan.first_day
}

// Views read this week and not the store's, so that everything follows a drag.
pub live week = with_drag(store.week)
pub live days = store.week.plan.days()
pub live forecast = store.week.forecast
pub live is_covered = @forecast.covers(@day)
pub live day_plan = @week.plan.day(@day)
pub live review = clashes.review(@day_plan, @forecast)

fn with_drag(take shown: Week) -> Week {
  var plan = shown.plan
  drag.apply_to(edit plan)
  shown.change_plan(plan)
  shown
}

pub fn open_day(chosen: Day) {
  drag.cancel()
  @chosen_day = chosen
}

pub fn open_screen(chosen: Screen) {
  drag.cancel()
  @screen = chosen
}
