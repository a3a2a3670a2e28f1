// What the coordinator is looking at. None of it is saved.
import ../rules/calendar { Day }
import ../rules/clashes
import ./store

pub var day = store.week.next_to_issue()

pub live day_plan = store.week.plan.day(@day)
pub live review = clashes.review(@day_plan, store.week.forecast)

pub fn open_day(chosen: Day) { @day = chosen }
