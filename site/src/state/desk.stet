// What the coordinator is looking at. None of it is saved.
import ../rules/calendar { Day }
import ../rules/clashes
import ./store

pub var day = Day.tuesday

pub live day_plan = store.week.plan.day(@day)
pub live review = clashes.review(@day_plan, store.week.forecast)
