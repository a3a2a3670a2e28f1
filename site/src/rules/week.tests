import json
import ./helpers { gale_after, plan_of, steady, visit }
import ./jobs { Visit }

// Monday and Tuesday each have a morning's work, and have been issued.
fn issued_week() -> Week {
  morning = visit(:alpha, :a1, "08:00", "12:00")
  var week = Week(plan_of([morning, Visit { ..morning, day: :tuesday }]), steady())
  if not (week.issue(:monday) and week.issue(:tuesday)) { panic("the days should be sound") }
  week
}

test "a forecast withdraws just the days that it breaks, until they're issued again" {
  var week = issued_week()
  week.change_forecast(gale_after(20))
  expect week.status(:monday) == :issued(1)
  expect week.status(:tuesday) == :withdrawn(1, "Gale")
  expect not week.issue(:tuesday)
  week.change_forecast(steady())
  expect week.status(:tuesday) == :withdrawn(1, "Gale")
  expect week.issue(:tuesday) and week.issue(:tuesday)
  expect week.status(:tuesday) == :issued(2)
}

test "a change to an issued day's crew lapses its approval, until it's put back" {
  var week = issued_week(), changed = week.plan
  changed.assign(:monday, :callum, none)
  week.change_plan(changed)
  expect week.status(:monday) == :changed(1) and week.is_issued(:tuesday)
  week.change_plan(issued_week().plan)
  expect week.status(:monday) == :issued(1)
}

test "putting a day back doesn't revive an approval that the weather has broken meanwhile" {
  var week = issued_week()
  week.change_plan(plan_of([]))
  week.change_forecast(gale_after(20))
  week.change_plan(issued_week().plan)
  expect week.is_issued(:monday) and not week.is_issued(:tuesday)
}

test "a saved week reads back, but loses an approval that its forecast doesn't allow" {
  saved = json.encode(issued_week())
  expect json.try_decode<Week>(saved) == issued_week()
  doctored = json.decode<Week>(saved.replace(`"waves":50`, `"waves":250`))
  expect doctored.status(:monday) == :withdrawn(1, "Steady")
  expect doctored.plan == issued_week().plan
}
