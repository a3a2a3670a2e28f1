import json
import ./helpers { at, fri, mon, plan_of, sun, thu, visit }

test "a split moves half the work to another day, and loses none" {
  var plan = plan_of([visit(:alpha, :a1, "08:00", "11:00")])
  plan.split(1, thu)
  expect plan.day(mon).visits.map(it => it.hours.span().label()) == ["08:00–09:30"]
  expect plan.day(thu).visits.map(it => (it.id, it.hours.minutes())) == [(2, 90)]
  expect plan.unplanned_minutes(plan.jobs[0]) == 60
}

test "a visit isn't split if it's too short, gone, or already on that day" {
  before = plan_of([visit(:alpha, :a1, "08:00", "08:55"), visit(:bravo, :a2, "09:00", "12:00")])
  var plan = copy before
  plan.split(1, fri)
  plan.split(2, mon)
  plan.split(9, fri)
  expect plan == before
}

test "a visit that has been removed isn't brought back by a revision" {
  var plan = plan_of([visit(:alpha, :a1, "08:00", "11:00"), visit(:bravo, :a2, "09:00", "12:00")])
  (first, second) = (plan.visits[0], plan.visits[1])
  plan.remove_visit(1)
  plan.revise(Visit { ..first, team: :delta })
  plan.revise(Visit { ..second, team: :charlie })
  expect plan.visits.map(it => it.team) == [:charlie]
}

test "a split leaves the job's other visits alone, even on the day that it moves work to" {
  whole = Visit { ..visit(:bravo, :a1, "09:00", "10:05", boat: :fulmar), pickup_boat: none }
  before = plan_of([Visit { ..visit(:alpha, :a1, "08:00", "10:00"), day: fri }, whole])
  var plan = copy before
  plan.split(2, fri)
  expect plan.visits == [
    before.visits[0],
    Visit { ..whole, id: 2, hours: whole.hours.finishing_at(at("09:35")) },
    Visit { ..whole, id: 3, day: fri, hours: whole.hours.finishing_at(at("09:30")) },
  ]
  expect plan.planned_minutes(plan.jobs[0]) == 185
}

// The review would take the first one's drop-off for the second's, and find no clash.
test "a saved plan is refused if it has the same visit twice" {
  morning = visit(:alpha, :a1, "08:00", "12:00")
  saved = json.encode(plan_of([morning, morning]))
  expect json.try_decode<Plan>(saved) == plan_of([morning, morning])
  expect json.try_decode<Plan>(saved.replace(`"id":2`, `"id":1`)) is none
}

test "a day is the same day when its job needs more work, but not when it's another job" {
  plan = plan_of([visit(:alpha, :a1, "08:00", "12:00")])
  longer = plan.with_jobs([Job { ..plan.jobs[0], minutes: 300 }])
  expect longer.day(mon) == plan.day(mon) and longer.unplanned_minutes(longer.jobs[0]) == 60
  expect plan.with_jobs([Job { ..plan.jobs[0], title: "Paint" }]).visits == []
}

test "a saved plan is refused if it has a visit on a day that it doesn't show" {
  saved = json.encode(plan_of([Visit { ..visit(:alpha, :a1, "08:00", "12:00"), day: sun }]))
  expect json.try_decode<Plan>(saved) is not none
  expect json.try_decode<Plan>(saved.replace("2027-04-18", "2027-04-19")) is none
}
