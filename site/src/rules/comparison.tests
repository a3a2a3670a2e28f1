import ./crew { Roster }
import ./example { example_week }
import ./helpers { mon, thu, tue }
import ./jobs { Need }

fn visit_ids(kept: KeptPlan) -> List<Int> { kept.plan.visits.map(visit => visit.id) }

test "a kept plan loses each closed day and finished job, and keeps the rest on its dates" {
  var week = example_week(), plan = week.plan
  plan.assign(mon, :callum, none)
  plan.assign(thu, :erin, none)
  kept = KeptPlan { number: 1, plan }
  expect kept.caught_up_with(week) == kept

  // That finishes the annual service, whose second visit is number 4.
  expect week.close(mon, week.offered_needs().map(need => Need { ..need, minutes: none }))
  caught_up = kept.caught_up_with(week)
  expect visit_ids(caught_up) == [5, 6, 7, 8, 9, 10] and caught_up.plan.day(thu) == plan.day(thu)
  expect caught_up.plan.days().filter(day => caught_up.plan.roster(day) != Roster.usual()) == [thu]

  expect week.close(tue, week.offered_needs())
  expect visit_ids(kept.caught_up_with(week)) == [9, 10]
  expect caught_up.caught_up_with(week) == kept.caught_up_with(week)
}

test "a plan that's kept after starting over has the visits of a job that was finished before" {
  var week = example_week()
  expect week.close(mon, week.offered_needs().map(need => Need { ..need, minutes: none }))
  kept = KeptPlan { number: 1, plan: example_week().plan.starting_on(tue) }
  expect visit_ids(kept.caught_up_with(week)) == [4, 5, 6, 7, 8, 9, 10]
}

test "a kept plan that's ahead of the week has its visits on the dates that both show" {
  var plan = example_week().plan.starting_on(thu)
  plan.split(9, thu.plus(6))
  expect visit_ids(KeptPlan { number: 1, plan }.caught_up_with(example_week())) == [9, 10]
}
