import ./example { example_week }
import ./helpers { thu }
import ./plan { Plan }

const opening = example_week().plan

fn with_own_job(take plan: Plan, title: Str, visits: Int) -> Plan {
  plan.add_job(Job { ..plan.jobs[0], title })
  job = plan.jobs[plan.jobs.size - 1].brief()
  for _ in 0..visits {
    _ = plan.add_visit(Visit { ..opening.visits[0], job, day: thu })
  }

  plan
}

const always_said =
  "The example replaces your plan and forecast, with its visits on the dates still shown. "
    + "A day that this changes or breaks has to be issued again. "

// What the question says after that.
fn told(current: Plan, kept: [Plan]) -> Text {
  shelf = List.filled_by(kept.size, i => KeptPlan { number: i + 1, plan: kept[i] })
  forfeit_of(shelf, current.jobs, opening.jobs).text().strip_prefix(always_said)
    else panic("the question begins in other words")
}

test "her jobs are counted, and so are the visits that each kept plan loses" {
  one = with_own_job(opening, "Lift repair", 1)
  two = with_own_job(one, "Paint", 2)
  expect told(one, []) == "The job that you added goes. The dates, the Log and kept plans stay."
  expect told(two, [two, opening, one])
    == "The 2 jobs that you added go. Kept plan 1 loses 3 visits. Kept plan 3 loses 1 visit. "
      + "The dates and the Log stay."
}

test "a job that she has already deleted isn't lost again, and one with less work left isn't hers" {
  worked_on = Plan(opening.jobs.map(job => Job { ..job, minutes: 30 }))
  expect told(worked_on, [with_own_job(opening, "Lift repair", 1)])
    == "The dates, the Log and kept plans stay."
}

// The yaw brake leak's visit comes back to the kept plan, which so ends with as many as it had.
test "a job is hers even if it took an example job's id, and a visit that returns makes up for none" {
  var current = opening
  current.remove_job(12)
  current = with_own_job(current, "Lift repair", 1)
  var kept = copy current
  _ = kept.add_visit(opening.visits[6])
  expect current.job(12)?.title == "Lift repair" and opening.visits[6].job.id == 12
  expect told(current, [kept])
    == "The job that you added goes. Kept plan 1 loses 1 visit. The dates and the Log stay."
}
