import random
import ./helpers {
  four_hour_job, gale_after, lacking, mon, opening_week, plan_of, steady, tue, visit,
}
import ./inventing { invent_forecast, invent_visit }
import ./jobs { Brief, Fault, Visit }

// Each of these is for the same four-hour job.
fn repair(fault: Fault, day: Day, from: Str, to: Str) -> Visit {
  plain = visit(:alpha, :a2, from, to)
  Visit { ..plain, day, job: Brief { ..plain.job, fault } }
}

// At full power, a stopped turbine loses 8 MWh an hour.
fn lost(visits: [Visit]) -> Text {
  energy_text(losses(plan_of(visits), steady(wind: 120)).total())
}

expect [29, 60, 120, 250, 251].map(megawatts) == [0.0, 1.0, 8.0, 8.0, 0.0]

test "a turbine loses while it's worked on, and from a fault until the job is done" {
  expect lost([repair(:running, mon, "08:00", "12:00")]) == "32.0 MWh"
  expect lost([repair(:derated, mon, "08:00", "12:00")]) == "64.0 MWh"
  expect lost([repair(:stopped, mon, "08:00", "12:00")]) == "96.0 MWh"
  expect lost([repair(:stopped, mon, "08:00", "11:55")]) == "1344.0 MWh"
}

test "a split job is done when its later part is, in whatever order they were placed" {
  later = repair(:stopped, tue, "08:00", "10:00")
  expect lost([later, repair(:stopped, mon, "08:00", "10:00")]) == "272.0 MWh"
}

test "a job that has nothing left to place gets finished, even by two teams at once" {
  half = repair(:stopped, mon, "08:00", "10:00")
  both = [half, Visit { ..half, team: :bravo }]
  expect plan_of(both).unplanned_minutes(four_hour_job(half.job)) == 0
  expect lost(both) == "80.0 MWh"
}

test "two faults on a turbine lose no more than the worse" {
  job = four_hour_job(repair(:derated, mon, "08:00", "10:00").job)
  found = losses(Plan([job, Job { ..job, id: 7 }]), steady(wind: 120))
  expect energy_text(found.by_turbine[1]) == "672.0 MWh"
}

test "the same work costs more on a windy day" {
  costs = [mon, tue].map(
    day => losses(plan_of([repair(:running, day, "08:00", "12:00")]), gale_after(20))
  )
  expect costs.map(cost => energy_text(cost.total())) == ["4.0 MWh", "32.0 MWh"]
  expect costs[1].by_hour[31..33].map(energy_text) == ["0.0 MWh", "8.0 MWh"]
}

test "a day that isn't covered loses nothing, though its work gets done" {
  forecast = lacking([30], steady(wind: 120))
  found = losses(plan_of([repair(:stopped, tue, "08:00", "12:00")]), forecast)
  expect energy_text(found.total()) == "192.0 MWh" and found.by_hour[24..].sum() == 0.0
}

// Asks afresh at each minute who's on the turbine, and how much of each job is done.
fn share_lost(plan: Plan, turbine: Turbine, minute: Int) -> F64 {
  var share = 0.0
  for job in plan.jobs {
    if job.turbine != turbine { continue }
    var worked = 0
    for placed in plan.visits {
      since = minute - placed.day.number * 1440 - placed.hours.from
      if placed.job != job.brief() or since < 0 { continue }
      if since < placed.hours.minutes() { return 1.0 }
      worked += placed.hours.minutes()
    }

    if worked < job.minutes and job.fault == :stopped { return 1.0 }
    if worked < job.minutes and job.fault == :derated { share = 0.5 }
  }

  share
}

test "each turbine's loss agrees with a plain model, for jobs that are split and share turbines" (
  seed: Int,
) {
  var rng = random.new(seed), visits = List<Visit>()
  forecast = invent_forecast(edit rng)
  for id in 0..4 {
    (turbine, fault) = (Turbine.all[rng.below(2)], Fault.all[rng.below(3)])
    job = Brief { ..repair(fault, mon, "08:00", "12:00").job, id, turbine }
    for _ in 0..=rng.below(3) {
      day = opening_week[rng.below(7)]
      visits.push(Visit { ..invent_visit(edit rng, day, visits), job })
    }
  }

  plan = plan_of(visits)
  found = losses(plan, forecast)
  for turbine in Turbine.all[..3] {
    var expected = 0.0
    for minute in 0..7 * 1440 by 5 {
      power = megawatts(forecast.wind(opening_week[minute / 1440], minute % 1440))
      expected += power / 12.0 * share_lost(plan, turbine, minute)
    }

    expect (found.by_turbine[Int(turbine)] - expected).abs() < 1e-6
  }

  expect (found.by_hour.sum() - found.total()).abs() < 1e-6
}
