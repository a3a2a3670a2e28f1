// Opens the page on a week that has the example's jobs and crews, and just the visits given.
import json
import test_tabs { BrowserTab, css, open_tab }
import ./rules/bulletins { Bulletin }
import ./rules/calendar { Day }
import ./rules/crew { Team }
import ./rules/example { example_week }
import ./rules/farm { Boat, Turbine }
import ./rules/helpers { four_hour_job, visit }
import ./rules/jobs { Visit }
import ./rules/plan { Plan }
import ./rules/weather { Forecast }
import ./rules/week { Week }

// A visit for the example's job on this turbine.
pub fn booked(team: Team, turbine: Turbine, from: Str, to: Str, boat: Boat) -> Visit {
  job = example_week().plan.jobs.first_where(it => it.turbine == turbine)
    else panic("it has no job")
  Visit { ..visit(team, turbine, from, to, boat: boat), job: job.brief() }
}

pub fn open_day(day: Day, visits: [Visit], bulletin: Bulletin = :morning) -> BrowserTab {
  jobs = example_week().plan.jobs
  added = visits.map(it => four_hour_job(it.job)).filter(job => jobs.all(it => it.id != job.id))
  var plan = Plan(jobs + added)
  for placed in visits { _ = plan.add_visit(Visit { ..placed, day }) }

  tab = open_tab("/")
  tab.store(:local, "week", json.encode(Week(plan, bulletin.forecast())))
  tab.click(css("#day-{day.weekday().name}"))
  tab
}

// Opens the page on the example's plan, with nothing issued.
pub fn open_under(forecast: Forecast) -> BrowserTab {
  tab = open_tab("/")
  tab.store(:local, "week", json.encode(Week(example_week().plan, forecast)))
  tab
}
