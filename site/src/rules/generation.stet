// The energy that the farm loses over the days shown, if every visit goes ahead as it's placed. A
// turbine is stopped while it's worked on, and a fault holds it back until that job has had all its
// hours.
import ./calendar { Day, minutes_per_day, step }
import ./farm { Turbine }
import ./jobs { Job }
import ./plan { Plan }
import ./weather { Forecast, hours_per_week }

const rated_megawatts = 8.0

// The week is added up in slots of one step each.
const slots_per_hour = 60 / step
const slot_count = hours_per_week * slots_per_hour

// A turbine starts at 3 m/s, reaches full power at 12, and shuts down above 25.
fn megawatts(wind: Int) -> F64 {
  if not (30 <= wind <= 250) { return 0.0 }
  share = min(1.0, F64(wind) / 120.0)
  rated_megawatts * share * share * share
}

// What one healthy turbine would make in each slot, in megawatt hours. A day that isn't covered
// counts for nothing, though its work still goes toward finishing each job.
fn output_by_slot(days: [Day], forecast: Forecast) -> List<F64> {
  var output = List<F64>()
  for day in days {
    if not forecast.covers(day) {
      output.grow_by(minutes_per_day / step, 0.0)
      continue
    }

    for minute in 0..minutes_per_day by step {
      output.push(megawatts(forecast.wind(day, minute)) / F64(slots_per_hour))
    }
  }

  output
}

// A job's time is in team hours, so two teams at once get through it twice as fast.
fn teams_by_slot(plan: Plan, job: Job) -> List<Int> {
  var teams = List.filled(slot_count, 0)
  for visit in plan.visits_for(job) {
    for minute in visit.hours.from..visit.hours.to by step {
      teams[(plan.position_of(visit.day) * minutes_per_day + minute) / step] += 1
    }
  }

  teams
}

// If a turbine has several faults, only the worst counts.
fn percent_lost_by_slot(plan: Plan, turbine: Turbine) -> List<Int> {
  var lost = List.filled(slot_count, 0)
  for job in plan.jobs.filter(it => it.turbine == turbine) {
    var minutes_left: Int = job.minutes
    for slot, teams in teams_by_slot(plan, job) {
      if teams > 0 {
        lost[slot] = 100
        minutes_left -= teams * step
      } else if minutes_left > 0 {
        lost[slot] = max(lost[slot], job.fault.percent_lost)
      }
    }
  }

  lost
}

// The same megawatt hours, divided up in two ways.
pub data Losses { by_turbine: List<F64>, by_hour: List<F64> }

pub fn Losses.total(self) -> F64 { @by_turbine.sum() }

pub fn losses(plan: Plan, forecast: Forecast) -> Losses {
  output = output_by_slot(plan.days(), forecast)
  var by_turbine = List.filled(Turbine.all.size, 0.0), by_hour = List.filled(hours_per_week, 0.0)
  for turbine in Turbine.all {
    for slot, percent in percent_lost_by_slot(plan, turbine) {
      lost = output[slot] * F64(percent) / 100.0
      by_turbine[Int(turbine)] += lost
      by_hour[slot / slots_per_hour] += lost
    }
  }

  Losses { by_turbine, by_hour }
}

pub fn energy_text(megawatt_hours: F64) -> Text { "{megawatt_hours.to_fixed(1)} MWh" }
