// Sets the plan beside others that have been kept, and beside doing nothing.
import ./calendar { Day }
import ./clashes { review }
import ./generation { Losses, losses }
import ./plan { Plan }
import ./weather { Forecast }
import ./week { Week }

pub data KeptPlan { key number: Int, plan: Plan }

// A plan is saved as it was kept, and is put through each closing since then as it's read. So it
// can't miss one, as it could if closing a day took a second save.
pub fn KeptPlan.caught_up_with(self, week: Week) -> KeptPlan {
  claim result.number == @number and result.plan.first_day == week.plan.first_day
  claim every visit in result.plan.visits { @plan.visits.has(visit) }

  var plan = copy @plan
  for closed in week.log {
    if closed.day == plan.first_day { plan = plan.after_closing(closed.needs) }
  }

  // It's ahead of the week only if that was lost, and has gone back to the example.
  KeptPlan { number: @number, plan: plan.starting_on(week.plan.first_day) }
}

pub type Choice = current | kept(number: Int) | no_work

pub fn Choice.label(self) -> Text {
  match self {
    :current => "This plan"
    :kept(number) => "Kept plan {number}"
    :no_work => "No work at all"
  }
}

pub data Outcome { choice: Choice, losses: Losses, unsound_days: List<Day> }

// The current plan comes first, and doing nothing last. All of them face today's list of jobs, or
// an old plan would look good for not having heard of a new fault.
pub fn compare(current: Plan, kept: [KeptPlan], forecast: Forecast) -> List<Outcome> {
  var outcomes: List<Outcome> = [outcome(:current, current, forecast)]
  for other in kept {
    outcomes.push(outcome(:kept(other.number), other.plan.with_jobs(current.jobs), forecast))
  }

  outcomes + [outcome(:no_work, Plan(current.jobs, first_day: current.first_day), forecast)]
}

fn outcome(choice: Choice, plan: Plan, forecast: Forecast) -> Outcome {
  unsound_days = plan.days().filter(day => not review(plan.day(day), forecast).is_sound())
  Outcome { choice, losses: losses(plan, forecast), unsound_days }
}
