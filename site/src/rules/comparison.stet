// Sets the plan beside others that have been kept, and beside doing nothing.
import ./calendar { Day }
import ./clashes { review }
import ./generation { Losses, losses }
import ./plan { Plan }
import ./weather { Forecast }

pub data KeptPlan { key number: Int, plan: Plan }

pub type Choice = current | kept(number: Int) | no_work

pub fn Choice.label(self) -> Text {
  match self {
    :current => "This plan"
    :kept(number) => "Kept plan {number}"
    :no_work => "No work at all"
  }
}

pub data Outcome { choice: Choice, losses: Losses, unsound_days: List<Day> }

// The current plan comes first, and doing nothing last. All of them face today's list of jobs, or
// an old plan would look good for not having heard of a new fault.
pub fn compare(current: Plan, kept: [KeptPlan], forecast: Forecast) -> List<Outcome> {
  var outcomes: List<Outcome> = [outcome(:current, current, forecast)]
  for other in kept {
    outcomes.push(outcome(:kept(other.number), other.plan.with_jobs(current.jobs), forecast))
  }

  outcomes + [outcome(:no_work, Plan(current.jobs, first_day: current.first_day), forecast)]
}

fn outcome(choice: Choice, plan: Plan, forecast: Forecast) -> Outcome {
  unsound_days = plan.days().filter(day => not review(plan.day(day), forecast).is_sound())
  Outcome { choice, losses: losses(plan, forecast), unsound_days }
}
