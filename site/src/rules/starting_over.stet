// What starting over would take from her besides the plan, which she's told beforehand.
import ./comparison { KeptPlan }
import ./jobs { Job, Visit }

pub data LostVisits { kept_plan: Int, count: Int }

pub data Forfeit { added_jobs: Int, lost_visits: List<LostVisits> }

// A kept plan shows just its visits for the jobs on the list, so a new list can take some away.
pub fn forfeit_of(kept_plans: [KeptPlan], jobs: [Job], fresh_jobs: [Job]) -> Forfeit {
  // No kept plan loses a visit without being named, and none is named that loses nothing.
  claim every kept in kept_plans {
    every visit in kept.plan.with_jobs(jobs).visits {
      kept.plan.with_jobs(fresh_jobs).visits.has(visit)
        or any lost in result.lost_visits { lost.kept_plan == kept.number }
    }
  }

  claim every lost in result.lost_visits {
    lost.count > 0 and any kept in kept_plans {
      kept.number == lost.kept_plan
        and lost.count == kept.plan.with_jobs(jobs).visits
          .count(visit => not kept.plan.with_jobs(fresh_jobs).visits.has(visit))
    }
  }

  Forfeit {
    added_jobs: jobs.count(job => fresh_jobs.all(fresh => fresh.brief() != job.brief())),
    lost_visits: kept_plans.filter_map(kept => lost_from(kept, jobs, fresh_jobs)),
  }
}

fn lost_from(kept: KeptPlan, jobs: [Job], fresh_jobs: [Job]) -> LostVisits? {
  left = kept.plan.with_jobs(fresh_jobs).visits
  count = kept.plan.with_jobs(jobs).visits.count(visit => not left.has(visit))
  if count == 0 { none } else { LostVisits { kept_plan: kept.number, count } }
}

// All that the question says under its title.
pub fn Forfeit.text(self) -> Text {
  var text =
    "The example replaces your plan and forecast, with its visits on the dates still shown. "
      + "A day that this changes or breaks has to be issued again. "
  text += match @added_jobs {
    0 => ""
    1 => "The job that you added goes. "
    else => "The {@added_jobs} jobs that you added go. "
  }

  if @lost_visits.is_empty() { return text + "The dates, the Log and kept plans stay." }
  for lost in @lost_visits {
    text += "Kept plan {lost.kept_plan} loses {lost.count.with_noun("visit", "visits")}. "
  }

  text + "The dates and the Log stay."
}
